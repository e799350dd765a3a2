// Compares the command's account of generated campaigns with plain models.
import json
import server/scenarios
import ./clock { stamp }
import ./command { account_of, printed_total }
import ./helpers { SmallCap, SparePlaces, at, json_object }
import ./main { with_tool }

// What a campaign that starts at 23:00 says of one person, and how their outcome begins if they're
// reached while the cap has room.
table Role  | quiet: Str?   | opt_out: Int? | if_reached: Str {
  awake     | none          | none          | "delivered\tday 1 23:"
  napper    | "13:00-23:00" | none          | "delivered\tday 1 23:"
  gone      | none          | 0             | "opted out"
  leaving   | none          | 3600          | "delivered\tday 1 23:"
  sleeper   | "23:00-07:00" | none          | "delivered\tday 2 07:"
  lingering | "22:00-07:00" | 200_000       | "delivered\tday 2 07:"
  restless  | "22:00-07:00" | 28_800        | "opted out"
}

fn campaign_fields(roles: [Role], cap: Int) -> Text {
  var names = List<Text>(), quiet = List<Text>(), opt_outs = List<Text>()
  for number, role in roles {
    name = json.quote("손님{number}")
    if role.quiet is some(hours) { quiet.push("{name}: {json.quote(hours)}") }
    if role.opt_out is some(seconds) { opt_outs.push("{name}: {seconds}") }
    names.push(name)
  }

  """
    "starts_at": "23:00", "cap": {cap},
    "lists": \{"some": [{names.first_items(2).join(",")}], "all": [{names.join(",")}]},
    "quiet_hours": \{{quiet.join(",")}},
    "opt_outs": \{{opt_outs.join(",")}}
    """
}

const storm =
  "--workers 3 --portion 2 --loss 20 --duplicates 20 --delays 10 --slowdowns 30 --crashes 30"

type Roles = List<Role> where it.size <= 16

test "the printed account agrees with a plain model" (roles: Roles, cap: SmallCap, seed: u32)
    with scenarios {
  campaign = json_object([campaign_fields(roles, cap)])
  with_tool(() => {
    output = account_of(campaign, "{storm} --seed {seed}")
    lines = copy output.lines()[..roles.size]
    willing = roles.count(role => role.if_reached.starts_with("delivered"))
    end = output.cut_text(" to ").1?.cut('\n').0 else panic("the account has an end")
    for number, role in roles {
      // These stamps have one digit for the day, so they sort as their times do.
      has_left = role.opt_out is some(seconds) and stamp(at("23:00") + 1s * seconds) <= end
      if_passed_over = if has_left { "opted out" } else { "over the cap" }
      expect lines[number].starts_with("손님{number}\t{role.if_reached}")
        or (willing >= cap and lines[number] == "손님{number}\t{if_passed_over}")
    }

    // Sleepers keep no place under the cap, but get whatever is left of it.
    awake = roles.count(role => role.if_reached.contains("day 1"))
    expect lines.count(line => line.contains("day 1")) == min(awake, cap)
    expect printed_total(output, "delivered") == min(willing, cap)
    for outcome in ["delivered", "opted out", "over the cap"] {
      expect printed_total(output, outcome) == lines.count(line => line.contains(outcome))
    }
  })
}

type Guests = List<(Role, Bool)> where it.size <= 16

test "reserved places and the other places go where a plain model says" (
  guests: Guests,
  spare_places: SparePlaces,
  seed: u32,
) with scenarios {
  var reserved = List<Text>()
  for number, (_, is_reserved) in guests {
    if is_reserved { reserved.push("손님{number}") }
  }

  roles = guests.map(((role, _)) => role)
  cap = reserved.size + spare_places
  campaign = json_object([campaign_fields(roles, cap), "\"reserved\": {json.encode(reserved)}"])
  with_tool(() => {
    output = account_of(campaign, "{storm} --seed {seed}")
    lines = output.lines()

    // Tonight the others have the spare places, and those of the reserved who are already gone.
    var places = spare_places + guests.count(guest => guest == (:gone, true)), willing = 0
    for number, (role, is_reserved) in guests {
      line = lines[number]
      if is_reserved {
        expect line.starts_with("손님{number}\t{role.if_reached}")
      } else {
        gets_it_tonight = places > 0 and role.if_reached.contains("day 1")
        expect line.contains("day 1") == gets_it_tonight
        if gets_it_tonight { places -= 1 } else if role == :leaving { continue }
      }

      if role.if_reached.starts_with("delivered") { willing += 1 }
    }

    // In the morning, no place is wasted while somebody would still accept it.
    expect printed_total(output, "delivered") == min(willing, cap)
  })
}
