// These tests run the real main on a simulated machine.
import server/scenarios { CommandResult, run_command }
import ./campaign { Form, Name }
import ./clock { Deadline, TimeOfDay, stamp }
import ./command { account_of, no_faults, outcomes_of, output_of, printed_total }
import ./helpers { SmallCap, SparePlaces, at, doyun, hours, jiwoo, json_object, minjun }
import ./helpers { minjun_decomposed, seoyeon }

const bakery: [u8] = embed "../examples/bakery.json"

// Runs the scene on a machine that has the command and bakery.json.
pub fn with_tool(scene: fn()) {
  scenarios.run(main, autostart: false, files: [("bakery.json", bakery.utf8_lossy())], scene)
}

test "the example's account lists every follower once" with scenarios {
  expected = """
    minjun\tdelivered\tday 1 20:59:00.068
    seoyeon\tdelivered\tday 2 07:00:00.047
    jiwoo\topted out
    doyun\tover the cap
    hayoon\tdelivered\tday 1 20:59:00.072
    siwoo\tdelivered\tday 1 20:59:00.091
    yuna\tdelivered\tday 1 20:59:00.183
    eunwoo\tdelivered\tday 1 20:59:00.198

    day 1 20:59:00.000 to day 2 07:00:00.109
    list entries             11
    cap                       6
    followers                 8
      delivered               6
      opted out               1
      over the cap            1

    portions granted          3
    sleepers set aside        2
    leftovers handed off      0
    uncertain sends checked   0
    worker slowdowns          0
    worker crashes            0
    messages sent            84
    messages lost             2

    """
  with_tool(() => {
    expect run_command("run bakery.json --followers") == CommandResult { stdout: expected }
  })
}

test "the seed decides the run" with scenarios {
  with_tool(() => {
    first = run_command("run bakery.json --seed 7 --loss 30")
    expect run_command("run - --seed 7 --loss 30", input: bakery.utf8_lossy()) == first
    expect run_command("run bakery.json --seed 8 --loss 30") != first
  })
}

test "a missing file or a bad option exits with 2" with scenarios {
  with_tool(() => {
    expect run_command("run x")
      == CommandResult { exit_code: 2, stderr: "broadcast: \"x\": no such file or folder\n" }
    for option in ["--workers 0", "--inboxes 0", "--portion 0", "--loss 91", "--crashes -1"] {
      expect run_command("run bakery.json {option}").exit_code == 2
    }
  })
}

test "the trace tells of a crash and its checks, and doesn't change the run" with scenarios {
  command = "run bakery.json --workers 2 --portion 3 --crashes 40 --seed 3"
  with_tool(() => {
    traced = run_command("{command} --trace").stdout
    expect traced.ends_with("\n\n{run_command(command).stdout}")
    for line in [
      "day 1 20:59:00.040  worker 1 -> inbox 0: deliver to minjun (portion 1)",
      "day 1 20:59:00.046  worker 1 crashes",
      "day 1 20:59:00.067  LOST inbox 0 -> worker 1: minjun (portion 1): delivered",
      "day 1 20:59:04.574  coordinator -> inbox 0: what became of minjun (portion 1)?",
      "day 1 20:59:04.589  inbox 0 -> coordinator: minjun (portion 1): delivered",
      "day 1 20:59:13.477  worker 1 -> coordinator: portion 3 has 2 answered",
    ] {
      expect traced.lines().has(line)
    }
  })
}

test "each option reaches the setting that it names" (options: RunOptions) {
  Layout { workers, inboxes, portion_size } = options.layout()
  expect [workers, inboxes, portion_size] == [options.workers, options.inboxes, options.portion]
  Faults { loss, duplicates, delays, outages, slowdowns, crashes } = options.faults()
  expect [loss, duplicates, delays] == [options.loss, options.duplicates, options.delays]
  expect [outages, slowdowns, crashes] == [options.outages, options.slowdowns, options.crashes]
}

test "a sample can be run, and has the cap that was asked for" with scenarios {
  (option, cap) = each(("", 45), ("--cap 7", 7), ("--cap 0", 0))
  with_tool(() => {
    output = output_of(run_command("sample 50 {option}").stdout)
    expect printed_total(output, "followers") == 50 and printed_total(output, "cap") == cap
  })
}

test "the totals of mishaps agree with the trace" with scenarios {
  options = "--trace --portion 5 --loss 10 --slowdowns 60 --crashes 30"
  with_tool(() => {
    output = output_of(run_command("sample 100").stdout, options)
    for (label, words) in [
      ("worker slowdowns", " slows down"),
      ("worker crashes", " crashes"),
      ("messages lost", " LOST "),
    ] {
      told = output.lines().count(line => line.starts_with("day ") and line.contains(words))
      expect told > 0 and printed_total(output, label) == told
    }
  })
}

test "fewer messages are lost than were sent, even if many are repeated" with scenarios {
  with_tool(() => {
    output = run_command("run bakery.json --loss 70 --duplicates 80").stdout
    expect 0 < printed_total(output, "messages lost") < printed_total(output, "messages sent")
  })
}

type Chance = Int where 0 <= it <= 50  // Above this, traces get very long.

test "under any mix of faults, the totals count what the trace tells of" (
  chances: [Chance; 6],
  seed: u32,
) with scenarios {
  var command = "run bakery.json --trace --workers 2 --portion 3 --seed {seed}"
  for number, fault in ["loss", "duplicates", "delays", "outages", "slowdowns", "crashes"] {
    command.add(" --{fault} {chances[number]}")
  }

  with_tool(() => {
    output = run_command(command).stdout
    for (label, words) in [
      ("worker slowdowns", " slows down"),
      ("worker crashes", " crashes"),
      ("messages sent", " -> "),
      ("messages lost", " LOST "),
    ] {
      told = output.lines().count(line => line.starts_with("day ") and line.contains(words))
      expect (label, printed_total(output, label)) == (label, told)
    }

    asked_about = Set.of(
      output.lines().filter_map(line => line.cut_text("what became of ").1.map(send => Text(send)))
    )
    expect printed_total(output, "uncertain sends checked") == asked_about.size
  })
}

// What a campaign that starts at 23:00 says of one person, and how their outcome begins if they're
// reached while the cap has room.
table Role  | quiet: Str?   | opt_out: Int? | if_reached: Str {
  awake     | none          | none          | "delivered\tday 1 23:"
  napper    | "13:00-23:00" | none          | "delivered\tday 1 23:"
  gone      | none          | 0             | "opted out"
  leaving   | none          | 3600          | "delivered\tday 1 23:"
  sleeper   | "23:00-07:00" | none          | "delivered\tday 2 07:"
  lingering | "22:00-07:00" | 200_000       | "delivered\tday 2 07:"
  restless  | "22:00-07:00" | 28_800        | "opted out"
}

fn campaign_fields(roles: [Role], cap: Int) -> Text {
  var names = List<Text>(), quiet = List<Text>(), opt_outs = List<Text>()
  for number, role in roles {
    name = json.quote("손님{number}")
    if role.quiet is some(hours) { quiet.push("{name}: {json.quote(hours)}") }
    if role.opt_out is some(seconds) { opt_outs.push("{name}: {seconds}") }
    names.push(name)
  }

  """
    "starts_at": "23:00", "cap": {cap},
    "lists": \{"some": [{names.first_items(2).join(",")}], "all": [{names.join(",")}]},
    "quiet_hours": \{{quiet.join(",")}},
    "opt_outs": \{{opt_outs.join(",")}}
    """
}

const storm =
  "--workers 3 --portion 2 --loss 20 --duplicates 20 --delays 10 --slowdowns 30 --crashes 30"

type Roles = List<Role> where it.size <= 16

test "the printed account agrees with a plain model" (roles: Roles, cap: SmallCap, seed: u32)
    with scenarios {
  campaign = json_object([campaign_fields(roles, cap)])
  with_tool(() => {
    output = account_of(campaign, "{storm} --seed {seed}")
    lines = copy output.lines()[..roles.size]
    willing = roles.count(role => role.if_reached.starts_with("delivered"))
    end = output.cut_text(" to ").1?.cut('\n').0 else panic("the account has an end")
    for number, role in roles {
      // These stamps have one digit for the day, so they sort as their times do.
      has_left = role.opt_out is some(seconds) and stamp(at("23:00") + 1s * seconds) <= end
      if_passed_over = if has_left { "opted out" } else { "over the cap" }
      expect lines[number].starts_with("손님{number}\t{role.if_reached}")
        or (willing >= cap and lines[number] == "손님{number}\t{if_passed_over}")
    }

    // Sleepers keep no place under the cap, but get whatever is left of it.
    awake = roles.count(role => role.if_reached.contains("day 1"))
    expect lines.count(line => line.contains("day 1")) == min(awake, cap)
    expect printed_total(output, "delivered") == min(willing, cap)
    for outcome in ["delivered", "opted out", "over the cap"] {
      expect printed_total(output, outcome) == lines.count(line => line.contains(outcome))
    }
  })
}

test "someone who opted out is shown so, even if no send reached them" with scenarios {
  campaign = `{"starts_at": "12:00", "cap": 1, "lists": {"a": ["a", "b"]}, "opt_outs": {"b": 0}}`
  expected = """
    a\tdelivered\tday 1 12:00:00.068
    b\topted out

    day 1 12:00:00.000 to day 1 12:00:00.097
    list entries              2
    cap                       1
    followers                 2
      delivered               1
      opted out               1
      over the cap            0

    portions granted          1
    sleepers set aside        0
    leftovers handed off      0
    uncertain sends checked   0
    worker slowdowns          0
    worker crashes            0
    messages sent            34
    messages lost             0

    """
  with_tool(() => { expect account_of(campaign) == expected })
}

test "an opt-out at the very moment of the campaign's end counts" with scenarios {
  campaign = """
    \{
      "starts_at": "12:00", "cap": 0, "lists": \{"a": ["a", "b", "c"]},
      "opt_outs": \{"a": 0, "b": 1}
    }
    """
  expected = """
    a\topted out
    b\tover the cap
    c\tover the cap

    day 1 12:00:00.000 to day 1 12:00:00.000
    list entries              3
    cap                       0
    followers                 3
      delivered               0
      opted out               1
      over the cap            2

    portions granted          0
    sleepers set aside        0
    leftovers handed off      0
    uncertain sends checked   0
    worker slowdowns          0
    worker crashes            0
    messages sent            16
    messages lost             0

    """
  with_tool(() => { expect account_of(campaign) == expected })
}

test "an opt-out after a delivery, or after the campaign's end, doesn't count" with scenarios {
  campaign = """
    \{
      "starts_at": "22:00", "cap": 2, "lists": \{"a": ["a", "b", "c", "d"]},
      "quiet_hours": \{"b": "21:00-07:00", "c": "21:00-09:00", "d": "21:00-09:00"},
      "opt_outs": \{"a": 60, "c": 3600, "d": 36000}
    }
    """
  expected = """
    a\tdelivered\tday 1 22:00:00.068
    b\tdelivered\tday 2 07:00:00.034
    c\topted out
    d\tover the cap

    day 1 22:00:00.000 to day 2 07:00:00.063
    list entries              4
    cap                       2
    followers                 4
      delivered               2
      opted out               1
      over the cap            1

    portions granted          4
    sleepers set aside        3
    leftovers handed off      0
    uncertain sends checked   0
    worker slowdowns          0
    worker crashes            0
    messages sent            75
    messages lost             0

    """
  with_tool(() => { expect account_of(campaign) == expected })
}

test "a send that's settled before its check goes out isn't counted as checked" with scenarios {
  campaign = `{"starts_at": "12:00", "cap": 6, "lists": {"a": ["a", "b", "c", "d", "e", "f"]}}`
  options = "--seed 16811 --workers 2 --portion 1 --loss 50 --delays 30 --duplicates 50"
  expected = """
    a\tdelivered\tday 1 12:00:10.464
    b\tdelivered\tday 1 12:00:11.734
    c\tdelivered\tday 1 12:00:09.610
    d\tdelivered\tday 1 12:00:06.569
    e\tdelivered\tday 1 12:00:11.904
    f\tdelivered\tday 1 12:00:19.797

    day 1 12:00:00.000 to day 1 12:00:22.798
    list entries               6
    cap                        6
    followers                  6
      delivered                6
      opted out                0
      over the cap             0

    portions granted           9
    sleepers set aside         0
    leftovers handed off       0
    uncertain sends checked    6
    worker slowdowns           2
    worker crashes             1
    messages sent            408
    messages lost            211

    """
  with_tool(() => { expect account_of(campaign, options) == expected })
}

test "--outcomes prints only each follower's name and outcome" with scenarios {
  campaign = """
    \{
      "starts_at": "12:00", "cap": 1,
      "lists": \{"a": ["{minjun_decomposed}", "c"], "b": ["b", "{minjun}"]},
      "opt_outs": \{"b": 0}
    }
    """
  expected = "{minjun_decomposed}\tdelivered\nc\tover the cap\nb\topted out\n"
  nobody = `{"starts_at": "12:00", "cap": 1, "lists": {}}`
  with_tool(() => {
    expect outcomes_of(campaign) == expected
    expect outcomes_of(nobody) == ""
  })
}

test "--outcomes is refused with --followers or --trace" with scenarios {
  others = each("--followers", "--trace", "--followers --trace")
  stderr = "broadcast: --outcomes can't be used with --followers or --trace (see --help)\n"
  with_tool(() => {
    expect run_command("run bakery.json --outcomes {others}")
      == CommandResult { exit_code: 2, stderr }
  })
}

test "each follower has the first outcome that applies, and the totals have all five"
    with scenarios {
  campaign = """
    \{
      "starts_at": "12:00", "cap": 0, "lists": \{"a": ["a", "b", "c"]},
      "quiet_hours": \{"a": "08:00-21:00", "b": "08:00-21:00", "c": "11:00-14:00"},
      "opt_outs": \{"a": 0}, "sending_hours": "08:00-21:00", "ends_at": "day 1 13:00"
    }
    """
  expected = """
    a\topted out
    b\tunreachable
    c\tover the cap

    day 1 12:00:00.000 to day 1 12:00:00.000
    list entries              3
    cap                       0
    followers                 3
      delivered               0
      opted out               1
      over the cap            1
      unreachable             1
      out of time             0

    portions granted          0
    sleepers set aside        0
    leftovers handed off      0
    uncertain sends checked   0
    worker slowdowns          0
    worker crashes            0
    messages sent            16
    messages lost             0

    """
  with_tool(() => { expect account_of(campaign) == expected })
}

test "the trace gives the first reason that an offer's timing is wrong" with scenarios {
  // One worker needs over a minute for this portion, so some offers are on their way at 21:00.
  (quiet, ends_at, reason) = each(
    ("21:00-07:00", "day 1 21:00", "too late"),
    ("21:00-07:00", "day 1 22:00", "in quiet hours"),
    ("23:00-07:00", "day 1 22:00", "outside sending hours"),
  )
  names = List.filled_by(6100, number => Name("{number}"))
  campaign = json.encode(Form {
    starts_at: TimeOfDay { minute: 20 * 60 + 59 },
    cap: names.size,
    lists: Map.of_pairs([("all", names)]),
    quiet_hours: Map.of(names, name => (Text(name), hours(quiet))),
    sending_hours: hours("08:00-21:00"),
    ends_at: Deadline.read(ends_at),
  })

  with_tool(() => {
    output = output_of(campaign, "--trace --workers 1 --portion 6100 {no_faults}")
    refusals = output.lines().filter(line => line.contains("refused"))
    expect refusals.size > 0 and refusals.all(line => line.ends_with("): refused {reason}"))
  })
}

type Guests = List<(Role, Bool)> where it.size <= 16

test "reserved places and the other places go where a plain model says" (
  guests: Guests,
  spare_places: SparePlaces,
  seed: u32,
) with scenarios {
  var reserved = List<Text>()
  for number, (_, is_reserved) in guests {
    if is_reserved { reserved.push("손님{number}") }
  }

  roles = guests.map(((role, _)) => role)
  cap = reserved.size + spare_places
  campaign = json_object([campaign_fields(roles, cap), "\"reserved\": {json.encode(reserved)}"])
  with_tool(() => {
    output = account_of(campaign, "{storm} --seed {seed}")
    lines = output.lines()

    // Tonight the others have the spare places, and those of the reserved who are already gone.
    var places = spare_places + guests.count(guest => guest == (:gone, true)), willing = 0
    for number, (role, is_reserved) in guests {
      line = lines[number]
      if is_reserved {
        expect line.starts_with("손님{number}\t{role.if_reached}")
      } else {
        gets_it_tonight = places > 0 and role.if_reached.contains("day 1")
        expect line.contains("day 1") == gets_it_tonight
        if gets_it_tonight { places -= 1 } else if role == :leaving { continue }
      }

      if role.if_reached.starts_with("delivered") { willing += 1 }
    }

    // In the morning, no place is wasted while somebody would still accept it.
    expect printed_total(output, "delivered") == min(willing, cap)
  })
}

test "--outcomes never quotes a name, and keeps the spaces inside it" with scenarios {
  campaign = """
    \{
      "starts_at": "12:00", "cap": 5, "lists": \{" x ": ["\\"지우", "김 민준", "김민준"]},
      "opt_outs": \{"김 민준": 0}
    }
    """
  expected = "\"지우\tdelivered\n김 민준\topted out\n김민준\tdelivered\n"
  with_tool(() => { expect outcomes_of(campaign, no_faults) == expected })
}
