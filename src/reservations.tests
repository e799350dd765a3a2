// Runs of the command with reserved places.
import json
import server/scenarios
import ./clock { Deadline, TimeOfDay }
import ./command { HeadCount, account_of, faulty_network, head_count, no_faults, outcomes_of }
import ./command { output_of }
import ./form { Form, Name }
import ./helpers { hours, json_object, seoyeon, seoyeon_decomposed }
import ./main { with_tool }

test "a place is kept for a reserved sleeper, however often and however they're spelled"
    with scenarios {
  campaign = """
    \{
      "starts_at": "22:00", "cap": 2, "lists": \{"a": ["민준", "지우", "{seoyeon}"]},
      "quiet_hours": \{"{seoyeon}": "21:00-07:00"},
      "reserved": ["{seoyeon_decomposed}", "{seoyeon}", "{seoyeon}"]
    }
    """
  with_tool(() => {
    expect outcomes_of(campaign, no_faults)
      == "민준\tdelivered\n지우\tover the cap\n{seoyeon}\tdelivered\n"
    lines = account_of(campaign, no_faults).lines()
    expect lines[0].contains("day 1 22:00:00") and lines[2].contains("day 2 07:00:00")
  })
}

test "the whole cap can be reserved, in any order, on a faulty network" with scenarios {
  campaign = """
    \{
      "starts_at": "12:00", "cap": 2, "lists": \{"x": ["a", "b", "c"], "y": ["c", "d"]},
      "quiet_hours": \{"c": "11:00-14:00"}, "reserved": ["d", "c"]
    }
    """
  expected = "a\tover the cap\nb\tover the cap\nc\tdelivered\nd\tdelivered\n"
  reordered = campaign.replace(`["d", "c"]`, `["c", "d"]`)
  traced = "--trace {faulty_network}"
  with_tool(() => {
    expect outcomes_of(campaign, faulty_network) == expected
    expect output_of(reordered, traced) == output_of(campaign, traced)
  })
}

test "the places that aren't reserved go to others who are awake and willing" with scenarios {
  campaign = """
    \{
      "starts_at": "22:00", "cap": 3, "lists": \{"x": ["a", "b", "c", "d", "e", "f"]},
      "quiet_hours": \{"b": "21:00-06:00", "f": "21:00-07:00"},
      "opt_outs": \{"a": 0}, "reserved": ["f"]
    }
    """
  expected =
    "a\topted out\nb\tover the cap\nc\tdelivered\nd\tdelivered\ne\tover the cap\nf\tdelivered\n"
  with_tool(() => { expect outcomes_of(campaign, no_faults) == expected })
}

test "a reserved place is kept until the sending hours begin" with scenarios {
  campaign = """
    \{
      "starts_at": "22:00", "ends_at": "day 2 09:00", "cap": 2,
      "lists": \{"x": ["a", "b", "c", "d"]},
      "sending_hours": "08:00-21:00", "night_consent": ["b", "c"], "reserved": ["d"]
    }
    """
  expected = "a\tover the cap\nb\tdelivered\nc\tover the cap\nd\tdelivered\n"
  with_tool(() => { expect outcomes_of(campaign, no_faults) == expected })
}

test "a place that's freed by a later opt-out goes to the first in line" with scenarios {
  campaign = """
    \{
      "starts_at": "22:00", "cap": 1, "lists": \{"x": ["a", "b", "c"]},
      "reserved": ["c"], "quiet_hours": \{"c": "21:00-07:00"}, "opt_outs": \{"c": 60}
    }
    """
  expected = "a\tdelivered\nb\tover the cap\nc\topted out\n"
  with_tool(() => { expect outcomes_of(campaign, no_faults) == expected })
}

test "reserving nobody changes nothing" with scenarios {
  fields = """
    "starts_at": "22:00", "cap": 1, "lists": \{"x": ["a", "b"]},
    "quiet_hours": \{"a": "21:00-07:00"}
    """
  campaign = json_object([fields, `"reserved": []`])
  with_tool(() => {
    expect outcomes_of(campaign, no_faults) == "a\tover the cap\nb\tdelivered\n"
    expect account_of(campaign, "--trace") == account_of(json_object([fields]), "--trace")
  })
}

test "a reserved place that its owner can't use goes to somebody else" with scenarios {
  (field, outcome) = each(
    (`"opt_outs": {"b": 60}`, "opted out"),
    (`"sending_hours": "21:00-07:00"`, "unreachable"),
    (`"ends_at": "day 2 07:00"`, "out of time"),
  )
  campaign = """
    \{
      "starts_at": "22:00", "cap": 1, "lists": \{"x": ["a", "b"]},
      "quiet_hours": \{"b": "21:00-07:00"}, "reserved": ["b"], {field}
    }
    """
  with_tool(() => {
    expect outcomes_of(campaign, no_faults) == "a\tdelivered\nb\t{outcome}\n"
  })
}

test "no place is kept for a sleeper who opted out before the start" with scenarios {
  campaign = """
    \{
      "starts_at": "22:00", "ends_at": "day 2 08:00", "cap": 1, "lists": \{"x": ["a", "b"]},
      "reserved": ["a"], "opt_outs": \{"a": 0},
      "quiet_hours": \{"a": "21:00-07:00", "b": "23:00-09:00"}
    }
    """
  with_tool(() => {
    expect outcomes_of(campaign, no_faults) == "a\topted out\nb\tdelivered\n"
  })
}

test "an opt-out at 0 frees a place before the sending hours, on a faulty network" with scenarios {
  campaign = """
    \{
      "starts_at": "22:00", "ends_at": "day 2 11:00", "cap": 2,
      "lists": \{"x": ["a", "b", "c", "d"]},
      "sending_hours": "08:00-21:00", "night_consent": ["c", "d"], "reserved": ["a", "b"],
      "opt_outs": \{"a": 0, "b": 50000}, "quiet_hours": \{"c": "02:00-12:00"}
    }
    """
  expected = "a\topted out\nb\tdelivered\nc\tdelivered\nd\tover the cap\n"
  with_tool(() => { expect outcomes_of(campaign, faulty_network) == expected })
}

test "someone reserved who sleeps until the deadline is out of time, though the cap fills"
    with scenarios {
  campaign = """
    \{
      "starts_at": "12:00", "ends_at": "day 1 14:00", "cap": 2,
      "lists": \{"x": ["a", "b", "c", "d", "e"]},
      "sending_hours": "08:00-21:00", "reserved": ["a", "b"],
      "quiet_hours": \{"a": "11:00-14:00", "b": "07:00-22:00", "e": "11:00-15:00"}
    }
    """
  expected = "a\tout of time\nb\tunreachable\nc\tdelivered\nd\tdelivered\ne\tover the cap\n"
  with_tool(() => {
    expect outcomes_of(campaign, no_faults) == expected
    account = account_of(campaign, no_faults)
    expect account.lines()[0] == "a\tout of time"
    expect head_count(account)
      == HeadCount { followers: 5, delivered: 2, over_cap: 1, unreachable: 1, out_of_time: 1 }
  })
}

test "someone reserved who was awake, but wasn't reached in time, is out of time" with scenarios {
  // One worker can't reach all the reserved in the minute before they sleep past the deadline.
  names = List.filled_by(2000, number => Name("{number}"))
  reserved = names[..1000].map(name => Text(name))
  campaign = json.encode(Form {
    starts_at: TimeOfDay { minute: 12 * 60 },
    cap: reserved.size,
    lists: Map.of_pairs([("all", names)]),
    quiet_hours: Map.of(reserved, name => (name, hours("12:01-13:00"))),
    ends_at: Deadline.read("day 1 13:00"),
    reserved,
  })

  with_tool(() => {
    lines = outcomes_of(campaign, "--workers 1 --portion 1 {no_faults}").lines()
    reached = lines[..1000].count(line => line.ends_with("delivered"))
    expect 0 < reached < 1000 and lines.count(line => line.ends_with("delivered")) == 1000
    expect lines[..1000].count(line => line.ends_with("out of time")) == 1000 - reached
    expect lines[1000..].count(line => line.ends_with("over the cap")) == reached
  })
}
