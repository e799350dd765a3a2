// Runs of the command with sending hours, night consent or a deadline.
import server/scenarios
import ./command { HeadCount, account_of, faulty_network, head_count, no_faults, outcomes_of }
import ./helpers { doyun, doyun_decomposed, minjun, minjun_decomposed, noon_campaign }
import ./main { with_tool }

test "night consent in any spelling lifts the sending hours, but not quiet hours" with scenarios {
  campaign = """
    \{
      "starts_at": "22:00", "cap": 2, "lists": \{"a": ["서연", "지우", "{minjun}", "{doyun}"]},
      "sending_hours": "08:00-21:00",
      "night_consent": ["{minjun_decomposed}", "{doyun}", "{doyun_decomposed}"],
      "quiet_hours": \{"{doyun}": "21:00-09:00"}
    }
    """
  expected = "서연\tdelivered\n지우\tover the cap\n{minjun}\tdelivered\n{doyun}\tover the cap\n"
  with_tool(() => { expect outcomes_of(campaign, no_faults) == expected })
}

test "night consent has no effect without sending hours" with scenarios {
  lists = `"lists": {"a": ["a"]}`
  campaign = noon_campaign([lists, `"night_consent": ["a", "a"]`])
  with_tool(() => {
    expect account_of(campaign, "--trace") == account_of(noon_campaign([lists]), "--trace")
  })
}

test "someone is unreachable just if no time of day is open for them" with scenarios {
  campaign = """
    \{
      "starts_at": "12:00", "cap": 9, "lists": \{"a": ["a", "b", "c", "d", "e"]},
      "sending_hours": "09:00-16:00", "night_consent": ["c"],
      "quiet_hours": \{
        "a": "09:00-16:00", "b": "09:01-17:00", "c": "09:00-16:00", "d": "08:00-17:00",
        "e": "11:00-10:00"
      },
      "opt_outs": \{"d": 0}
    }
    """
  expected = "a\tunreachable\nb\tdelivered\nc\tdelivered\nd\topted out\ne\tdelivered\n"
  with_tool(() => {
    expect outcomes_of(campaign, no_faults) == expected
    expect head_count(account_of(campaign, no_faults))
      == HeadCount { followers: 5, delivered: 3, opted_out: 1, unreachable: 1 }
  })
}

test "a campaign waits for those who wake before the deadline, and no longer" with scenarios {
  campaign = """
    \{
      "starts_at": "22:00", "ends_at": "day 2 08:00", "cap": 9,
      "lists": \{"a": ["a", "b", "c", "d", "e"]},
      "quiet_hours": \{
        "b": "21:00-07:59", "c": "21:00-08:00", "d": "21:00-09:00", "e": "21:00-09:00"
      },
      "opt_outs": \{"d": 3600, "e": 35990}
    }
    """
  expected = "a\tdelivered\nb\tdelivered\nc\tout of time\nd\topted out\ne\tout of time\n"
  with_tool(() => {
    expect outcomes_of(campaign, no_faults) == expected
    expect head_count(account_of(campaign, no_faults))
      == HeadCount { followers: 5, delivered: 2, opted_out: 1, out_of_time: 2 }
  })
}

test "sending hours, consent and a deadline hold together on a faulty network" with scenarios {
  campaign = """
    \{
      "starts_at": "02:00", "ends_at": "day 1 18:00", "cap": 4,
      "lists": \{"a": ["a", "b", "c"], "b": ["c", "d", "e", "f"]},
      "sending_hours": "18:00-02:00", "night_consent": ["b", "c", "d", "f"],
      "quiet_hours": \{"c": "01:00-07:00", "d": "01:00-19:00", "e": "17:00-03:00"},
      "opt_outs": \{"f": 0}
    }
    """
  expected =
    "a\tout of time\nb\tdelivered\nc\tdelivered\nd\tout of time\ne\tunreachable\nf\topted out\n"
  with_tool(() => { expect outcomes_of(campaign, faulty_network) == expected })
}
