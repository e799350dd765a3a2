// What the command prints of each follower, and its totals.
import server/scenarios { CommandResult, run_command }
import ./command { account_of, no_faults, outcomes_of, printed_total }
import ./helpers { minjun, minjun_decomposed }
import ./main { with_tool }

test "the example's account lists every follower once" with scenarios {
  expected = """
    minjun\tdelivered\tday 1 20:59:00.068
    seoyeon\tdelivered\tday 2 07:00:00.047
    jiwoo\topted out
    doyun\tover the cap
    hayoon\tdelivered\tday 1 20:59:00.072
    siwoo\tdelivered\tday 1 20:59:00.091
    yuna\tdelivered\tday 1 20:59:00.183
    eunwoo\tdelivered\tday 1 20:59:00.198

    day 1 20:59:00.000 to day 2 07:00:00.109
    list entries             11
    cap                       6
    followers                 8
      delivered               6
      opted out               1
      over the cap            1

    portions granted          3
    sleepers set aside        2
    leftovers handed off      0
    uncertain sends checked   0
    worker slowdowns          0
    worker crashes            0
    messages sent            84
    messages lost             2

    """
  with_tool(() => {
    expect run_command("run bakery.json --followers") == CommandResult { stdout: expected }
  })
}

test "each follower has the first outcome that applies, and the totals have all five"
    with scenarios {
  campaign = """
    \{
      "starts_at": "12:00", "cap": 0, "lists": \{"a": ["a", "b", "c"]},
      "quiet_hours": \{"a": "08:00-21:00", "b": "08:00-21:00", "c": "11:00-14:00"},
      "opt_outs": \{"a": 0}, "sending_hours": "08:00-21:00", "ends_at": "day 1 13:00"
    }
    """
  expected = """
    a\topted out
    b\tunreachable
    c\tover the cap

    day 1 12:00:00.000 to day 1 12:00:00.000
    list entries              3
    cap                       0
    followers                 3
      delivered               0
      opted out               1
      over the cap            1
      unreachable             1
      out of time             0

    portions granted          0
    sleepers set aside        0
    leftovers handed off      0
    uncertain sends checked   0
    worker slowdowns          0
    worker crashes            0
    messages sent            16
    messages lost             0

    """
  with_tool(() => { expect account_of(campaign) == expected })
}

test "someone who was given up on is over the cap if it fills, and otherwise out of time"
    with scenarios {
  (cap, outcome) = each((1, "over the cap"), (2, "out of time"))
  campaign = """
    \{
      "starts_at": "12:00", "ends_at": "day 1 13:00", "cap": {cap}, "lists": \{"x": ["a", "b"]},
      "quiet_hours": \{"a": "11:00-13:00"}
    }
    """
  with_tool(() => {
    expect outcomes_of(campaign) == "a\t{outcome}\nb\tdelivered\n"
  })
}

test "someone who opted out is shown so, even if no send reached them" with scenarios {
  campaign = `{"starts_at": "12:00", "cap": 1, "lists": {"a": ["a", "b"]}, "opt_outs": {"b": 0}}`
  expected = """
    a\tdelivered\tday 1 12:00:00.068
    b\topted out

    day 1 12:00:00.000 to day 1 12:00:00.097
    list entries              2
    cap                       1
    followers                 2
      delivered               1
      opted out               1
      over the cap            0

    portions granted          1
    sleepers set aside        0
    leftovers handed off      0
    uncertain sends checked   0
    worker slowdowns          0
    worker crashes            0
    messages sent            34
    messages lost             0

    """
  with_tool(() => { expect account_of(campaign) == expected })
}

test "an opt-out at the very moment of the campaign's end counts" with scenarios {
  campaign = """
    \{
      "starts_at": "12:00", "cap": 0, "lists": \{"a": ["a", "b", "c"]},
      "opt_outs": \{"a": 0, "b": 1}
    }
    """
  expected = """
    a\topted out
    b\tover the cap
    c\tover the cap

    day 1 12:00:00.000 to day 1 12:00:00.000
    list entries              3
    cap                       0
    followers                 3
      delivered               0
      opted out               1
      over the cap            2

    portions granted          0
    sleepers set aside        0
    leftovers handed off      0
    uncertain sends checked   0
    worker slowdowns          0
    worker crashes            0
    messages sent            16
    messages lost             0

    """
  with_tool(() => { expect account_of(campaign) == expected })
}

test "an opt-out after a delivery, or after the campaign's end, doesn't count" with scenarios {
  campaign = """
    \{
      "starts_at": "22:00", "cap": 2, "lists": \{"a": ["a", "b", "c", "d"]},
      "quiet_hours": \{"b": "21:00-07:00", "c": "21:00-09:00", "d": "21:00-09:00"},
      "opt_outs": \{"a": 60, "c": 3600, "d": 36000}
    }
    """
  expected = """
    a\tdelivered\tday 1 22:00:00.068
    b\tdelivered\tday 2 07:00:00.034
    c\topted out
    d\tover the cap

    day 1 22:00:00.000 to day 2 07:00:00.063
    list entries              4
    cap                       2
    followers                 4
      delivered               2
      opted out               1
      over the cap            1

    portions granted          4
    sleepers set aside        3
    leftovers handed off      0
    uncertain sends checked   0
    worker slowdowns          0
    worker crashes            0
    messages sent            75
    messages lost             0

    """
  with_tool(() => { expect account_of(campaign) == expected })
}

test "a send that's settled before its check goes out isn't counted as checked" with scenarios {
  campaign = `{"starts_at": "12:00", "cap": 6, "lists": {"a": ["a", "b", "c", "d", "e", "f"]}}`
  options = "--seed 16811 --workers 2 --portion 1 --loss 50 --delays 30 --duplicates 50"
  expected = """
    a\tdelivered\tday 1 12:00:10.464
    b\tdelivered\tday 1 12:00:11.734
    c\tdelivered\tday 1 12:00:09.610
    d\tdelivered\tday 1 12:00:06.569
    e\tdelivered\tday 1 12:00:11.904
    f\tdelivered\tday 1 12:00:19.797

    day 1 12:00:00.000 to day 1 12:00:22.798
    list entries               6
    cap                        6
    followers                  6
      delivered                6
      opted out                0
      over the cap             0

    portions granted           9
    sleepers set aside         0
    leftovers handed off       0
    uncertain sends checked    6
    worker slowdowns           2
    worker crashes             1
    messages sent            408
    messages lost            211

    """
  with_tool(() => { expect account_of(campaign, options) == expected })
}

test "fewer messages are lost than were sent, even if many are repeated" with scenarios {
  with_tool(() => {
    output = run_command("run bakery.json --loss 70 --duplicates 80").stdout
    expect 0 < printed_total(output, "messages lost") < printed_total(output, "messages sent")
  })
}

test "--outcomes prints only each follower's name and outcome" with scenarios {
  campaign = """
    \{
      "starts_at": "12:00", "cap": 1,
      "lists": \{"a": ["{minjun_decomposed}", "c"], "b": ["b", "{minjun}"]},
      "opt_outs": \{"b": 0}
    }
    """
  expected = "{minjun_decomposed}\tdelivered\nc\tover the cap\nb\topted out\n"
  nobody = each(
    `{"starts_at": "12:00", "cap": 1, "lists": {}}`,
    `{"starts_at": "12:00", "cap": 3, "lists": {"x": []}}`,
  )
  with_tool(() => {
    expect outcomes_of(campaign) == expected
    expect outcomes_of(nobody) == ""
  })
}

test "--outcomes never quotes a name, and keeps the spaces inside it" with scenarios {
  campaign = """
    \{
      "starts_at": "12:00", "cap": 5, "lists": \{" x ": ["\\"지우", "김 민준", "김민준"]},
      "opt_outs": \{"김 민준": 0}
    }
    """
  expected = "\"지우\tdelivered\n김 민준\topted out\n김민준\tdelivered\n"
  with_tool(() => { expect outcomes_of(campaign, no_faults) == expected })
}
