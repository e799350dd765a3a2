// The command line's options and exit codes. These tests run the real main on a simulated machine.
import server/scenarios { CommandResult, run_command, write_file }
import ./command { no_faults, output_of, printed_total }

const bakery: [u8] = embed "../examples/bakery.json"

// Runs the scene on a machine that has the command and bakery.json.
pub fn with_tool(scene: fn()) {
  scenarios.run(main, autostart: false, files: [("bakery.json", bakery.utf8_lossy())], scene)
}

test "a campaign is read from the file that's named" with scenarios {
  campaign = """
    \{
      "starts_at": "23:59", "cap": 2,
      "lists": \{"new": [], "regulars": ["민준", "서연", "민준"], "club": ["지우", "서연", "도윤"]},
      "quiet_hours": \{"민준": "22:00-07:00", "도윤": "23:00-00:00"}, "opt_outs": \{"지우": 0}
    }
    """
  stdout = "민준\tover the cap\n서연\tdelivered\n지우\topted out\n도윤\tdelivered\n"
  with_tool(() => {
    write_file("campaigns/spring.json", campaign)
    expect run_command("run campaigns/spring.json --outcomes {no_faults}")
      == CommandResult { stdout }
  })
}

test "the seed decides the run" with scenarios {
  with_tool(() => {
    first = run_command("run bakery.json --seed 7 --loss 30")
    expect run_command("run - --seed 7 --loss 30", input: bakery.utf8_lossy()) == first
    expect run_command("run bakery.json --seed 8 --loss 30") != first
  })
}

test "a missing file or a bad option exits with 2" with scenarios {
  with_tool(() => {
    expect run_command("run x")
      == CommandResult { exit_code: 2, stderr: "broadcast: \"x\": no such file or folder\n" }
    for option in ["--workers 0", "--inboxes 0", "--portion 0", "--loss 91", "--crashes -1"] {
      ended = run_command("run bakery.json {option}")
      expect ended.exit_code == 2 and ended.stdout == ""
      expect ended.stderr.contains(option.cut(' ').0)
    }
  })
}

test "--outcomes is refused with --followers or --trace" with scenarios {
  others = each("--followers", "--trace", "--followers --trace")
  stderr = "broadcast: --outcomes can't be used with --followers or --trace (see --help)\n"
  with_tool(() => {
    expect run_command("run bakery.json --outcomes {others}")
      == CommandResult { exit_code: 2, stderr }
  })
}

test "each option reaches the setting that it names" (options: RunOptions) {
  Layout { workers, inboxes, portion_size } = options.layout()
  expect [workers, inboxes, portion_size] == [options.workers, options.inboxes, options.portion]
  Faults { loss, duplicates, delays, outages, slowdowns, crashes } = options.faults()
  expect [loss, duplicates, delays] == [options.loss, options.duplicates, options.delays]
  expect [outages, slowdowns, crashes] == [options.outages, options.slowdowns, options.crashes]
}

test "a sample can be run, and has the cap that was asked for" with scenarios {
  (option, cap) = each(("", 45), ("--cap 7", 7), ("--cap 0", 0))
  with_tool(() => {
    output = output_of(run_command("sample 50 {option}").stdout)
    expect printed_total(output, "followers") == 50 and printed_total(output, "cap") == cap
  })
}
