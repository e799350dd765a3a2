// These tests run the real main on a simulated machine.
import server/scenarios { CommandResult, run_command }

const bakery: [u8] = embed "../examples/bakery.json"

fn with_tool(scene: fn()) {
  scenarios.run(main, autostart: false, files: [("bakery.json", bakery.utf8_lossy())], scene)
}

test "the example's account lists every follower once" with scenarios {
  expected = """
    minjun\tdelivered\tday 1 20:59:00.068
    seoyeon\tdelivered\tday 2 07:00:00.047
    jiwoo\topted out
    doyun\tover the cap
    hayoon\tdelivered\tday 1 20:59:00.072
    siwoo\tdelivered\tday 1 20:59:00.091
    yuna\tdelivered\tday 1 20:59:00.183
    eunwoo\tdelivered\tday 1 20:59:00.198

    day 1 20:59:00.000 to day 2 07:00:00.109
    list entries             11
    cap                       6
    followers                 8
      delivered               6
      opted out               1
      over the cap            1

    portions granted          3
    sleepers set aside        2
    leftovers handed off      0
    uncertain sends checked   0
    worker slowdowns          0
    worker crashes            0
    messages sent            82
    messages lost             2

    """
  with_tool(() => {
    expect run_command("run bakery.json --followers") == CommandResult { stdout: expected }
  })
}

test "the seed decides the run" with scenarios {
  with_tool(() => {
    first = run_command("run bakery.json --seed 7 --loss 30")
    expect run_command("run - --seed 7 --loss 30", input: bakery.utf8_lossy()) == first
    expect run_command("run bakery.json --seed 8 --loss 30") != first
  })
}

test "an invalid campaign exits with 1, and says where" with scenarios {
  start = `{"starts_at": "20:00", "cap": 1, "lists": {"all": ["민준"]}, `
  (rest, message) = each(
    (`"opt_outs": {"서연": 0}}`, `opt_outs names "서연", who isn't on any list`),
    (
      `"quiet_hours": {"민준": "9-5"}}`,
      `"quiet_hours.민준": must be two different times, as in 21:00-08:00`,
    ),
  )
  with_tool(() => {
    expect run_command("run -", input: start + rest)
      == CommandResult { exit_code: 1, stderr: "broadcast: invalid campaign: {message}\n" }
  })
}

test "a missing file or a bad option exits with 2" with scenarios {
  with_tool(() => {
    expect run_command("run x")
      == CommandResult { exit_code: 2, stderr: "broadcast: \"x\": no such file or folder\n" }
    for option in ["--workers 0", "--inboxes 0", "--portion 0", "--loss 91", "--crashes -1"] {
      expect run_command("run bakery.json {option}").exit_code == 2
    }
  })
}

test "the trace tells of a crash and its checks, and doesn't change the run" with scenarios {
  command = "run bakery.json --workers 2 --portion 3 --crashes 40 --seed 3"
  with_tool(() => {
    traced = run_command("{command} --trace").stdout
    expect traced.ends_with("\n\n{run_command(command).stdout}")
    for line in [
      "day 1 20:59:00.040  worker 1 -> inbox 0: deliver to minjun (portion 1)",
      "day 1 20:59:00.046  worker 1 crashes",
      "day 1 20:59:00.067  LOST inbox 0 -> worker 1: minjun (portion 1): delivered",
      "day 1 20:59:04.574  coordinator -> inbox 0: what became of minjun (portion 1)?",
      "day 1 20:59:04.589  inbox 0 -> coordinator: minjun (portion 1): delivered",
      "day 1 20:59:13.477  worker 1 -> coordinator: portion 3 has 2 answered",
    ] {
      expect traced.lines().has(line)
    }
  })
}
