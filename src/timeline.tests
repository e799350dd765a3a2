// What the command's trace says, and that the totals agree with it.
import json
import server/scenarios { run_command }
import ./clock { Deadline, TimeOfDay }
import ./command { no_faults, output_of, printed_total }
import ./form { Form, Name }
import ./helpers { hours }
import ./main { with_tool }

test "the trace tells of a crash and its checks, and doesn't change the run" with scenarios {
  command = "run bakery.json --workers 2 --portion 3 --crashes 40 --seed 3"
  with_tool(() => {
    traced = run_command("{command} --trace").stdout
    expect traced.ends_with("\n\n{run_command(command).stdout}")
    for line in [
      "day 1 20:59:00.040  worker 1 -> inbox 0: deliver to minjun (portion 1)",
      "day 1 20:59:00.046  worker 1 crashes",
      "day 1 20:59:00.067  LOST inbox 0 -> worker 1: minjun (portion 1): delivered",
      "day 1 20:59:04.574  coordinator -> inbox 0: what became of minjun (portion 1)?",
      "day 1 20:59:04.589  inbox 0 -> coordinator: minjun (portion 1): delivered",
      "day 1 20:59:13.477  worker 1 -> coordinator: portion 3 has 2 answered",
    ] {
      expect traced.lines().has(line)
    }
  })
}

test "the trace gives the first reason that an offer's timing is wrong" with scenarios {
  // One worker needs over a minute for this portion, so some offers are on their way at 21:00.
  (quiet, ends_at, reason) = each(
    ("21:00-07:00", "day 1 21:00", "too late"),
    ("21:00-07:00", "day 1 22:00", "in quiet hours"),
    ("23:00-07:00", "day 1 22:00", "outside sending hours"),
  )
  names = List.filled_by(6100, number => Name("{number}"))
  campaign = json.encode(Form {
    starts_at: TimeOfDay { minute: 20 * 60 + 59 },
    cap: names.size,
    lists: Map.of_pairs([("all", names)]),
    quiet_hours: Map.of(names, name => (Text(name), hours(quiet))),
    sending_hours: hours("08:00-21:00"),
    ends_at: Deadline.read(ends_at),
  })

  with_tool(() => {
    output = output_of(campaign, "--trace --workers 1 --portion 6100 {no_faults}")
    refusals = output.lines().filter(line => line.contains("refused"))
    expect refusals.size > 0 and refusals.all(line => line.ends_with("): refused {reason}"))
  })
}

test "the totals of mishaps agree with the trace" with scenarios {
  options = "--trace --portion 5 --loss 10 --slowdowns 60 --crashes 30"
  with_tool(() => {
    output = output_of(run_command("sample 100").stdout, options)
    for (label, words) in [
      ("worker slowdowns", " slows down"),
      ("worker crashes", " crashes"),
      ("messages lost", " LOST "),
    ] {
      told = output.lines().count(line => line.starts_with("day ") and line.contains(words))
      expect told > 0 and printed_total(output, label) == told
    }
  })
}

type Chance = Int where 0 <= it <= 50  // Above this, traces get very long.

test "under any mix of faults, the totals count what the trace tells of" (
  chances: [Chance; 6],
  seed: u32,
) with scenarios {
  var command = "run bakery.json --trace --workers 2 --portion 3 --seed {seed}"
  for number, fault in ["loss", "duplicates", "delays", "outages", "slowdowns", "crashes"] {
    command.add(" --{fault} {chances[number]}")
  }

  with_tool(() => {
    output = run_command(command).stdout
    for (label, words) in [
      ("worker slowdowns", " slows down"),
      ("worker crashes", " crashes"),
      ("messages sent", " -> "),
      ("messages lost", " LOST "),
    ] {
      told = output.lines().count(line => line.starts_with("day ") and line.contains(words))
      expect (label, printed_total(output, label)) == (label, told)
    }

    asked_about = Set.of(
      output.lines().filter_map(line => line.cut_text("what became of ").1.map(send => Text(send)))
    )
    expect printed_total(output, "uncertain sends checked") == asked_about.size
  })
}
