// Helpers for the tests that run the whole command. Call them inside main.tests' `with_tool`.
import server/scenarios { CommandResult, run_command }

pub const no_faults = "--loss 0 --duplicates 0 --delays 0 --outages 0 --slowdowns 0 --crashes 0"

pub const faulty_network =
  "--seed 7 --workers 2 --portion 2 --loss 30 --duplicates 30 --delays 30 --crashes 40"

// Here and below, `options` are as on the command line, so a run without any has the default
// faults.
pub fn run_campaign(campaign: Str, options: Str = "") -> CommandResult {
  run_command("run - {options}", input: campaign)
}

// Returns what a run prints, and expects it to succeed.
pub fn output_of(campaign: Str, options: Str = "") -> Text {
  run = run_campaign(campaign, options)
  expect run.exit_code == 0 and run.stderr == ""
  run.stdout
}

pub fn account_of(campaign: Str, options: Str = "") -> Text {
  output_of(campaign, "--followers {options}")
}

pub fn outcomes_of(campaign: Str, options: Str = "") -> Text {
  output_of(campaign, "--outcomes {options}")
}

pub fn refusal(message: Str) -> CommandResult {
  CommandResult { exit_code: 1, stderr: "broadcast: invalid campaign: {message}\n" }
}

pub fn printed_total(output: Str, label: Str) -> Int {
  line = output.lines().first_where(each => each.trim().starts_with("{label}  "))
    else panic("the totals have this row")
  line.trim().trim_prefix(label).trim().replace(",", "").to_int() else panic("a total is a number")
}

// The totals that count people, for a campaign with sending hours or a deadline.
pub data HeadCount {
  followers: Int,
  delivered: Int = 0,
  opted_out: Int = 0,
  over_cap: Int = 0,
  unreachable: Int = 0,
  out_of_time: Int = 0,
}

pub fn head_count(output: Str) -> HeadCount {
  HeadCount {
    followers: printed_total(output, "followers"),
    delivered: printed_total(output, "delivered"),
    opted_out: printed_total(output, "opted out"),
    over_cap: printed_total(output, "over the cap"),
    unreachable: printed_total(output, "unreachable"),
    out_of_time: printed_total(output, "out of time"),
  }
}
