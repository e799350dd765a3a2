// The command line. This is the only module that reads or prints.
import cli
import io
import json
import system
import ./account
import ./campaign { Campaign }
import ./cluster { Layout }
import ./coordinator { PortionSize }
import ./form { BadSetting, read_campaign }
import ./network { Faults, Percent }
import ./refusal { explain_bad_setting, explain_json_error }
import ./sample
import ./simulation { Simulation }
import ./timeline

// The campaign that's simulated is the one that was read.
claim before Simulation.new(simulated, _, _, _) {
  last read_campaign returned written and identical(simulated, written)
}

// Simulates workers that send an announcement to a campaign's followers.
type Command =
  | run(campaign: cli.FileOrDash, RunOptions)  // run a campaign, and account for every follower
  | sample(followers: Size, SampleOptions)     // print a made-up campaign

data RunOptions {
  followers: Bool,  // list each follower's outcome
  outcomes: Bool,  // print only each follower's name and outcome
  trace: Bool,  // print each message and mishap
  seed: u64 = 1,  // the same seed gives the same run
  workers: Nodes = 8,  // how many workers there are
  inboxes: Nodes = 4,  // how many inbox nodes there are
  portion: PortionSize = 200,  // the most followers in one portion
  loss: Percent = 2,  // percent of messages that are lost
  duplicates: Percent = 2,  // percent of messages that arrive twice
  delays: Percent = 1,  // percent of messages that take up to a minute
  outages: Percent = 1,  // percent of the time that an inbox node or the coordinator is cut off
  slowdowns: Percent = 10,  // percent of portions in which the worker slows down
  crashes: Percent = 5,  // percent of portions in which the worker crashes
}
  where not (outcomes and (followers or trace)),
    "--outcomes can't be used with --followers or --trace"

data SampleOptions {
  cap: Size?,     // the most recipients (nine tenths of the followers by default)
  seed: u64 = 1,  // the same seed gives the same campaign
}

// Each node is held in memory, so a mistyped count is refused before it can use that up.
type Nodes = Int where 1 <= it <= 100_000

Command is cli.Cli
RunOptions is cli.Cli
SampleOptions is cli.Cli

fn RunOptions.layout(self) -> Layout {
  Layout { workers: @workers, inboxes: @inboxes, portion_size: @portion }
}

fn RunOptions.faults(self) -> Faults {
  Faults {
    loss: @loss,
    duplicates: @duplicates,
    delays: @delays,
    outages: @outages,
    slowdowns: @slowdowns,
    crashes: @crashes,
  }
}

fn report_error(exit_code: u8, message: Str) -> u8 {
  io.report(exit_code, "broadcast: {system.unquoted_line(message)}")
}

// Returns the exit code.
fn print(fill: fn(fn([u8]) fails io.Error) fails io.Error) -> u8 {
  io.with_stdout(fill) catch e { return report_error(3, "the output is incomplete: {e}") }
  0
}

fn simulate_and_print(campaign: Campaign, options: RunOptions, add: fn([u8]) fails io.Error) {
  proved require campaign.starts_before_opt_outs()

  var simulation = Simulation(campaign, options.layout(), options.faults(), options.seed)
  while simulation.next() is some(happening) {
    if options.trace { add("{timeline.line(campaign, simulation, happening)}\n") }
  }

  if options.outcomes {
    for follower in 0..campaign.audience.size {
      add("{account.outcome_line(campaign, simulation, follower)}\n")
    }

    return
  }

  if options.trace { add("\n") }
  if options.followers {
    for follower in 0..campaign.audience.size {
      add("{account.follower_line(campaign, simulation, follower)}\n")
    }

    add("\n")
  }

  add(account.summary(campaign, simulation))
}

fn run(file: cli.FileOrDash, options: RunOptions) -> u8 {
  source = io.reader_or_stdin(file.path()).read_all() catch e { return report_error(2, "{e}") }
  campaign = read_campaign(source) catch e {
    reason = match e {
      json.Error(problem) => explain_json_error(problem, source)
      BadSetting(problem) => explain_bad_setting(problem)
    }

    return report_error(1, "invalid campaign: {reason}")
  }

  print(add => simulate_and_print(campaign, options, add))
}

fn print_sample(followers: Size, options: SampleOptions) -> u8 {
  form = sample.make(followers, options.cap else (followers * 9 / 10), options.seed)
  print(add => add("{json.pretty(json.encode(form))}\n"))
}

fn main() -> u8 {
  command = cli.read<Command>("broadcast") catch e { return cli.report(e) }
  match command {
    :run(file, options) => run(file, options)
    :sample(followers, options) => print_sample(followers, options)
  }
}
