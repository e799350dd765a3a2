// Decides each follower's outcome once a simulation has run to its end, and writes the account.
import unicode
import ./campaign { Campaign }
import ./clock { stamp }
import ./guarantees { deliveries, a_finished_ledger_is_true }
import ./protocol { Follower }
import ./simulation { Simulation }

// A follower's line in the final account.
pub table Outcome | label: Str {
  delivered       | "delivered"
  opted_out       | "opted out"
  over_cap        | "over the cap"
  unreachable     | "unreachable"
  out_of_time     | "out of time"
}

fn end_of(simulation: Simulation) -> Moment {
  simulation.finished_at else panic("nodes only stop once the campaign has finished")
}

spec fn opted_out_by_end(simulation: Simulation, follower: Follower) -> Bool {
  simulation.finished_at is some(end) and simulation.campaign.opts_out_by(follower, end)
}

spec fn is_reachable(campaign: Campaign, follower: Follower) -> Bool {
  campaign.person(follower) is some(person) and campaign.hours_of(person).is_ever_open()
}

// This goes by the mailbox and the campaign, and not by what the coordinator was told.
spec fn true_outcome(simulation: Simulation, follower: Follower) -> Outcome {
  if simulation.cluster.world().has_received(follower) { return :delivered }
  if opted_out_by_end(simulation, follower) { return :opted_out }
  if not is_reachable(simulation.campaign, follower) { return :unreachable }
  if simulation.campaign.reserved.has(follower) { return :out_of_time }
  if deliveries(simulation.cluster.world()) == simulation.campaign.cap { return :over_cap }
  :out_of_time
}

pub fn outcome_of(campaign: Campaign, simulation: Simulation, follower: Follower) -> Outcome {
  proved require simulation.has_finished(campaign), follower < campaign.audience.size

  claim result == true_outcome(simulation, follower)

  // The cap is never blamed for someone who was promised a place under it.
  claim if campaign.reserved.has(follower) { result != :over_cap }

  // The totals leave nobody out.
  claim has_row(campaign, result)

  proof a_finished_ledger_is_true(simulation.cluster, follower)
  ledger = simulation.cluster.coordinator.ledger
  status = ledger.last_status(follower)
  if status is :delivered { return :delivered }
  if status is :opted_out { return :opted_out }

  // The ledger only knows of the opt-outs that a send ran into.
  person = campaign.audience.value_at(follower)
  if person.opts_out_at is some(time) and time <= end_of(simulation) { return :opted_out }
  if not campaign.hours_of(person).is_ever_open() { return :unreachable }
  if ledger.is_full() and not campaign.reserved.has(follower) { :over_cap } else { :out_of_time }
}

// Returns the name, the outcome and any time of delivery, separated by tabs.
pub fn follower_line(campaign: Campaign, simulation: Simulation, follower: Follower) -> Text {
  proved require simulation.has_finished(campaign), follower < campaign.audience.size

  // The line is true to the follower's mailbox, and gives the true reason if that's empty.
  spec name = campaign.name(follower)
  spec world = simulation.cluster.world()
  claim if world.mailbox(follower)?.delivery is some(received) {
    result == "{name}\tdelivered\t{stamp(received.at)}"
  } else if opted_out_by_end(simulation, follower) {
    result == "{name}\topted out"
  } else if not is_reachable(campaign, follower) {
    result == "{name}\tunreachable"
  } else if deliveries(world) == campaign.cap and not campaign.reserved.has(follower) {
    result == "{name}\tover the cap"
  } else {
    result == "{name}\tout of time"
  }

  line = outcome_line(campaign, simulation, follower)
  delivery = simulation.cluster.delivery(follower) else return line
  "{line}\t{stamp(delivery.at)}"
}

// Returns just the name and the outcome, separated by a tab.
pub fn outcome_line(campaign: Campaign, simulation: Simulation, follower: Follower) -> Text {
  proved require simulation.has_finished(campaign), follower < campaign.audience.size

  claim result == "{campaign.name(follower)}\t{true_outcome(simulation, follower).label}"

  "{campaign.name(follower)}\t{outcome_of(campaign, simulation, follower).label}"
}

fn total(campaign: Campaign, simulation: Simulation, outcome: Outcome) -> Size {
  proved require simulation.has_finished(campaign)

  claim if outcome == :delivered { result == deliveries(simulation.cluster.world()) }
  claim result == range_list(0, campaign.audience.size)
    .count(each => true_outcome(simulation, Follower(each)) == outcome)

  var count = 0
  for follower in 0..campaign.audience.size {
    invariant count
      == range_list(0, follower).count(each => true_outcome(simulation, Follower(each)) == outcome)

    if outcome_of(campaign, simulation, follower) == outcome { count += 1 }
  }

  count
}

fn has_row(campaign: Campaign, outcome: Outcome) -> Bool {
  outcome is :delivered | :opted_out | :over_cap
    or campaign.sending_hours is not none
    or campaign.ends_at is not none
}

fn row(label: Str, count: Int) -> List<Text> { [label, count.with_commas()] }

pub fn summary(campaign: Campaign, simulation: Simulation) -> Text {
  proved require simulation.has_finished(campaign)

  coordinator = simulation.cluster.coordinator
  var rows: List<List<Text>> = [
    row("list entries", campaign.listings),
    row("cap", campaign.cap),
    row("followers", campaign.audience.size),
  ]

  for outcome in Outcome.all {
    if not has_row(campaign, outcome) { continue }
    rows.push(row("  {outcome.label}", total(campaign, simulation, outcome)))
  }

  rows.append([
    [],
    row("portions granted", coordinator.last_portion),
    row("sleepers set aside", coordinator.tally.set_aside),
    row("leftovers handed off", coordinator.tally.handed_off),
    row("uncertain sends checked", coordinator.tally.uncertain),
    row("worker slowdowns", simulation.mishaps.slowdowns),
    row("worker crashes", simulation.mishaps.crashes),
    row("messages sent", simulation.cluster.messages_sent + simulation.mishaps.duplicates),
    row("messages lost", simulation.mishaps.lost),
  ])

  finished_at = end_of(simulation)
  "{stamp(campaign.starts_at)} to {stamp(finished_at)}\n{unicode.format_table(rows, [:left, :right])}"
}
