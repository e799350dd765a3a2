// Writes the final account of a simulation that has run to its end.
import unicode
import ./campaign { Campaign }
import ./clock { stamp }
import ./ledger { Outcome }
import ./protocol { Follower }
import ./simulation { Simulation }

// Returns the name, the outcome and any time of delivery, separated by tabs.
pub fn follower_line(campaign: Campaign, simulation: Simulation, follower: Follower) -> Text {
  outcome = simulation.cluster.coordinator.ledger.outcome(follower)
  line = "{campaign.audience.key_at(follower)}\t{outcome.label}"
  delivery = simulation.cluster.delivery(follower) else return line
  "{line}\t{stamp(delivery.at)}"
}

fn row(label: Str, count: Int) -> List<Text> { [label, count.with_commas()] }

pub fn summary(campaign: Campaign, simulation: Simulation) -> Text {
  coordinator = simulation.cluster.coordinator
  outcomes =
    List.filled_by(campaign.audience.size, follower => coordinator.ledger.outcome(follower))
  var rows: List<List<Text>> = [
    row("list entries", campaign.listings),
    row("cap", campaign.cap),
    row("followers", campaign.audience.size),
  ]

  for outcome in Outcome.all {
    rows.push(row("  {outcome.label}", outcomes.count(each => each == outcome)))
  }

  rows.append([
    [],
    row("portions granted", coordinator.last_portion),
    row("sleepers set aside", coordinator.tally.set_aside),
    row("leftovers handed off", coordinator.tally.handed_off),
    row("uncertain sends checked", coordinator.tally.uncertain),
    row("worker slowdowns", simulation.mishaps.slowdowns),
    row("worker crashes", simulation.mishaps.crashes),
    row("messages sent", simulation.cluster.messages_sent),
    row("messages lost", simulation.mishaps.lost),
  ])

  finished_at = simulation.finished_at else panic("nodes only stop once the campaign has finished")
  "{stamp(campaign.starts_at)} to {stamp(finished_at)}\n{unicode.format_table(rows, [:left, :right])}"
}
