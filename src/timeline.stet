// Puts a simulation's happenings into words.
import ./campaign { Campaign }
import ./clock { stamp }
import ./cluster { Node }
import ./protocol { Message, Report, Ticket, Verdict }
import ./simulation { Happening, Simulation }

fn node_name(node: Node) -> Text {
  match node {
    :coordinator => "coordinator"
    :worker(worker) => "worker {worker}"
    :inbox(index) => "inbox {index}"
  }
}

table verdict_text(verdict: Verdict) -> Str {
  :delivered => "delivered"
  :opted_out => "opted out"
  :too_late  => "refused too late"
  :asleep    => "refused in quiet hours"
  :off_hours => "refused outside sending hours"
  :canceled  => "canceled unused"
}

fn ticket_text(campaign: Campaign, ticket: Ticket) -> Text {
  "{campaign.name(ticket.follower)} (portion {ticket.portion})"
}

fn report_text(report: Report) -> Text {
  if report.progress.is_empty() { return "ready for work" }
  counts = [
    (report.progress.count((_, progress) => progress is :answered(_)), "answered"),
    (report.progress.count((_, progress) => progress is :set_aside), "set aside"),
    (report.progress.count((_, progress) => progress is :unsent), "left over"),
    (report.progress.count((_, progress) => progress is :uncertain), "uncertain"),
  ]
  parts = counts.filter(((count, _)) => count > 0).map(((count, label)) => "{count} {label}")
  "portion {report.portion} has {parts.join(", ")}"
}

fn message_text(campaign: Campaign, simulation: Simulation, message: Message) -> Text {
  (from, to) = simulation.cluster.route(message)
  content: Text = match message {
    :report(report) => report_text(report)
    :grant(grant) => "take portion {grant.portion}, with a share of {grant.recipients.size}"
    :rest(_, until) => "rest until {stamp(until)}"
    :dismiss(_) => "the campaign is over"
    :offer(ticket) => "deliver to {ticket_text(campaign, ticket)}"
    :check(ticket) => "what became of {ticket_text(campaign, ticket)}?"
    :receipt(ticket, verdict) | :finding(ticket, verdict) => {
      "{ticket_text(campaign, ticket)}: {verdict_text(verdict)}"
    }
  }

  "{node_name(from)} -> {node_name(to)}: {content}"
}

// Describes what has just happened.
pub fn line(campaign: Campaign, simulation: Simulation, happening: Happening) -> Text {
  what = match happening {
    :received(message) => message_text(campaign, simulation, message)
    :lost(message) => "LOST {message_text(campaign, simulation, message)}"
    :slowed(worker) => "worker {worker} slows down"
    :crashed(worker) => "worker {worker} crashes"
    :opted_out(follower) => "{campaign.name(follower)} opts out"
  }

  "{stamp(simulation.now)}  {what}"
}
