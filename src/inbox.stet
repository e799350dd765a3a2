// An inbox node keeps the mailboxes of some followers, and has the last word on every delivery.
// All of its state is durable.
import ./clock { OpenHours, is_within, is_too_late }
import ./protocol { Follower, PortionId, Ticket, Verdict }

pub data Delivery { ticket: Ticket, at: Moment }

pub type Mailbox {
  pub readonly hours: OpenHours,
  pub readonly has_opted_out: Bool = false,
  pub readonly delivery: Delivery? = none,
  pub readonly canceled_through: PortionId = 0,  // Tickets up to this portion are refused.
}
  // The announcement never arrives in quiet hours, or outside sending hours that bind the follower.
  claim if @delivery is some(delivery) { @hours.is_open(delivery.at) }
  claim every method { @follows(old self) }

// The ways that a mailbox may change.
pub spec fn Mailbox.follows(self, before: Mailbox) -> Bool {
  // Nothing arrives after the first delivery, or after an opt-out.
  (if before.delivery is not none or before.has_opted_out { @delivery == before.delivery })
    and (if before.has_opted_out { @has_opted_out })
    and (if @delivery is some(delivery) and before.delivery is none {
      before.verdict(delivery.ticket) is none
    })
    and @hours == before.hours
    and @canceled_through >= before.canceled_through
}

// Returns why this ticket can never be accepted from now on, or none if it still could be.
pub fn Mailbox.verdict(self, ticket: Ticket) -> Verdict? {
  if @delivery is not none { return :delivered }
  if @has_opted_out { return :opted_out }
  if ticket.portion <= @canceled_through { :canceled } else { none }
}

fn Mailbox.cancel(edit self, ticket: Ticket) {
  @canceled_through = max(@canceled_through, ticket.portion)
}

// Returns why an offer can't be accepted at this moment, or none if it can.
fn refusal(hours: OpenHours, ends_at: Moment?, now: Moment) -> Verdict? {
  if is_too_late(ends_at, now) { return :too_late }
  if is_within(hours.quiet, now) { return :asleep }
  if hours.is_open(now) { none } else { :off_hours }
}

fn Mailbox.offer(edit self, ticket: Ticket, ends_at: Moment?, now: Moment) -> Verdict {
  if @verdict(ticket) is some(verdict) { return verdict }
  if refusal(@hours, ends_at, now) is some(verdict) {
    // This answer frees the share, so a copy of the offer mustn't get in after the follower wakes.
    @cancel(ticket)
    return verdict
  }

  @delivery = Delivery { ticket, at: now }
  :delivered
}

fn Mailbox.check(edit self, ticket: Ticket) -> Verdict {
  if @verdict(ticket) is some(verdict) { return verdict }

  // The offer may still be on its way, so "it didn't arrive" has to be made to stay true.
  @cancel(ticket)
  :canceled
}

fn Mailbox.opt_out(edit self) { @has_opted_out = true }

pub type Inbox {
  pub readonly mailboxes: Map<Follower, Mailbox> = Map(),
  pub readonly ends_at: Moment?,
}
  // The announcement never arrives at or after the deadline.
  claim every _, mailbox in @mailboxes {
    if mailbox.delivery is some(delivery) { not is_too_late(@ends_at, delivery.at) }
  }

pub fn Inbox.new(ends_at: Moment? = none) -> Inbox { Inbox { ends_at } }

pub fn Inbox.add_mailbox(edit self, follower: Follower, hours: OpenHours) {
  require not @mailboxes.has(follower)

  @mailboxes[follower] = Mailbox { hours }
}

// A worker asks to deliver the announcement.
pub fn Inbox.offer(edit self, ticket: Ticket, now: Moment) -> Verdict {
  // Refusing everything would keep the other rules, so this says what has to be accepted.
  spec mailbox = (old @mailboxes)[ticket.follower]
  claim if ticket.portion > mailbox.canceled_through
      and not mailbox.has_opted_out
      and not is_too_late(@ends_at, now)
      and mailbox.hours.is_open(now) {
    result == :delivered and @mailboxes[ticket.follower].delivery is not none
  }

  @mailboxes[ticket.follower].offer(ticket, @ends_at, now)
}

// The coordinator asks what became of an uncertain send.
pub fn Inbox.check(edit self, ticket: Ticket) -> Verdict {
  @mailboxes[ticket.follower].check(ticket)
}

pub fn Inbox.opt_out(edit self, follower: Follower) { @mailboxes[follower].opt_out() }
