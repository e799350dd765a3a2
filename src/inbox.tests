import ./helpers { at, hours, quiet, ticket }

fn night_inbox() -> Inbox {
  var inbox = Inbox()
  inbox.add_mailbox(7, quiet("21:00-08:00"))
  inbox
}

test "only the first offer is delivered" {
  var inbox = night_inbox()
  expect inbox.offer(ticket(1, 7), at("12:00")) == :delivered
  expect inbox.offer(ticket(each(1, 2), 7), at(each("13:00", "22:00"))) == :delivered
  expect inbox.mailboxes[7].delivery == Delivery { ticket: ticket(1, 7), at: at("12:00") }
}

test "an offer refused in quiet hours stays refused, but a new ticket works in the morning" {
  var inbox = night_inbox()
  expect inbox.offer(ticket(1, 7), at("07:59")) == :asleep
  expect inbox.offer(ticket(1, 7), at("08:00")) == :canceled
  expect inbox.mailboxes[7].delivery is none
  expect inbox.offer(ticket(2, 7), at("08:00")) == :delivered
}

test "nothing is delivered after an opt-out" {
  var inbox = night_inbox()
  inbox.opt_out(7)
  expect inbox.offer(ticket(1, 7), at(each("12:00", "22:00"))) == :opted_out
  expect inbox.check(ticket(1, 7)) == :opted_out
  expect inbox.mailboxes[7].delivery is none
}

test "a delivery still counts after an opt-out" {
  var inbox = night_inbox()
  _ = inbox.offer(ticket(1, 7), at("12:00"))
  inbox.opt_out(7)
  expect inbox.check(ticket(1, 7)) == :delivered
}

test "a check shuts out the offer that it overtook, and a stale check reopens nothing" {
  var inbox = night_inbox()
  expect inbox.check(ticket(2, 7)) == :canceled
  expect inbox.check(ticket(1, 7)) == :canceled
  expect inbox.offer(ticket(2, 7), at("12:00")) == :canceled
  expect inbox.offer(ticket(3, 7), at("12:00")) == :delivered
}

test "an offer outside the sending hours stays refused, and quiet hours are the first reason" {
  var inbox = Inbox()
  inbox.add_mailbox(7, OpenHours { quiet: hours("23:00-07:00"), sending: hours("08:00-21:00") })
  (time, verdict) = each(("06:59", Verdict.asleep), ("07:59", Verdict.off_hours))
  expect inbox.offer(ticket(1, 7), at(time)) == verdict
  expect inbox.offer(ticket(1, 7), at("08:00")) == :canceled
  expect inbox.offer(ticket(2, 7), at("08:00")) == :delivered
}

test "from the deadline on, an offer is too late, whatever else is wrong with its timing" {
  var inbox = Inbox(ends_at: at("20:00"))
  inbox.add_mailbox(7, OpenHours { quiet: hours("23:00-07:00"), sending: hours("08:00-21:00") })
  expect inbox.offer(ticket(1, 7), at(each("20:00", "21:00", "23:00"))) == :too_late
  expect inbox.mailboxes[7].delivery is none
}

test "an offer that arrived just in time still counts after the deadline" {
  var inbox = Inbox(ends_at: at("20:00"))
  inbox.add_mailbox(7, OpenHours {})
  expect inbox.offer(ticket(1, 7), at("20:00") - 1us) == :delivered
  expect inbox.offer(ticket(1, 7), at("20:01")) == :delivered
  expect inbox.check(ticket(1, 7)) == :delivered
}
