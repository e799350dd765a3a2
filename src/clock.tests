import ./helpers { at, hours }

test "quiet hours include their start and leave out their end" {
  lunch = hours("12:00-13:00")
  expect not is_within(lunch, at("12:00") - 1us) and is_within(lunch, at("12:00"))
  expect is_within(lunch, at("13:00") - 1us) and not is_within(lunch, at("13:00"))
  expect not is_within(none, at("12:30"))
}

test "quiet hours run past midnight, and come back every day" {
  night = hours("21:00-08:00")
  later = 24h * each(0, 1, 100_000)
  expect is_within(night, at(each("21:00", "23:59", "00:00", "07:59")) + later)
  expect not is_within(night, at(each("08:00", "20:59")) + later)
  expect next_outside(night, at("22:10") + 5s + later) == at("08:00") + 24h + later
}

test "a sleeper wakes as soon as the quiet hours end" (quiet: DailyHours, ms: u32) {
  now = Moment.from_ms(ms)
  waking = next_outside(quiet, now)
  expect now <= waking < now + 24h and not is_within(quiet, waking)
  expect if is_within(quiet, now) { is_within(quiet, waking - 1us) } else { waking == now }
}

test "quiet hours read back" (quiet: DailyHours) { expect DailyHours.read("{quiet}") == quiet }

test "malformed quiet hours are refused" {
  text = each("", "21:00", "9:00-10:00", "24:00-08:00", "21:60-08:00", "+1:00-08:00", "08:00-08:00")
  expect DailyHours.read(text) is none
}

expect stamp(at("21:00") + 24h + 5.25s) == "day 2 21:00:05.250"

test "sending hours include their start and leave out their end" {
  (from, to) = each(("08:00", "21:00"), ("18:00", "02:00"))
  open = OpenHours { sending: hours("{from}-{to}") }
  expect not open.is_open(at(from) - 1us) and open.is_open(at(from))
  expect open.is_open(at(to) - 1us) and not open.is_open(at(to))
  expect open.next_open(at(from) + 23h) == at(from) + 24h
}

test "someone can wake outside the sending hours, and be asleep again when they begin" {
  open = OpenHours { quiet: hours("17:00-10:00"), sending: hours("09:00-16:00") }
  expect open.next_open(at(each("16:00", "17:00"))) == at("10:00") + 24h
}

test "quiet hours that cover the sending hours leave no open moment" {
  quiet = hours(each("09:00-16:00", "08:00-17:00", "09:00-08:59"))
  open = OpenHours { quiet, sending: hours("09:00-16:00") }
  expect not open.is_ever_open() and open.next_open(at("12:00")) is none
}

test "the next open moment is the one found by trying each minute" (open: OpenHours, ms: u32) {
  now = Moment.from_ms(ms)
  moments = List.filled_by(1441, minutes => max(now, now.round_down(1m) + 1m * minutes))
  expect open.next_open(now) == moments.first_where(moment => open.is_open(moment))
  expect open.is_ever_open() == moments.any(moment => open.is_open(moment))
}

test "a deadline reads back, and counts days as the account does" (deadline: Deadline) {
  expect Deadline.read("{deadline}") == deadline
  expect stamp(deadline.moment()) == "{deadline}:00.000"
}

test "a malformed deadline is refused" {
  for day in ["", "0", "1000", "99999999999999999999", "02", "+2", "-2", " 2", "2 "] {
    expect Deadline.read("day {day} 09:00") is none
  }

  for text in ["", "09:00", "day 2", "Day 2 09:00", "day 2 9:00", "day 2 24:00", "day 2 09:00:00"] {
    expect Deadline.read(text) is none
  }
}
