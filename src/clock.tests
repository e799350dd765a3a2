import ./helpers { at, hours }

test "quiet hours include their start and leave out their end" {
  lunch = hours("12:00-13:00")
  expect not is_quiet(lunch, at("12:00") - 1us) and is_quiet(lunch, at("12:00"))
  expect is_quiet(lunch, at("13:00") - 1us) and not is_quiet(lunch, at("13:00"))
  expect not is_quiet(none, at("12:30"))
}

test "quiet hours run past midnight, and come back every day" {
  night = hours("21:00-08:00")
  later = 24h * each(0, 1, 100_000)
  expect is_quiet(night, at(each("21:00", "23:59", "00:00", "07:59")) + later)
  expect not is_quiet(night, at(each("08:00", "20:59")) + later)
  expect next_waking(night, at("22:10") + 5s + later) == at("08:00") + 24h + later
}

test "a sleeper wakes as soon as the quiet hours end" (quiet: DailyHours, ms: u32) {
  now = Moment.from_ms(ms)
  waking = next_waking(quiet, now)
  expect now <= waking < now + 24h and not is_quiet(quiet, waking)
  expect if is_quiet(quiet, now) { is_quiet(quiet, waking - 1us) } else { waking == now }
}

test "quiet hours read back" (quiet: DailyHours) { expect DailyHours.read("{quiet}") == quiet }

test "malformed quiet hours are refused" {
  text = each("", "21:00", "9:00-10:00", "24:00-08:00", "21:60-08:00", "+1:00-08:00", "08:00-08:00")
  expect DailyHours.read(text) is none
}

expect stamp(at("21:00") + 24h + 5.25s) == "day 2 21:00:05.250"
