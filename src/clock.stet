// The platform's local time. Korea has one time zone and no daylight saving, so every day has 24
// hours. The simulation's first day begins at `Moment.epoch()`.

const minutes_per_day = 24 * 60

pub type Minute = Int where 0 <= it < minutes_per_day

pub data TimeOfDay { minute: Minute }

pub fn TimeOfDay.at(now: Moment) -> TimeOfDay {
  claim result.minute == now.micros().floor_mod(86_400_000_000) / 60_000_000

  TimeOfDay { minute: now.seconds().floor_div(60).floor_mod(minutes_per_day) }
}

pub fn TimeOfDay.on_first_day(self) -> Moment { Moment.from_seconds(@minute * 60) }

pub TimeOfDay is Shown {
  fn text(self) -> Text { "{(@minute / 60).zero_pad(2)}:{(@minute % 60).zero_pad(2)}" }
}

pub TimeOfDay is FromText {
  misfit = "must be a time from 00:00 to 23:59"

  fn read(text: Str) -> TimeOfDay? {
    (hour_digits, some(minute_digits)) = text.cut(':') else return none
    if hour_digits.size != 2 or minute_digits.size != 2 { return none }
    hour = try hour_digits.parse_digits(10)
    minute = try minute_digits.parse_digits(10)
    if hour >= 24 or minute >= 60 { return none }
    TimeOfDay { minute: Minute(hour * 60 + minute) }
  }
}

// These begin at `from` each day, and end as `to` begins, which may be after midnight.
pub data DailyHours { from: TimeOfDay, to: TimeOfDay } where from != to

pub DailyHours is Shown {
  fn text(self) -> Text { "{@from}-{@to}" }
}

pub DailyHours is FromText {
  misfit = "must be two different times, as in 21:00-08:00"

  fn read(text: Str) -> DailyHours? {
    (from_text, some(to_text)) = text.cut('-') else return none
    from = try TimeOfDay.read(from_text)
    to = try TimeOfDay.read(to_text)
    if from == to { none } else { DailyHours { from, to } }
  }
}

// How far the clock has to go forward to get from one time to the other.
spec fn minutes_between(from: TimeOfDay, to: TimeOfDay) -> Int {
  (to.minute - from.minute).floor_mod(minutes_per_day)
}

pub fn is_quiet(hours: DailyHours?, now: Moment) -> Bool {
  // It's quiet if the quiet hours last began less than their length ago.
  claim result
    == (hours is some(quiet)
      and minutes_between(quiet.from, TimeOfDay.at(now)) < minutes_between(quiet.from, quiet.to))

  some(DailyHours { from, to }) = hours else return false
  minute = TimeOfDay.at(now).minute
  if from.minute < to.minute {
    from.minute <= minute < to.minute
  } else {
    minute >= from.minute or minute < to.minute
  }
}

// Returns the first moment from `now` on that isn't quiet.
pub fn next_waking(hours: DailyHours?, now: Moment) -> Moment {
  // This leaves out the first and last days that a Moment can hold, 18,000 years away.
  claim if (now + 24h) - (now - 24h) == 48h {
    now <= result < now + 24h and not is_quiet(hours, result) and every moment: Moment {
      if now <= moment < result { is_quiet(hours, moment) }
    }
  }

  quiet = hours else return now
  if not is_quiet(quiet, now) { return now }
  minutes_left = (quiet.to.minute - TimeOfDay.at(now).minute).floor_mod(minutes_per_day)
  now.round_down(1m) + 1m * minutes_left
}

// Writes a moment as in "day 1 21:00:05.250".
pub fn stamp(now: Moment) -> Text {
  day = now.seconds() / (minutes_per_day * 60) + 1
  "day {day} {TimeOfDay.at(now)}:{(now.seconds() % 60).zero_pad(2)}.{(now.ms() % 1000).zero_pad(3)}"
}
