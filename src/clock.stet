// The platform's local time. Korea has one time zone and no daylight saving, so every day has 24
// hours. The simulation's first day begins at `Moment.epoch()`.

const minutes_per_day = 24 * 60

// This is narrow because every follower's hours are held several times over.
pub type Minute = i16 where 0 <= it < minutes_per_day

pub data TimeOfDay { minute: Minute }

pub fn TimeOfDay.at(now: Moment) -> TimeOfDay {
  claim result.minute == now.micros().floor_mod(86_400_000_000) / 60_000_000

  TimeOfDay { minute: Minute(now.seconds().floor_div(60).floor_mod(minutes_per_day)) }
}

pub fn TimeOfDay.on_first_day(self) -> Moment { Moment.from_seconds(@minute * 60) }

pub TimeOfDay is Shown {
  fn text(self) -> Text { "{(@minute / 60).zero_pad(2)}:{(@minute % 60).zero_pad(2)}" }
}

pub TimeOfDay is FromText {
  misfit = "must be a time from 00:00 to 23:59"

  fn read(text: Str) -> TimeOfDay? {
    (hour_digits, some(minute_digits)) = text.cut(':') else return none
    if hour_digits.size != 2 or minute_digits.size != 2 { return none }
    hour = try hour_digits.parse_digits(10)
    minute = try minute_digits.parse_digits(10)
    if hour >= 24 or minute >= 60 { return none }
    TimeOfDay { minute: Minute(hour * 60 + minute) }
  }
}

// These begin at `from` each day, and end as `to` begins, which may be after midnight.
pub data DailyHours { from: TimeOfDay, to: TimeOfDay } where from != to

pub DailyHours is Shown {
  fn text(self) -> Text { "{@from}-{@to}" }
}

pub DailyHours is FromText {
  misfit = "must be two different times, as in 21:00-08:00"

  fn read(text: Str) -> DailyHours? {
    (from_text, some(to_text)) = text.cut('-') else return none
    from = try TimeOfDay.read(from_text)
    to = try TimeOfDay.read(to_text)
    if from == to { none } else { DailyHours { from, to } }
  }
}

// How far the clock has to go forward to get from one time to the other.
spec fn minutes_between(from: TimeOfDay, to: TimeOfDay) -> Int {
  (to.minute - from.minute).floor_mod(minutes_per_day)
}

pub fn is_within(hours: DailyHours?, now: Moment) -> Bool {
  // The hours last began less than their length ago.
  claim result
    == (hours is some(daily)
      and minutes_between(daily.from, TimeOfDay.at(now)) < minutes_between(daily.from, daily.to))

  some(DailyHours { from, to }) = hours else return false
  minute = TimeOfDay.at(now).minute
  if from.minute < to.minute {
    from.minute <= minute < to.minute
  } else {
    minute >= from.minute or minute < to.minute
  }
}

// Returns the first moment from `now` on that's outside these hours.
pub fn next_outside(hours: DailyHours?, now: Moment) -> Moment {
  // This leaves out the first and last days that a Moment can hold, 18,000 years away.
  claim if (now + 24h) - (now - 24h) == 48h {
    result < now + 24h
      and not is_within(hours, result)
      and (if is_within(hours, now) { TimeOfDay.at(result) == hours?.to } else { result == now })
  }

  claim now <= result and every moment: Moment {
    if now <= moment < result { is_within(hours, moment) }
  }

  daily = hours else return now
  if not is_within(daily, now) { return now }
  minutes_left = (daily.to.minute - TimeOfDay.at(now).minute).floor_mod(minutes_per_day)
  into_minute = 1us * now.micros().floor_mod(60_000_000)
  now + (1m * minutes_left - into_minute)
}

// The hours that bind one person. Night consent leaves them with no sending hours.
pub data OpenHours { quiet: DailyHours? = none, sending: DailyHours? = none }

// The rest of the day, outside the sending hours. It works like a second set of quiet hours.
fn OpenHours.off_hours(self) -> DailyHours? {
  sending = try @sending
  DailyHours { from: sending.to, to: sending.from }
}

pub fn OpenHours.is_open(self, now: Moment) -> Bool {
  // It isn't quiet, and any sending hours last began less than their length ago.
  claim result
    == (not is_within(@quiet, now)
      and (if @sending is some(hours) {
        minutes_between(hours.from, TimeOfDay.at(now)) < minutes_between(hours.from, hours.to)
      }))

  not is_within(@quiet, now) and not is_within(@off_hours(), now)
}

pub fn OpenHours.is_ever_open(self) -> Bool {
  claim result == any moment: Moment { @is_open(moment) }

  // An open stretch can only begin as the quiet hours end, or as the sending hours begin.
  midnight = TimeOfDay { minute: 0 }
  wakes = @quiet?.to else midnight
  begins = @sending?.from else midnight
  @is_open(wakes.on_first_day()) or @is_open(begins.on_first_day())
}

// Returns the first open moment from `now` on, if there is one.
pub fn OpenHours.next_open(self, now: Moment) -> Moment? {
  claim if result is some(first) { now <= first }
  claim every moment: Moment {
    if now <= moment and @is_open(moment) { result is some(first) and first <= moment }
  }

  // This leaves out the first and last days that a Moment can hold.
  claim if result is some(first) and (now + 72h) - (now - 24h) == 96h { @is_open(first) }

  if not @is_ever_open() { return none }

  // They may be asleep again by the time that the sending hours begin.
  awake = next_outside(@quiet, now)
  allowed = next_outside(@off_hours(), awake)
  next_outside(@quiet, allowed)
}

pub type Day = Int where 1 <= it <= 999

pub data Deadline { day: Day, time: TimeOfDay }

pub fn Deadline.moment(self) -> Moment {
  claim result == Moment.epoch() + 1m * ((@day - 1) * minutes_per_day + @time.minute)

  @time.on_first_day() + 24h * (@day - 1)
}

pub Deadline is Shown {
  fn text(self) -> Text { "day {@day} {@time}" }
}

pub Deadline is FromText {
  misfit = "must be a day from 1 to 999 and a time, as in day 2 09:00"

  fn read(text: Str) -> Deadline? {
    (day_digits, some(time_text)) = (try text.strip_prefix("day ")).cut(' ') else return none
    if day_digits.starts_with("0") { return none }
    day = try Day.of(try day_digits.parse_digits(10))
    Deadline { day, time: try TimeOfDay.read(time_text) }
  }
}

// The deadline's own moment is already too late.
pub fn is_too_late(ends_at: Moment?, now: Moment) -> Bool { ends_at is some(end) and end <= now }

// No moment from `now` on is both open and before any deadline.
pub spec fn OpenHours.has_no_chance(self, ends_at: Moment?, now: Moment) -> Bool {
  opaque

  every moment: Moment {
    if now <= moment and @is_open(moment) { ends_at is some(end) and end <= moment }
  }
}

// Returns the first moment from `now` on at which the announcement could be accepted.
pub fn OpenHours.next_chance(self, ends_at: Moment?, now: Moment) -> Moment? {
  claim if result is none { @has_no_chance(ends_at, now) }
  claim if ends_at is some(end) and end <= now { result is none }

  opens = try @next_open(now)
  if is_too_late(ends_at, opens) { none } else { opens }
}

// Writes a moment as in "day 1 21:00:05.250".
pub fn stamp(now: Moment) -> Text {
  day = now.seconds() / (minutes_per_day * 60) + 1
  "day {day} {TimeOfDay.at(now)}:{(now.seconds() % 60).zero_pad(2)}.{(now.ms() % 1000).zero_pad(3)}"
}
