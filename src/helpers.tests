import ./clock { DailyHours, OpenHours, TimeOfDay }
import ./protocol { Ticket }

// Returns a time such as "21:00" on the first day.
pub fn at(time: Str) -> Moment {
  (TimeOfDay.read(time) else panic("a test's time is valid")).on_first_day()
}

pub fn hours(text: Str) -> DailyHours {
  DailyHours.read(text) else panic("a test's hours are valid")
}

pub const any_time = OpenHours {}
pub const no_time = OpenHours { quiet: hours("08:00-21:00"), sending: hours("08:00-21:00") }

pub fn quiet(text: Str) -> OpenHours { OpenHours { quiet: hours(text) } }
pub fn sending(text: Str) -> OpenHours { OpenHours { sending: hours(text) } }

// Returns worker 0's ticket for this follower.
pub fn ticket(portion: Size, follower: Size) -> Ticket { Ticket { worker: 0, portion, follower } }
