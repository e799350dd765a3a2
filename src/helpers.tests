import ./clock { DailyHours, TimeOfDay }
import ./protocol { Ticket }

// Returns a time such as "21:00" on the first day.
pub fn at(time: Str) -> Moment {
  (TimeOfDay.read(time) else panic("a test's time is valid")).on_first_day()
}

pub fn hours(text: Str) -> DailyHours {
  DailyHours.read(text) else panic("a test's hours are valid")
}

// Returns worker 0's ticket for this follower.
pub fn ticket(portion: Size, follower: Size) -> Ticket { Ticket { worker: 0, portion, follower } }
