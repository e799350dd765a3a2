import ./clock { QuietHours, TimeOfDay }

// Returns a time such as "21:00" on the first day.
pub fn at(time: Str) -> Moment {
  (TimeOfDay.read(time) else panic("a test's time is valid")).on_first_day()
}

pub fn hours(text: Str) -> QuietHours {
  QuietHours.read(text) else panic("a test's quiet hours are valid")
}
