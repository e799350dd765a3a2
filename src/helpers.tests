// Values and helpers that several test files share.
import ./clock { DailyHours, OpenHours, TimeOfDay }
import ./protocol { Ticket }

// Returns a time such as "21:00" on the first day.
pub fn at(time: Str) -> Moment {
  (TimeOfDay.read(time) else panic("a test's time is valid")).on_first_day()
}

pub const noon = at("12:00")

pub fn hours(text: Str) -> DailyHours {
  DailyHours.read(text) else panic("a test's hours are valid")
}

pub const any_time = OpenHours {}
pub const no_time = OpenHours { quiet: hours("08:00-21:00"), sending: hours("08:00-21:00") }

pub fn quiet(text: Str) -> OpenHours { OpenHours { quiet: hours(text) } }
pub fn sending(text: Str) -> OpenHours { OpenHours { sending: hours(text) } }

// Returns worker 0's ticket for this follower.
pub fn ticket(portion: Size, follower: Size) -> Ticket { Ticket { worker: 0, portion, follower } }

// Each part is one or more fields of the object.
pub fn json_object(parts: [Str]) -> Text { "\{{parts.join(", ")}}" }

// Returns a campaign that starts at noon with a cap of 1, and has these other fields.
pub fn noon_campaign(parts: [Str]) -> Text {
  json_object([`"starts_at": "12:00", "cap": 1`, parts.join(", ")])
}

pub type SmallCap = Int where 0 <= it <= 16
pub type SparePlaces = Int where 0 <= it <= 4  // How far a cap exceeds the number who are reserved.

// Names in two spellings that look the same, written as escapes so that no editor can merge them.
pub const minjun = "\u{bbfc}\u{c900}"
pub const minjun_decomposed = "\u{1106}\u{1175}\u{11ab}\u{110c}\u{116e}\u{11ab}"
pub const seoyeon = "\u{c11c}\u{c5f0}"
pub const seoyeon_decomposed = "\u{1109}\u{1165}\u{110b}\u{1167}\u{11ab}"
pub const jiwoo = "\u{c9c0}\u{c6b0}"
pub const jiwoo_decomposed = "\u{110c}\u{1175}\u{110b}\u{116e}"
pub const doyun = "\u{b3c4}\u{c724}"
pub const doyun_decomposed = "\u{1103}\u{1169}\u{110b}\u{1172}\u{11ab}"
