// What a captain says about a group run, and how the page and the emails word it.
import time

pub type Title = Text
  where not it.is_blank() and it.char_count() <= 80, "Enter a name of up to 80 characters."

pub type Place = Text
  where not it.is_blank() and it.char_count() <= 200, "Say where to meet, in up to 200 characters."

pub type Note = Text where it.char_count() <= 1_000, "Keep this to 1,000 characters."

// The day and the time are what a clock at the meeting point shows.
pub data RunDetails { title: Title, day: time.Date, time: time.TimeOfDay, place: Place, note: Note }

const weekdays: [Str; 7] = [
  "Monday", "Tuesday", "Wednesday", "Thursday", "Friday", "Saturday", "Sunday",
]

pub fn day_in_words(day: time.Date) -> Text {
  "{weekdays[day.weekday() - 1]} {day.day} {time.month_names[day.month - 1]}"
}

pub fn time_in_words(of_day: time.TimeOfDay) -> Text {
  half = if of_day.hour < 12 { "am" } else { "pm" }
  "{(of_day.hour + 11) % 12 + 1}:{of_day.minute.zero_pad(2)} {half}"
}

// No two runs start together, so this also tells a run from the others.
pub fn RunDetails.when(self) -> Text { "{day_in_words(@day)}, {time_in_words(@time)}" }

expect day_in_words(time.Date { year: 2027, month: 3, day: 7 }) == "Sunday 7 March"
expect time_in_words(time.TimeOfDay { hour: 0, minute: 5, second: 0, ms: 0 }) == "12:05 am"
expect time_in_words(time.TimeOfDay { hour: 12, minute: 0, second: 0, ms: 0 }) == "12:00 pm"
expect time_in_words(time.TimeOfDay { hour: 18, minute: 30, second: 0, ms: 0 }) == "6:30 pm"
