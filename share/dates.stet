// Dates as the page and the server's refusals both write them. They always have the day of the
// week, since that's how people think of the days ahead.
import time { Date }

const weekday_names: [Str; 7] = [
  "Monday", "Tuesday", "Wednesday", "Thursday", "Friday", "Saturday", "Sunday",
]

pub fn weekday(date: Date) -> Text { weekday_names[date.weekday() - 1].first_bytes(3) }
pub fn month(date: Date) -> Text { time.month_names[date.month - 1].first_bytes(3) }

pub fn short(date: Date) -> Text { "{weekday(date)}, {month(date)} {date.day}" }
pub fn with_year(date: Date) -> Text { "{short(date)}, {date.year}" }

pub fn long(date: Date) -> Text {
  "{weekday_names[date.weekday() - 1]}, {time.month_names[date.month - 1]} {date.day}"
}
