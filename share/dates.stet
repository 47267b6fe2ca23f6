// Dates as the page and the server's refusals both write them. A single date always has its day of
// the week, since that's how people think of the days ahead.
import time { Date }

const weekday_names: [Str; 7] = [
  "Monday", "Tuesday", "Wednesday", "Thursday", "Friday", "Saturday", "Sunday",
]

pub fn weekday(date: Date) -> Text { weekday_names[date.weekday() - 1].first_bytes(3) }
pub fn month(date: Date) -> Text { time.month_names[date.month - 1].first_bytes(3) }

pub fn short(date: Date) -> Text { "{weekday(date)}, {month(date)} {date.day}" }
pub fn with_year(date: Date) -> Text { "{short(date)}, {date.year}" }

pub fn long(date: Date) -> Text { "{weekday_names[date.weekday() - 1]}, {month_and_day(date)}" }

// As in "March 1 to March 12, 2027".
pub fn span(first: Date, last: Date) -> Text {
  first_year = if first.year == last.year { "" } else { ", {first.year}" }
  "{month_and_day(first)}{first_year} to {month_and_day(last)}, {last.year}"
}

fn month_and_day(date: Date) -> Text { "{time.month_names[date.month - 1]} {date.day}" }
