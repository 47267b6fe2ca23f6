// A rep's working days, which are Monday to Friday less their days off.
//
// Steps aren't planned by date. The working days are numbered, so "three working days later" is
// just `+ 3`. A new day off then moves each later step by a day, with no row to rewrite, and it
// can't bring two steps closer. Only a callback keeps its date (see callback.stet).
import time { Date, DayNumber }

// The number of one of a rep's working days. It only has a date in that rep's Calendar.
pub type Workday = Int

// The number of a day when only Monday to Friday are counted, from the first Monday of 1970.
type Weekday = Int

const first_monday = 4

// A Saturday or a Sunday gets the number of the Monday after it.
fn to_weekday(day: Int) -> Weekday {
  since_monday = day - first_monday
  since_monday.floor_div(7) * 5 + min(since_monday.floor_mod(7), 5)
}

fn from_weekday(weekday: Weekday) -> Int {
  claim to_weekday(result) == weekday
  claim (result - first_monday).floor_mod(7) < 5

  first_monday + weekday.floor_div(5) * 7 + weekday.floor_mod(5)
}

pub type Calendar { days_off: List<Weekday> }
  claim every i in 0..@days_off.size {
    every j in 0..i { @days_off[j] < @days_off[i] }
  }

pub spec fn Calendar.is_working(self, date: Date) -> Bool {
  date.weekday() <= 5 and not @days_off.has(to_weekday(date.day_number()))
}

// The dates may be in any order, repeat, or fall on a weekend.
pub fn Calendar.new(days_off: [Date]) -> Calendar {
  claim every date: Date {
    result.is_working(date) == (date.weekday() <= 5 and not days_off.has(date))
  }

  var calendar = Calendar { days_off: [] }
  for done, date in days_off {
    invariant every weekday: Weekday {
      calendar.days_off.has(weekday) == any off in days_off[..done] {
        off.weekday() <= 5 and to_weekday(off.day_number()) == weekday
      }
    }

    if date.weekday() <= 5 { calendar.add_day_off(to_weekday(date.day_number())) }
  }

  calendar
}

fn Calendar.add_day_off(edit self, weekday: Weekday) {
  claim every other: Weekday {
    @days_off.has(other) == (other == weekday or (old @days_off).has(other))
  }

  if @days_off.has(weekday) { return }
  position = @days_off.find_where(other => other > weekday) else @days_off.size
  @days_off.insert(position, weekday)
}

pub fn Calendar.works_on(self, date: Date) -> Bool {
  claim result == @is_working(date)

  date.weekday() <= 5 and not @days_off.has(to_weekday(date.day_number()))
}

// A day off gets the number of the next working day.
pub fn Calendar.workday(self, date: Date) -> Workday { @number_of(to_weekday(date.day_number())) }

pub fn Calendar.date(self, workday: Workday) -> Date {
  // Whatever its number, a step isn't planned for a weekend or a day off.
  claim @is_working(result)
  claim @workday(result) == workday

  Date.from_day_number(DayNumber(from_weekday(@weekday_of(workday))))
}

fn Calendar.number_of(self, weekday: Weekday) -> Workday {
  weekday - @days_off.count(day_off => day_off < weekday)
}

fn Calendar.weekday_of(self, workday: Workday) -> Weekday {
  claim not @days_off.has(result)
  claim @number_of(result) == workday

  var weekday = workday
  for day_off in @days_off {
    if day_off <= weekday { weekday += 1 }
  }

  weekday
}

// The numbers count just the working days, so `+ 3` really is three working days later.
pub proof fn each_working_day_counts_once(calendar: Calendar, date: Date, next: Date) {
  require next.day_number() == date.day_number() + 1
  claim calendar.workday(next) - calendar.workday(date)
    == if calendar.is_working(date) { 1 } else { 0 }
}

// A later date never has a lower number, and no two working days share one.
pub proof fn numbers_follow_dates(calendar: Calendar, date: Date, later: Date) {
  require date <= later
  claim calendar.workday(date) <= calendar.workday(later)
  claim if date < later and calendar.is_working(date) {
    calendar.workday(date) < calendar.workday(later)
  }

  decreases later.day_number() - date.day_number()

  if date == later { return }
  next = Date.from_day_number(DayNumber(date.day_number() + 1))
  each_working_day_counts_once(calendar, date, next)
  numbers_follow_dates(calendar, next, later)
}
