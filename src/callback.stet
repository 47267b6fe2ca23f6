// A call that a rep has promised to someone who replied. Unlike a step, it's saved with a date and
// not a working day's number, so it stays put when days off move the steps around it.
import time { Date }
import ../share/outcome { Outcome }
import ./calendar { Calendar, Workday, numbers_follow_dates }
import ./run { Day }

// It's open until it's ticked, and only then can it have an outcome. Its notes are in its Prospect.
pub data Callback {
  revision: Text,  // This is new at each change, which gives away a screen that's out of date.
  promised: Date,
  tick: Day? = none,
  outcome: Outcome? = none,
} where tick is not none or outcome is none

// One prospect's, oldest first. Only the latest can be open.
pub type Callbacks = List<Callback> where every i in 1..it.size { it[i - 1].tick is not none }

// What the claims mean by a callback's day.
pub spec fn Callback.falls_on(self, calendar: Calendar, today: Int) -> Int {
  if @tick is some(tick) { return tick.workday }
  max(today, calendar.workday(@promised))
}

pub spec fn Callback.places_on(self, calendar: Calendar, day: Int, today: Int) -> Int {
  if @falls_on(calendar, today) == day { 1 } else { 0 }
}

pub fn Callback.is_open(self) -> Bool { @tick is none }

// The day that it counts toward. One that's overdue is expected today.
pub fn Callback.planned(self, calendar: Calendar, today: Workday) -> Workday {
  claim result == @falls_on(calendar, today)

  @tick?.workday else max(today, calendar.workday(@promised))
}

// On a day off, the next working day's callbacks count as due, just as its steps do.
pub fn Callback.is_due(self, calendar: Calendar, today: Workday) -> Bool {
  @is_open() and calendar.workday(@promised) <= today
}

// How many working days it's overdue, or was when it was done.
pub fn Callback.days_late(self, calendar: Calendar, today: Workday) -> Int {
  max(0, @planned(calendar, today) - calendar.workday(@promised))
}

// Whatever the days off, nobody is called back before they asked, no callback is left in the past,
// and none waits through a day on which it could have been made.
pub proof fn is_on_the_first_day_it_can_be(
  callback: Callback,
  calendar: Calendar,
  today: Date,
  date: Date,
  other: Date,
) {
  require callback.tick is none and calendar.is_working(date)
  require calendar.workday(date) == callback.falls_on(calendar, calendar.workday(today))

  claim date >= callback.promised and date >= today
  claim if other >= callback.promised and other >= today and calendar.is_working(other) {
    date <= other
  }

  if date < callback.promised { numbers_follow_dates(calendar, date, callback.promised) }
  if date < today { numbers_follow_dates(calendar, date, today) }
  if other < date { numbers_follow_dates(calendar, other, date) }
  if callback.promised <= other { numbers_follow_dates(calendar, callback.promised, other) }
  if today <= other { numbers_follow_dates(calendar, today, other) }
}
