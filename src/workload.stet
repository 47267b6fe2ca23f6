// How full each of a rep's days is, and how much more fits.
import ./calendar { Calendar, Workday }
import ./run { Run }

// A limit of 0 pauses a rep's starts. Nobody makes 500 calls a day, so more is likely a slip.
pub type DailyLimit = Int where 0 <= it <= 500, "Choose a limit from 0 to 500."

// A prospect's run, or if it has a `try_id`, one of their earlier tries.
pub data PlannedRun { id: Text, try_id: Text? = none, run: Run }

// `booked` has the day of each step and callback, so a day is there once for each place taken.
pub type Workload { pub readonly limit: DailyLimit, booked: List<Workday> }

pub fn Workload.new(
  limit: DailyLimit,
  runs: [PlannedRun],
  calendar: Calendar,
  today: Workday,
) -> Workload {
  claim result.limit == limit
  claim every day: Workday {
    result.load(day) == runs.sum(it => it.run.places_on(calendar, day, today))
  }

  Workload { limit, booked: runs.flat_map(it => it.run.booked_days(calendar, today)) }
}

pub fn Workload.load(self, day: Workday) -> Size { @booked.count(it => it == day) }

// The last day that has a step or a callback, or today if that's later.
pub fn Workload.last_day(self, today: Workday) -> Workday { max(today, @booked.max() else today) }

// Whether a day would be over the limit with `count` more prospects, each with a step on `days`.
pub spec fn Workload.overfills(self, day: Workday, days: [Workday], count: Int) -> Bool {
  @booked.count(it => it == day) + count * days.count(it => it == day) > @limit
}

// How many more prospects fit, and the day that one more would overfill.
pub data Room { count: Int, limiting_day: Workday }

// `days` has the day of each step that one more prospect would add. Of days that are equally tight,
// this names the first after today, since a rep can already see how full today is.
pub fn Workload.room(self, days: [Workday], today: Workday) -> Room {
  require not days.is_empty()
  claim result.count >= 0

  // Starting up to that many buries nobody.
  claim every count in 1..=result.count {
    every day in days { not @overfills(day, days, count) }
  }

  // And the rep isn't held back for nothing.
  claim days.has(result.limiting_day) and @overfills(result.limiting_day, days, result.count + 1)

  limiting_day = days.min_by(day => (@room_on(day, days), day == today)) else never
  Room { count: @room_on(limiting_day, days), limiting_day }
}

// How many more prospects would fit if only this one of their days mattered.
pub fn Workload.room_on(self, day: Workday, days: [Workday]) -> Int {
  require days.has(day)

  max(0, @limit - @load(day)) / days.count(it => it == day)
}
