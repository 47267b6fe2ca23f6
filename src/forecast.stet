// A plan's figures, as the page draws them: how full each day is, and how many starts fit.
import time { Date }
import ./calendar { Calendar, Workday }
import ./patterns { ListedPattern }
import ./plan { Plan }
import ./state { State }
import ./workload { PlannedRun }

// Of a day's steps and callbacks, `done` have been ticked, and `late` are overdue or shifted by a
// step that is.
pub data DayLoad { key date: Date, total: Int, done: Int, late: Int }

// How many prospects can be started today on one pattern.
pub data Offer {
  listed: ListedPattern,
  count: Int,
  limiting_day: Date,
  as_tight: List<Date>,  // The other days that have room for just as many.
  next_opening: Date?,   // If nobody fits today, the first day on which someone would.
}

// Three working weeks are drawn even if they're empty.
const min_days = 15

// Goes far enough to show every step that's planned, and every day that a start could land on. It
// doesn't stretch for a callback, which may be a year away.
pub fn days_to_draw(plan: Plan, patterns: [ListedPattern]) -> Int {
  longest_pattern = patterns.map(listed => listed.pattern.last_day()).max() else 1
  max(min_days, max(longest_pattern, plan.last_step_day() - plan.today.workday + 1))
}

// The loads of `count` working days, from today.
pub fn days(plan: Plan, count: Int) -> List<DayLoad> {
  claim result.size == count
  claim every i, day in result {
    workday = plan.today.workday + i
    plan.calendar.is_working(day.date)
      and plan.calendar.workday(day.date) == workday
      and day.total == plan.workload.load(plan.calendar.workday(day.date))
  }

  today = plan.today.workday
  var done = List<Workday>(), late = List<Workday>()
  for PlannedRun { run, .. } in plan.runs {
    done.append(run.done_days())
    if run.days_late(today) > 0 { late.extend(run.planned_days(today)[run.ticks.size..]) }
    if run.has_late_callback(plan.calendar, today) { late.push(today) }
  }

  List.filled_by(count, i => DayLoad {
    date: plan.calendar.date(today + i),
    total: plan.workload.load(today + i),
    done: done.count(day => day == today + i),
    late: late.count(day => day == today + i),
  })
}

// Whether just that many starts fit, and one more would overfill the day that's named.
pub spec fn Offer.is_exact(
  self,
  db: State,
  rep_id: Str,
  calendar: Calendar,
  today: Workday,
) -> Bool {
  pattern = @listed.pattern
  (every count: Size {
    db.has_room(rep_id, pattern, count, today) == (count <= @count)
  }) and db.starts_overfill(rep_id, pattern, @count + 1, calendar.workday(@limiting_day), today)
}

pub fn offer(plan: Plan, listed: ListedPattern) -> Offer {
  claim result.listed == listed
  claim every db: State {
    every rep_id: Text {
      if plan.is_true_to(db, rep_id) {
        result.is_exact(db, rep_id, plan.calendar, plan.today.workday)
      }
    }
  }

  landing = plan.landing_days(listed.pattern)
  room = plan.workload.room(landing, plan.today.workday)
  var as_tight = List<Date>()
  for day in Set.of(landing) {
    if day != room.limiting_day and plan.workload.room_on(day, landing) == room.count {
      as_tight.push(plan.calendar.date(day))
    }
  }

  Offer {
    listed,
    count: room.count,
    limiting_day: plan.calendar.date(room.limiting_day),
    as_tight,
    next_opening: if room.count == 0 { next_opening(plan, landing) } else { none },
  }
}

// This supposes that the rep keeps up. It's none if the pattern wouldn't fit even an empty plan.
fn next_opening(plan: Plan, landing: [Workday]) -> Date? {
  today = plan.today.workday
  for start in today + 1..=plan.workload.last_day(today) + 1 {
    room = plan.workload.room(landing.map(day => day + start - today), start)
    if room.count > 0 { return plan.calendar.date(start) }
  }

  none
}
