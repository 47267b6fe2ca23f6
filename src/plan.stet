// One rep's plan as it stands today, gathered from the saved rows.
part proofs/plan

import time { Date }
import ../share/pattern { Pattern }
import ./calendar { Calendar, Workday }
import ./run { Day, Run }
import ./state { State, TryKey }
import ./workload { Workload }

pub data Plan {
  calendar: Calendar,
  today: Day,
  runs: Map<Text, Run>,     // Those that may have work today or later, by prospect.
  tries: Map<TryKey, Run>,  // The earlier tries with a tick that counts toward today or later.
  workload: Workload,
}

// Whether it has this rep's limit, and from today on counts each of their steps and callbacks once.
pub spec fn Plan.is_true_to(self, db: State, rep_id: Str) -> Bool {
  @workload.limit == db.limit_of(rep_id) and every day: Workday {
    if day >= @today.workday { @workload.load(day) == db.load(rep_id, day, @today.workday) }
  }
}

pub fn Plan.new(db: State, rep_id: Str, now: Moment) -> Plan {
  claim result.today == db.today_for(rep_id, now) and result.calendar == db.calendar_of(rep_id)
  claim result.is_true_to(db, rep_id)

  (calendar, today) = (db.calendar_of(rep_id), db.today_for(rep_id, now))
  runs = current_runs(db, rep_id, today.workday)
  tries = current_tries(db, rep_id, today.workday)
  prove every day: Workday {
    if day >= today.workday {
      runs.values().sum(run => run.places_on(calendar, day, today.workday))
        == db.load_of_runs(rep_id, calendar, day, today.workday)
    }
  } by {
    same_total(db.runs.entries(), runs.entry_list(), rep_id, calendar, day, today.workday)
  }

  prove every day: Workday {
    if day >= today.workday {
      tries.values().sum(run => run.places_on(calendar, day, today.workday))
        == db.load_of_tries(rep_id, calendar, day, today.workday)
    }
  } by {
    same_total_of_tries(
      db.tries.entries(),
      tries.entry_list(),
      rep_id,
      calendar,
      day,
      today.workday,
    )
  }

  limit = db.limits.get(rep_id) else 0
  workload = Workload(limit, runs.values() + tries.values(), calendar, today.workday)
  Plan { calendar, today, runs, tries, workload }
}

// The rep's runs, without those that ended before today.
fn current_runs(db: State, rep_id: Str, today: Workday) -> Map<Text, Run> {
  claim every id, run in result { identical(db.runs.row((rep_id, id)), some(run)) }
  claim every key: (Text, Text) {
    if key.0 == rep_id and db.runs.row(key) is some(run) and not run.ended_before(today) {
      result.has(key.1)
    }
  }

  current = db.runs
    .all_by(it => it.busy_until)
    .from((rep_id, today))
    .through((rep_id, Int.max_value()))
    .to_list()
  prove every key in current.map(row => row.0) { key.0 == rep_id }
  prove every key: (Text, Text) {
    if key.0 == rep_id and db.runs.row(key) is some(run) and not run.ended_before(today) {
      current.map(row => row.0).has(key)
    }
  }

  Map.of(current, ((key, run)) => (key.1, run))
}

fn current_tries(db: State, rep_id: Str, today: Workday) -> Map<TryKey, Run> {
  claim every key, run in result { key.0 == rep_id and identical(db.tries.row(key), some(run)) }
  claim every key: TryKey {
    if key.0 == rep_id and db.tries.row(key) is some(run) and not run.ended_before(today) {
      result.has(key)
    }
  }

  current = db.tries
    .all_by(it => it.busy_until)
    .from((rep_id, today))
    .through((rep_id, Int.max_value()))
    .to_list()
  prove every key in current.map(row => row.0) { key.0 == rep_id }
  prove every key: TryKey {
    if key.0 == rep_id and db.tries.row(key) is some(run) and not run.ended_before(today) {
      current.map(row => row.0).has(key)
    }
  }

  Map.of(current, ((key, run)) => (key, run))
}

// The last day that has a step, or today if that's later.
pub fn Plan.last_step_day(self) -> Workday {
  (today, runs) = (@today.workday, @runs.values() + @tries.values())
  max(today, runs.flat_map(run => run.planned_days(today)).max() else today)
}

// The date of each open callback.
pub fn Plan.promised_dates(self) -> List<Date> {
  var dates = List<Date>()
  for _, run in @runs {
    if run.open_callback() is some(open) { dates.push(open.promised) }
  }

  dates
}

// The run that a start today would make.
pub fn Plan.new_run(self, pattern: Pattern) -> Run {
  claim result == Run { pattern_name: pattern.name, steps: pattern.steps, start: @today }
  claim every day: Workday {
    result.steps_on(day, @today.workday) == pattern.lands_on(day, @today.workday)
  }

  run = Run { pattern_name: pattern.name, steps: pattern.steps, start: @today }
  prove range_list(0, run.steps.size).map(step => run.falls_on(step, @today.workday))
    == pattern.steps.map(step => @today.workday + step.day - 1)
  run
}

// The days that its steps would land on.
pub fn Plan.landing_days(self, pattern: Pattern) -> List<Workday> {
  claim result == pattern.steps.map(step => @today.workday + step.day - 1)
  claim every day: Workday {
    result.count(it => it == day) == pattern.lands_on(day, @today.workday)
  }

  @new_run(pattern).planned_days(@today.workday)
}
