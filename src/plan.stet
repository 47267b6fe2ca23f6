// One rep's plan as it stands today, gathered from the saved rows.
part proofs/plan

import time { Date }
import server/store
import ../share/pattern { Pattern }
import ./calendar { Calendar, Workday }
import ./run { Day, Run }
import ./state { State, TryKey }
import ./workload { PlannedRun, Workload }

// `runs` has those that may take a place today or later. Earlier tries come first.
pub data Plan { calendar: Calendar, today: Day, runs: List<PlannedRun>, workload: Workload }

// Whether it has this rep's limit, and from today on counts each of their steps and callbacks once.
pub spec fn Plan.is_true_to(self, db: State, rep_id: Str) -> Bool {
  @workload.limit == db.limit_of(rep_id) and every day: Workday {
    if day >= @today.workday { @workload.load(day) == db.load(rep_id, day, @today.workday) }
  }
}

pub fn Plan.new(db: State, rep_id: Str, now: Moment) -> Plan {
  claim result.today == db.today_for(rep_id, now) and result.calendar == db.calendar_of(rep_id)
  claim result.is_true_to(db, rep_id)

  (calendar, today) = (db.calendar_of(rep_id), db.today_for(rep_id, now))
  workday = today.workday
  earlier = busy_earlier_tries(db, rep_id, workday)
  present = busy_runs(db, rep_id, workday)
  proof same_total(earlier.entry_list(), db.tries.entries(), key => key.0 == rep_id, workday)
  proof same_total(present.entry_list(), db.runs.entries(), key => key.0 == rep_id, workday)

  runs = earlier.map((key, run) => PlannedRun { id: key.1, try_id: key.2, run })
    + present.map((key, run) => PlannedRun { id: key.1, run })
  workload = Workload(db.limits.get(rep_id) else 0, runs, calendar, workday)
  Plan { calendar, today, runs, workload }
}

// These skip the runs that ended before today. They can't be one function, since each table is
// saved with a key and an index of its own type. A Map tells the proof that no row comes twice.
fn busy_runs(db: State, rep_id: Str, today: Workday) -> Map<(Text, Text), Run> {
  claim are_the_busy_rows(result.entry_list(), db.runs.entries(), key => key.0 == rep_id, today)

  found = db.runs
    .all_by(it => it.busy_until)
    .from((rep_id, today))
    .through((rep_id, Int.max_value()))
    .to_list()
  prove every key in found.map(row => row.0) { key.0 == rep_id }
  prove misses_no_busy_row(found.map(row => row.0), db.runs, key => key.0 == rep_id, today)
  Map.of(found, ((key, run)) => (key, run))
}

fn busy_earlier_tries(db: State, rep_id: Str, today: Workday) -> Map<TryKey, Run> {
  claim are_the_busy_rows(result.entry_list(), db.tries.entries(), key => key.0 == rep_id, today)

  found = db.tries
    .all_by(it => it.busy_until)
    .from((rep_id, today))
    .through((rep_id, Int.max_value()))
    .to_list()
  prove every key in found.map(row => row.0) { key.0 == rep_id }
  prove misses_no_busy_row(found.map(row => row.0), db.tries, key => key.0 == rep_id, today)
  Map.of(found, ((key, run)) => (key, run))
}

// The last day that has a step, or today if that's later.
pub fn Plan.last_step_day(self) -> Workday {
  today = @today.workday
  max(today, @runs.flat_map(it => it.run.planned_days(today)).max() else today)
}

// The date of each open callback.
pub fn Plan.promised_dates(self) -> List<Date> {
  @runs.filter_map(it => it.run.open_callback()?.promised)
}

// The run that a start today would make.
pub fn Plan.new_run(self, pattern: Pattern) -> Run {
  claim result == Run { pattern_name: pattern.name, steps: pattern.steps, start: @today }
  claim every day: Workday {
    result.steps_on(day, @today.workday) == pattern.lands_on(day, @today.workday)
  }

  run = Run { pattern_name: pattern.name, steps: pattern.steps, start: @today }
  prove range_list(0, run.steps.size).map(step => run.falls_on(step, @today.workday))
    == pattern.steps.map(step => @today.workday + step.day - 1)
  run
}

// The days that its steps would land on.
pub fn Plan.landing_days(self, pattern: Pattern) -> List<Workday> {
  claim result == pattern.steps.map(step => @today.workday + step.day - 1)
  claim every day: Workday {
    result.count(it => it == day) == pattern.lands_on(day, @today.workday)
  }

  @new_run(pattern).planned_days(@today.workday)
}
