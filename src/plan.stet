// One rep's plan as it stands today, gathered from the saved rows.
import ../share/pattern { Pattern }
import ./calendar { Calendar, Workday }
import ./run { Day, Run }
import ./state { State }
import ./workload { Workload }

pub data Plan {
  calendar: Calendar,
  today: Day,
  runs: Map<Text, Run>,  // Those that may have a step today or later, by prospect.
  workload: Workload,
}

pub fn Plan.new(db: State, rep_id: Str, now: Moment) -> Plan {
  today = db.today_for(rep_id, now)
  current = db.runs.all_by(it => it.busy_until).under(rep_id).from((rep_id, today.workday))
  runs = Map.of(current.to_list(), ((key, run)) => (key.1, run))
  workload = Workload(db.limits.get(rep_id) else 0, runs.values(), today.workday)
  Plan { calendar: db.calendar_of(rep_id), today, runs, workload }
}

// The last day that has a step, or today if that's later.
pub fn Plan.last_day(self) -> Workday {
  today = @today.workday
  max(today, @runs.values().flat_map(run => run.planned_days(today)).max() else today)
}

// The run that a start today would make.
pub fn Plan.new_run(self, pattern: Pattern) -> Run {
  Run { pattern_name: pattern.name, steps: pattern.steps, start: @today }
}

// The days that its steps would land on.
pub fn Plan.landing_days(self, pattern: Pattern) -> List<Workday> {
  @new_run(pattern).planned_days(@today.workday)
}
