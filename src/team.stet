// A lead's view of the team, and each rep's daily limit.
import calls { Edit }
import fields
import time { Date }
import server/backend { Now, Staff }
import ../share/pattern { Pattern }
import ./plan { Plan }
import ./state { database, State, whole_team }
import ./workload { DailyLimit }

pub data Teammate { key id: Text, name: Text, email: Text, limit: DailyLimit? }

// `steps` is none if the rep is off that day.
pub data TeamDay { key date: Date, steps: Int? }

pub data RepRow {
  person: Teammate,
  days: List<TeamDay>,
  in_progress: Int,
  overdue: Int,  // This counts prospects, and not their steps.
  room: Int?,    // This is none if there's no pattern to start on.
}

pub RepRow is fields.Fields

pub data Overview { reps: List<RepRow> = [], without_limit: List<Teammate> = [], pattern_id: Text }

const days_shown = 10

// Lists everyone who can sign in. Their room is for the pattern that's named, or else the first.
export query overview(_lead: Staff, now: Now, pattern_id: Text) -> Overview {
  db = database.state()
  chosen_id = if db.patterns.has(pattern_id) {
    pattern_id
  } else {
    db.patterns.all().keys().first() else ""
  }

  (pattern, dates) = (db.patterns.get(chosen_id), coming_dates(db, now))

  var team = Overview { pattern_id: chosen_id }
  for member in database.members().list().items {
    if member.disabled { continue }
    id = member.id
    person = Teammate { id, name: db.name_of(id), email: member.name, limit: db.limits.get(id) }
    if person.limit is none {
      team.without_limit.push(person)
    } else {
      team.reps.push(rep_row(person, Plan(db, id, now), dates, pattern))
    }
  }

  team
}

// These are the team's working days, so that every rep's line up.
fn coming_dates(db: State, now: Moment) -> List<Date> {
  calendar = db.calendar_of(whole_team)
  today = calendar.workday(db.date_at(now))
  List.filled_by(days_shown, i => calendar.date(today + i))
}

fn rep_row(person: Teammate, plan: Plan, dates: [Date], pattern: Pattern?) -> RepRow {
  today = plan.today.workday
  RepRow {
    person,
    days: dates.map(date => TeamDay { date, steps: steps_on(plan, date) }),
    in_progress: plan.runs.count(it => it.run.has_work_left()),
    overdue: plan.runs.count(
      it => it.run.days_late(today) > 0 or it.run.has_late_callback(plan.calendar, today)
    ),
    room: pattern.map(chosen => plan.workload.room(plan.landing_days(chosen), today).count),
  }
}

fn steps_on(plan: Plan, date: Date) -> Int? {
  workday = plan.calendar.workday(date)
  if plan.calendar.date(workday) == date { plan.workload.load(workday) } else { none }
}

// A lower limit moves nothing that's planned, and none takes a rep off the team.
export mutation set_limit(
  _lead: Staff,
  edit db: State,
  id: Text,
  change: Edit<DailyLimit?>,
) -> DailyLimit? {
  if not db.names.has(id) {
    fail calls.not_found("That person no longer has an account.")
  }

  wanted = change.over(db.limits.get(id))
  if wanted is some(limit) { db.limits.put(id, limit) } else { db.limits.remove(id) }
  wanted
}
