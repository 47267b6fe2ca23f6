// What the server saves, and the rules that it follows. Rows are held in memory, and each change is
// synced to a log on disk before the reply is sent.
import time { Date }
import tzdata
import server/members
import server/private_rows { Private }
import server/saved_state
import server/store
import ../share/details { Details, Notes, ShortText }
import ../share/pattern { Pattern }
import ./calendar { Calendar, Workday }
import ./plan_rules
import ./prospect_rules
import ./roles { Role }
import ./run { Day, Run }
import ./workload { DailyLimit }

// A form shows the message that follows each `where`.
pub type UserName = Text
  where not it.is_blank() and it.char_count() <= 100, "Enter a name of up to 100 characters."

// All that's personal about a prospect. The row's owner is their rep.
pub data Prospect {
  details: Details,
  reply_note: Notes = "",
  callback_notes: List<CallbackNotes> = [],  // One for each of their run's callbacks, in order.
}

pub data CallbackNotes { note: ShortText, answer_note: Notes = "" }

pub data ProspectIndexes { rep: store.Index<Text> }

pub ProspectIndexes is store.Indexes<Text, Private<Prospect>> {
  fn add_keys(edit self, _id: Text, stored: Private<Prospect>) { @rep.add(stored.owner) }
}

// This lets a plan skip the runs that are over, however many a rep has had.
pub data RunIndexes { busy_until: store.Index<(Text, Workday)> }

pub RunIndexes is store.Indexes<(Text, Text), Run> {
  fn add_keys(edit self, key: (Text, Text), run: Run) {
    if run.busy_until() is some(last_day) { @busy_until.add((key.0, last_day)) }
  }
}

// A rep, a prospect, and an id that was made when they were tried again. Ids sort by age, so the
// latest also gives the prospect's place in the queue.
pub type TryKey = (Text, Text, Text)

pub data TryIndexes { busy_until: store.Index<(Text, Workday)> }

pub TryIndexes is store.Indexes<TryKey, Run> {
  fn add_keys(edit self, key: TryKey, run: Run) {
    if run.busy_until() is some(last_day) { @busy_until.add((key.0, last_day)) }
  }
}

pub type Reason = Text where it.char_count() <= 60, "Keep this to 60 characters."

// A stretch of days off, including both ends.
pub data Break { first: Date, last: Date, reason: Reason } where first <= last

// A holiday has this in place of a rep's id.
pub const whole_team: Str = "team"

pub type State {
  // By user id. Show these to others, and not email addresses.
  pub names: store.Table<Text, UserName> = store.Table(),
  pub patterns: store.Table<Text, Pattern> = store.Table(),   // by id
  pub limits: store.Table<Text, DailyLimit> = store.Table(),  // by rep
  pub prospects: store.Table<Text, Private<Prospect>, store.InMemory, ProspectIndexes> =
    store.Table(),

  // By rep and prospect. A prospect who has no run is in the queue.
  pub runs: store.Table<(Text, Text), Run, store.InMemory, RunIndexes> = store.Table(),

  // The runs of prospects who were then tried again. Their ticks still count toward their days.
  pub tries: store.Table<TryKey, Run, store.InMemory, TryIndexes> = store.Table(),

  // By rep, or `whole_team`, and id.
  pub breaks: store.Table<(Text, Text), Break> = store.Table(),
  pub time_zone: Text = "UTC",
}

pub State is store.Tables

pub fn State.name_of(self, user_id: Str) -> Text { @names.get(user_id) else "" }

pub fn State.date_at(self, now: Moment) -> Date {
  tzdata.load(@time_zone)?.to_local(now).date else panic("only a known zone is saved")
}

// Whether a date is a Monday to Friday that's in no holiday, and in none of the rep's time off.
pub spec fn State.works_on(self, rep_id: Str, date: Date) -> Bool {
  date.weekday() <= 5 and not @has_break_on(whole_team, date) and not @has_break_on(rep_id, date)
}

spec fn State.has_break_on(self, owner: Str, date: Date) -> Bool {
  any key: (Text, Text) {
    key.0 == owner and @breaks.row(key) is some(off) and off.first <= date <= off.last
  }
}

pub fn State.calendar_of(self, rep_id: Str) -> Calendar {
  claim every date: Date { result.is_working(date) == @works_on(rep_id, date) }

  Calendar(@days_off(whole_team) + @days_off(rep_id))
}

fn State.days_off(self, owner: Str) -> List<Date> {
  claim every date: Date { result.has(date) == @has_break_on(owner, date) }

  breaks = @breaks.all().under(owner).values()
  prove every date: Date {
    @has_break_on(owner, date) == any off in breaks { off.first <= date <= off.last }
  }

  breaks.flat_map(it => it.first.through(it.last))
}

pub fn State.today_for(self, rep_id: Str, now: Moment) -> Day {
  date = @date_at(now)
  Day { workday: @calendar_of(rep_id).workday(date), date }
}

// How many steps and callbacks a rep has on a day. This looks at every saved run and earlier try,
// with no index to leave one out.
pub spec fn State.load(self, rep_id: Str, day: Int, today: Int) -> Int {
  calendar = @calendar_of(rep_id)
  @load_of_runs(rep_id, calendar, day, today) + @load_of_tries(rep_id, calendar, day, today)
}

pub spec fn State.load_of_runs(self, rep_id: Str, calendar: Calendar, day: Int, today: Int) -> Int {
  @runs.entries()
    .sum(((key, run)) => if key.0 == rep_id { run.places_on(calendar, day, today) } else { 0 })
}

pub spec fn State.load_of_tries(
  self,
  rep_id: Str,
  calendar: Calendar,
  day: Int,
  today: Int,
) -> Int {
  @tries.entries()
    .sum(((key, run)) => if key.0 == rep_id { run.places_on(calendar, day, today) } else { 0 })
}

// Whether starting `count` more prospects today would add to a day, and leave it over the limit.
pub spec fn State.starts_overfill(
  self,
  rep_id: Str,
  pattern: Pattern,
  count: Int,
  day: Int,
  today: Int,
) -> Bool {
  added = count * pattern.lands_on(day, today)
  added > 0 and @load(rep_id, day, today) + added > @limit_of(rep_id)
}

pub spec fn State.has_room(self, rep_id: Str, pattern: Pattern, count: Int, today: Int) -> Bool {
  every day: Workday { not @starts_overfill(rep_id, pattern, count, day, today) }
}

// Whether a date is one of the rep's working days from today to 366 days ahead, and has room.
pub spec fn State.can_promise(self, rep_id: Str, date: Date, now: Moment) -> Bool {
  today = @today_for(rep_id, now)
  0 <= date.day_number() - today.date.day_number() <= 366
    and @works_on(rep_id, date)
    and @load(rep_id, @calendar_of(rep_id).workday(date), today.workday) < @limit_of(rep_id)
}

pub spec fn State.limit_of(self, rep_id: Str) -> Int { @limits.row(rep_id) else 0 }

// No saved step was done early. A new server starts so, and `invariants` keeps it so.
pub spec fn State.has_no_early_tick(self) -> Bool {
  every key: (Text, Text) {
    if @runs.row(key) is some(run) { run.has_no_early_tick() }
  }
}

// The same, as code that can run.
fn State.finds_no_early_tick(self) -> Bool {
  claim result == @has_no_early_tick()

  for row in @runs.all() {
    if not row.value().finds_no_early_tick() { return false }
  }

  true
}

pub proof fn new_state_has_no_early_tick() { claim State {}.has_no_early_tick() }

pub const database = saved_state.Database<State>.new()

// Users sign in with an email address that they've shown is theirs. Their session is in a cookie.
pub const store_options: saved_state.Options = saved_state.Options {
  members: members.Options {
    token_transport: :cookie,
    names: :confirmed_emails,
    // So that an admin who leaves can be removed by another.
    top_role: Role.admin.rank(),
  },
}

pub State is saved_state.Stored {
  keeps_members = true
  keeps_jobs = true
  staff_role = Role.lead.rank()  // The lowest rank for an export that takes `Staff`.

  // This runs after every change, and nothing is saved if a rule is broken. A `keeps_rule` is also
  // proved for every mutation. state.tests breaks each rule on purpose.
  fn rules(before: State, after: State, edit tx: saved_state.Tx) {
    State { names, patterns, limits, prospects, runs, tries, breaks, time_zone } = after
    is_lead = tx.role >= Role.lead.rank()

    only_own_name = names.all_changes(before.names, (member_id, _, _) => member_id == tx.user_id)
    kept_names = tx.keeps_rule("only a lead can set someone else's name", only_own_name or is_lead)
    proved require kept_names

    same_patterns = patterns.all_changes(before.patterns, (_, _, _) => false)
    kept_patterns = tx.keeps_rule("only a lead changes the patterns", is_lead or same_patterns)
    proved require kept_patterns

    same_limits = limits.all_changes(before.limits, (_, _, _) => false)
    kept_limits = tx.keeps_rule("only a lead changes a daily limit", is_lead or same_limits)
    proved require kept_limits

    same_zone = time_zone == before.time_zone
    kept_zone = tx.keeps_rule("only a lead changes the time zone", is_lead or same_zone)
    proved require kept_zone

    only_own_prospects = prospects.all_old_rows(before.prospects, row => row.owner == tx.user_id)
      and prospects.all_new_values(before.prospects, row => row.owner, id => id == tx.user_id)
      and runs.all_changes(before.runs, (key, _, _) => key.0 == tx.user_id)
      and tries.all_changes(before.tries, (key, _, _) => key.0 == tx.user_id)
    kept_prospects = tx.keeps_rule("reps change only their own prospects", only_own_prospects)
    proved require kept_prospects

    only_own_breaks = breaks.all_changes(before.breaks, (key, _, _) => {
      key.0 == tx.user_id or (key.0 == whole_team and is_lead)
    })

    kept_breaks =
      tx.keeps_rule("reps set their own time off, and leads the holidays", only_own_breaks)
    proved require kept_breaks

    is_on_team = is_lead or before.limits.has(tx.user_id)
    same_plans = prospects.all_changes(before.prospects, (_, _, _) => false)
      and runs.all_changes(before.runs, (_, _, _) => false)
      and tries.all_changes(before.tries, (_, _, _) => false)
      and breaks.all_changes(before.breaks, (_, _, _) => false)
    kept_plans = tx.keeps_rule("only someone on the team changes a plan", is_on_team or same_plans)
    proved require kept_plans

    prospect_rules.guard_prospects(before, after, edit tx)
    plan_rules.guard_breaks(before, after, edit tx)

    // A helper that only called these wouldn't pass their proofs on to each mutation.
    same_runs = runs.all_changes(before.runs, (_, _, _) => false)
    if not same_runs {
      today = before.today_for(tx.user_id, tx.now)
      plan_rules.guard_room(before, after, edit tx, today)
      plan_rules.guard_starts(before, after, edit tx, today)
      plan_rules.guard_late_replies(before, after, edit tx)
      plan_rules.guard_ticks(before, after, edit tx, today)
      plan_rules.guard_callbacks(before, after, edit tx, today)
      plan_rules.guard_removals(before, after, edit tx)
    }

    plan_rules.guard_tries(before, after, edit tx)
  }

  // These are true of all the rows, so they're also tested on those that a release starts with.
  fn invariants(before: State, after: State, edit checks: saved_state.Checks) {
    // Each change is proved to keep this, so the runs are only walked when they're all new.
    none_is_early = before.runs.size() > 0 or after.finds_no_early_tick()
    checks.guard_rule("no step was done before it was due", none_is_early)
    proved require if before.has_no_early_tick() and checks.have_passed() {
      after.has_no_early_tick()
    }

    State { prospects, runs, tries, .. } = after
    has_prospect = runs.all_changes(before.runs, (key, _, run) => {
      run is none or prospects.get(key.1)?.owner == key.0
    })

    leaves_no_run = prospects.all_changes(before.prospects, (id, old_row, new_row) => {
      was = old_row else return true
      new_row?.owner == was.owner or not runs.has((was.owner, id))
    })

    kept_prospect = checks.keeps_rule(
      "a run belongs to one of its rep's prospects",
      has_prospect and leaves_no_run,
    )
    proved require kept_prospect

    try_has_prospect = tries.all_changes(before.tries, (key, _, run) => {
      run is none or prospects.get(key.1)?.owner == key.0
    })

    leaves_no_try = prospects.all_changes(before.prospects, (id, old_row, new_row) => {
      was = old_row else return true
      new_row?.owner == was.owner or tries.count_under((was.owner, id)) == 0
    })

    kept_tries = checks.keeps_rule(
      "an earlier try belongs to one of its rep's prospects",
      try_has_prospect and leaves_no_try,
    )
    proved require kept_tries
  }
}
