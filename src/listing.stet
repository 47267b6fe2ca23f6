// All of a rep's prospects, a page at a time, since a year's worth runs to thousands.
import fields
import text_search
import time { Date }
import extra/data_table { Query, ServerPage }
import extra/text_order
import server/backend { Now, User }
import ../share/details { Details }
import ../share/outcome { Outcome }
import ../share/status { Status }
import ./access { Desk }
import ./calendar { Workday }
import ./plan { Plan }
import ./run { Run }
import ./state { State }

pub data ProspectRow {
  id: Text,
  name: Text,
  company: Text,
  phone: Text,
  email: Text,
  status: Status = :queued,
  outcome: Outcome? = none,
  pattern: Text = "",
  steps_done: Int = 0,
  step_count: Int = 0,
  next_step: Date? = none,
  is_another_year: Bool = false,  // Whether that isn't in this year, in the team's time zone.
}

pub ProspectRow is fields.Fields

export query rep_name(user: User, db: State, rep_id: Text?) -> Text {
  claim succeeds == access.may_see_rep(db, user, rep_id else user.id)

  db.name_of(access.desk(db, user, rep_id else user.id).rep_id())
}

// Gives the user's own prospects unless a rep is named.
export query page(
  user: User,
  db: State,
  now: Now,
  rep_id: Text?,
  query: Query,
) -> ServerPage<ProspectRow> {
  claim if succeeds { access.may_see_rep(db, user, rep_id else user.id) }

  desk = access.desk(db, user, rep_id else user.id)
  plan = desk.plan(db, now)
  wanted = shortened(query)
  (words, statuses) = (wanted.search_words(), wanted.filter_values("status"))

  var rows = desk.in_queue_order(db, desk.prospect_ids(db)).map(id => row_for(db, desk, plan, id))
  rows.retain(row => statuses.is_empty() or statuses.has(row.status.name))
  if not words.is_empty() { rows.retain(row => has_words(row, words)) }

  order = wanted.order("status")
  sort_rows(edit rows, order.field)
  if order.is_descending { rows.reverse() }
  query.page_of(rows)
}

// Each word and filter is tried on every row, so without a limit one request could take seconds.
const max_query_bytes = 1_000

fn shortened(query: Query) -> Query {
  Query {
    ..query,
    search: query.search.first_bytes(max_query_bytes),
    filter: query.filter.first_bytes(max_query_bytes),
    sort: query.sort.first_bytes(max_query_bytes),
  }
}

fn has_words(row: ProspectRow, folded_words: [Text]) -> Bool {
  text = text_search.fold("{row.name} {row.company} {row.phone} {row.email}")
  folded_words.all(word => text.contains(word))
}

fn row_for(db: State, desk: Desk, plan: Plan, id: Str) -> ProspectRow {
  Details { name, company, phone, email, .. } = desk.prospect(db, id).details
  queued = ProspectRow { id, name, company, phone, email }
  run = desk.run(db, id) else return queued
  next_step = next_day(plan, run).map(day => plan.calendar.date(day))
  ProspectRow {
    ..queued,
    status: status_of(run),
    outcome: run.latest_outcome(),
    pattern: run.pattern_name,
    steps_done: run.ticks.size,
    step_count: run.steps.size,
    next_step,
    is_another_year: next_step is some(date) and date.year != plan.today.date.year,
  }
}

fn next_day(plan: Plan, run: Run) -> Workday? {
  today = plan.today.workday
  if run.open_callback() is some(open) { return open.planned(plan.calendar, today) }
  run.planned(try run.next_step(), today)
}

fn status_of(run: Run) -> Status {
  if run.open_callback() is not none { return :callback }
  if run.reply is not none { return :replied }
  if run.went_unanswered() { :no_reply } else { :active }
}

fn sort_rows(edit rows: List<ProspectRow>, field: Str) {
  match field {
    "name" => text_order.sort_by(edit rows, row => row.name)
    "company" => text_order.sort_by(edit rows, row => row.company)
    "pattern" => text_order.sort_by(edit rows, row => row.pattern)
    "steps_done" => rows.sort_by(row => row.steps_done)
    "next_step" => rows.sort_by(soonest_first)
    else => rows.sort_by(row => (Int(row.status), soonest_first(row)))
  }
}

fn soonest_first(row: ProspectRow) -> Int {
  if row.next_step is some(date) { date.day_number() } else { Int.max_value() }
}
