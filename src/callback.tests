// Where a saved callback falls in its rep's plan. These make up the rows, and need no server.
import ./forecast
import ./patterns { ListedPattern }
import ./plan { Plan }
import ./run { Reply, Run }
import ./state { Break, State }
import ./test_helpers/samples { calls_on, march, promised_for }

fn on_march(day: Int) -> Day {
  Day { workday: Calendar([]).workday(march(day)), date: march(day) }
}

// Ann's limit is 1, and each of these callbacks is for a prospect who replied on Monday the 1st.
fn ann_with(callbacks: [Callback]) -> State {
  var db = State {}
  db.limits.put("ann", 1)
  for i, callback in callbacks {
    db.runs.put(("ann", "{i}"), Run {
      pattern_name: "Calls",
      steps: calls_on([1, 3]).steps,
      start: on_march(1),
      reply: Reply { outcome: :not_now, date: march(1) },
      callbacks: [callback],
    })
  }

  db
}

fn plan_on(db: State, day: Int) -> Plan { Plan(db, "ann", march(day).start_of_day()) }

// The date, total, number done and number late of each day that has any work.
fn busy(db: State, today: Int) -> List<(Date, Int, Int, Int)> {
  forecast.days(plan_on(db, today), 300)
    .filter(day => day.total > 0)
    .map(day => (day.date, day.total, day.done, day.late))
}

test "an open callback is on its date until that has passed, and is then late today" {
  db = ann_with([promised_for(5)])
  expect busy(db, each(1, 5)) == [(march(5), 1, 0, 0)]
  expect busy(db, each(6, 8)) == [(march(8), 1, 0, 1)]
  expect busy(db, 500) == [(march(500), 1, 0, 1)]
}

test "a ticked callback keeps its place until that day is over" {
  db = ann_with([Callback { ..promised_for(2), tick: on_march(4) }])
  expect busy(db, 4) == [(march(4), 1, 1, 0)] and busy(db, 5).is_empty()
}

test "only a day off on its own date moves a callback, and that doesn't make it late" {
  var db = ann_with([promised_for(4), promised_for(9)])
  db.breaks.put(("ann", "1"), Break { first: march(4), last: march(5), reason: "" })
  expect busy(db, each(1, 5, 8)) == [(march(8), 1, 0, 0), (march(9), 1, 0, 0)]
}

test "the chart doesn't grow to reach a callback" {
  expect forecast.days_to_draw(plan_on(ann_with([promised_for(100)]), 1), []) == 15
}

test "the next day with room for a start is found beyond the last step" {
  plan = plan_on(ann_with([1, 2, 3].map(promised_for)), 1)
  offer = forecast.offer(plan, ListedPattern { id: "1", pattern: calls_on([1]) })
  expect offer.count == 0 and offer.next_opening == march(4)
}
