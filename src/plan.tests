// This plays generated weeks against the real exports, and against a wall calendar that's kept by
// hand. That has real dates and moves them one day at a time, so it shares no code with the plan.
import calls { Seen }
import time { Date }
import server/backend
import server/saved_state
import ../share/details { Details }
import ../share/pattern { StepDay, calls_on }
import ./calendar { march }
import ./directory
import ./outreach
import ./patterns
import ./prospects
import ./today

data Card { id: Text, dates: List<Date>, done: Int = 0, has_replied: Bool = false }

data Wall { date: Date, limit: Int, days_off: List<Date> = [], cards: List<Card> = [] }

fn day_after(date: Date) -> Date {
  date.plus_days(1) else panic("that's far from the year 9999")
}

fn Wall.is_working(self, date: Date) -> Bool { date.weekday() <= 5 and not @days_off.has(date) }

fn Wall.working_from(self, date: Date) -> Date {
  if @is_working(date) { date } else { @working_from(day_after(date)) }
}

fn Wall.dates_for(self, days: [StepDay]) -> List<Date> {
  days.map(day => {
    var date = @working_from(@date)
    for _ in 1..day { date = @working_from(day_after(date)) }
    date
  })
}

fn Wall.load(self, date: Date) -> Int {
  @cards.sum(card => {
    counted = if card.has_replied { card.done } else { card.dates.size }
    card.dates[..counted].count(it => it == date)
  })
}

fn Wall.overfilled_by(self, dates: [Date], count: Int) -> List<Date> {
  dates.filter(date => @load(date) + count * dates.count(it => it == date) > @limit)
}

// Moves a card's steps a working day later, from this one on.
fn Wall.delay(edit self, card: Int, first_step: Int) {
  for step in first_step..@cards[card].dates.size {
    later = @working_from(day_after(@cards[card].dates[step]))
    @cards[card].dates[step] = later
  }
}

fn Wall.pass_night(edit self) {
  @date = day_after(@date)
  for i, card in copy @cards {
    if card.dates.get(card.done) is some(due) and due < @date { @delay(i, card.done) }
  }
}

fn Wall.take_off(edit self, date: Date) {
  was_working = @is_working(date)
  @days_off.push(date)
  for i, card in copy @cards {
    if was_working and card.dates.find_where(it => it >= date) is some(step) { @delay(i, step) }
  }
}

// ## Taking each action in both

const pattern_days: List<List<StepDay>> = [[1, 3, 10], [1, 2, 2], [1, 3]]

type Few = Int where 1 <= it <= 3

type Action =
  | start(pattern: Few, count: Few)
  | tick(u8)
  | tick_all
  | untick(u8)
  | toggle_reply(u8)
  | nights(Few)
  | day_off(Few)
  | set_limit(Few)

data Both { db: State, wall: Wall, tx: saved_state.Tx }

fn ann() -> backend.User { backend.fake_user("ann") }

fn Both.now(self) -> Moment { @wall.date.start_of_day() }

fn Both.act(edit self, action: Action) {
  cards = @wall.cards.size
  match action {
    :start(pattern, count) => @start(pattern - 1, count)
    :tick(card) => if cards > 0 { @tick(Int(card) % cards) }
    :tick_all => for card in 0..cards { @tick(card) }
    :untick(card) => if cards > 0 { @untick(Int(card) % cards) }
    :toggle_reply(card) => if cards > 0 { @toggle_reply(Int(card) % cards) }
    :nights(count) => for _ in 0..count { @wall.pass_night() }
    :day_off(ahead) => @take_off(@wall.date.plus_days(ahead) else return)
    :set_limit(half) => {
      @wall.limit = half * 2
      @db.limits.put("ann", half * 2)
    }
  }
}

fn Both.start(edit self, pattern: Int, count: Int) {
  batch = List.filled_by(count, i => Details { name: "{@db.prospects.size() + i}" })
  ids = prospects.add(ann(), edit @db, edit @tx, batch)
  seen = Seen.of(patterns.list(ann(), @db)[pattern])
  dates = @wall.dates_for(pattern_days[pattern])

  // The server would undo a mutation that fails, so this one works on a copy.
  var draft = copy @db
  is_refused = outreach.start(ann(), edit draft, @now(), ids, seen) fails _
  expect is_refused != @wall.overfilled_by(dates, count).is_empty()
  if is_refused { return }
  @db = draft
  for id in ids { @wall.cards.push(Card { id, dates }) }
}

fn Both.tick(edit self, i: Int) {
  (card, now) = (copy @wall.cards[i], @now())
  is_due = not card.has_replied and card.dates.get(card.done) == @wall.working_from(@wall.date)
  expect is_due != (outreach.tick(ann(), edit @db, now, card.id, card.done) fails _)
  if is_due { @wall.cards[i].done += 1 }
}

fn Both.untick(edit self, i: Int) {
  (card, now) = (copy @wall.cards[i], @now())
  if card.done == 0 { return }
  is_todays = card.dates[card.done - 1] == @wall.working_from(@wall.date)
  expect is_todays != (outreach.untick(ann(), edit @db, now, card.id, card.done - 1) fails _)
  if is_todays { @wall.cards[i].done -= 1 }
}

fn Both.toggle_reply(edit self, i: Int) {
  (card, now) = (copy @wall.cards[i], @now())
  if directory.profile(ann(), @db, now, card.id).progress?.reply is some(reply) {
    is_refused = outreach.take_back_reply(ann(), edit @db, now, card.id, Seen.of(reply)) fails _
    expect is_refused != @wall.overfilled_by(card.dates[card.done..], 1).is_empty()
    if is_refused { return }
  } else {
    outreach.record_reply(ann(), edit @db, now, card.id, :meeting, "")
  }

  @wall.cards[i].has_replied = not card.has_replied
}

fn Both.take_off(edit self, date: Date) {
  if @wall.days_off.has(date) { return }
  @db.breaks.put(("ann", "{date}"), state.Break { first: date, last: date, reason: "" })
  @wall.take_off(date)
}

fn Both.compare(self) {
  shown = today.of(ann(), @db, @now(), none) else panic("Ann has a limit")
  expect shown.tasks.size == shown.days[0].total

  var date = @wall.working_from(@wall.date)
  for day in shown.days {
    expect (day.date, day.total) == (date, @wall.load(date))
    date = @wall.working_from(day_after(date))
  }

  for i, offer in shown.offers {
    dates = @wall.dates_for(pattern_days[i])
    expect offer.count == 0 or @wall.overfilled_by(dates, offer.count).is_empty()
    expect @wall.overfilled_by(dates, offer.count + 1).has(offer.limiting_day)
  }
}

test "the plan agrees with a wall calendar" (actions: [Action; 40]) {
  set_time_limit(5m)
  var both = Both {
    db: State {},
    wall: Wall { date: march(1), limit: 4 },
    tx: saved_state.fake_tx("ann", march(1).start_of_day()),
  }

  both.db.limits.put("ann", 4)
  for i, days in pattern_days { both.db.patterns.put("{i}", calls_on(days)) }

  for action in actions {
    both.act(action)
    both.compare()
  }
}
