// This plays generated weeks against the real server, and against a wall calendar that's kept by
// hand. That has real dates and moves them one day at a time, so it shares no code with the plan.
import calls { Edit, Seen }
import time { Date }
import server/scenarios { TestClient, kill, wait }
import ../share/details { Details }
import ../share/pattern { StepDay, StepIndex, calls_on }
import ./account { signed_in }
import ./calendar { march }
import ./days_off { NewBreak }
import ./main { play }
import ./outreach { ShownReply, add_pattern }
import ./patterns { ListedPattern }
import ./prospects { Contact }
import ./team { give_limit, new_rep }
import ./today

// A card that has no dates is in the queue.
data Card { contact: Contact, dates: List<Date> = [], done: Int = 0, replied_on: Date? = none }

// The dates of the steps that take room.
fn Card.counted(self) -> [Date] {
  if @replied_on is none { @dates[..] } else { @dates[..@done] }
}

// Each rep has their own.
data Wall { date: Date, limit: Int, days_off: List<Date> = [], cards: List<Card> = [] }

fn day_after(date: Date) -> Date {
  date.plus_days(1) else panic("that's far from the year 9999")
}

fn Wall.is_working(self, date: Date) -> Bool { date.weekday() <= 5 and not @days_off.has(date) }

fn Wall.working_from(self, date: Date) -> Date {
  if @is_working(date) { date } else { @working_from(day_after(date)) }
}

fn Wall.dates_for(self, days: [StepDay]) -> List<Date> {
  days.map(day => {
    var date = @working_from(@date)
    for _ in 1..day { date = @working_from(day_after(date)) }
    date
  })
}

fn Wall.load(self, date: Date) -> Int { @cards.sum(card => card.counted().count(it => it == date)) }

fn Wall.is_due(self, card: Card) -> Bool { card.counted().get(card.done) == @working_from(@date) }

fn Wall.overfilled_by(self, dates: [Date], count: Int) -> List<Date> {
  dates.filter(date => @load(date) + count * dates.count(it => it == date) > @limit)
}

// Moves a card's steps a working day later, from this one on.
fn Wall.delay(edit self, card: Int, first_step: Int) {
  for step in first_step..@cards[card].dates.size {
    later = @working_from(day_after(@cards[card].dates[step]))
    @cards[card].dates[step] = later
  }
}

fn Wall.pass_night(edit self) {
  @date = day_after(@date)
  for i, card in copy @cards {
    if card.dates.get(card.done) is some(due) and due < @date { @delay(i, card.done) }
  }
}

fn Wall.take_off(edit self, date: Date) {
  was_working = @is_working(date)
  @days_off.push(date)
  for i, card in copy @cards {
    if was_working and card.dates.find_where(it => it >= date) is some(step) { @delay(i, step) }
  }
}

// ## Taking each action in both

const first_patterns: List<List<StepDay>> = [[1, 3, 10], [1, 2, 2], [1, 3]]
const edited_patterns: List<List<StepDay>> = [[1], [1, 1, 4], [1, 2, 3, 6]]

type Few = Int where 1 <= it <= 3
type Who = ann | bo

// A u8 picks one of the rep's cards.
type Action =
  | start(pattern: Few, count: Few)
  | tick(u8)
  | tick_all
  | untick(u8)
  | toggle_reply(u8, is_during_step: Bool)
  | unstart(u8)
  | delete(u8)
  | nights(Few)
  | day_off(Few)
  | set_limit(Few)
  | edit_pattern(pattern: Few, steps: Few)
  | crash

data Rep { name: Text, client: TestClient, wall: Wall, ever_added: Int = 0 }
data Team { lead: TestClient, reps: List<Rep>, patterns: List<ListedPattern> }

fn days_of(listed: ListedPattern) -> List<StepDay> { listed.pattern.steps.map(step => step.day) }

// Only a refusal that explains itself counts. Any other failure, such as a broken rule's, ends the
// test.
fn is_accepted(send: fn() fails calls.CallError) -> Bool {
  send() catch refusal {
    expect refusal.kind is :invalid
    return false
  }

  true
}

fn Team.act(edit self, who: Who, action: Action) {
  rep = Int(who)
  cards = @reps[rep].wall.cards.size
  match action {
    :start(pattern, count) => @reps[rep].start(@patterns[pattern - 1], count)
    :tick(card) => if cards > 0 { @reps[rep].tick(Int(card) % cards) }
    :tick_all => for card in 0..cards { @reps[rep].tick(card) }
    :untick(card) => if cards > 0 { @reps[rep].untick(Int(card) % cards) }
    :toggle_reply(card, is_during_step) => if cards > 0 {
      @reps[rep].toggle_reply(Int(card) % cards, is_during_step)
    }
    :unstart(card) => if cards > 0 { @reps[rep].unstart(Int(card) % cards) }
    :delete(card) => if cards > 0 { @reps[rep].delete(Int(card) % cards) }
    :nights(count) => @pass_nights(count)
    :day_off(ahead) => @reps[rep].take_off(ahead)
    :set_limit(half) => {
      @reps[rep].wall.limit = half * 2
      give_limit(@reps[rep].client, half * 2)
    }
    :edit_pattern(pattern, steps) => {
      edit listed = @patterns[pattern - 1]
      edited = calls_on(edited_patterns[steps - 1])
      _ = @lead.send(Server.patterns.update(listed.id, Edit.of(listed.pattern, edited)))
      listed.pattern = edited
    }
    :crash => {
      kill()
      scenarios.start([])
    }
  }
}

// Everyone signs in again, since a session lasts only 30 days.
fn Team.pass_nights(edit self, count: Int) {
  wait(24h * count)
  @lead = signed_in("admin")
  for edit rep in @reps {
    rep.client = signed_in(rep.name)
    for _ in 0..count { rep.wall.pass_night() }
  }
}

// This takes from the queue first, so a start that was undone or refused is tried again.
fn Rep.start(edit self, listed: ListedPattern, count: Int) {
  while @wall.cards.count(card => card.dates.is_empty()) < count {
    @ever_added += 1
    details = Details { name: "{@ever_added}" }
    ids = @client.send(Server.prospects.add([details]))
    @wall.cards.push(Card { contact: Contact { id: ids[0], details } })
  }

  ids = @wall.cards.filter(card => card.dates.is_empty())[..count].map(card => card.contact.id)
  dates = @wall.dates_for(days_of(listed))
  fits = @wall.overfilled_by(dates, count).is_empty()
  expect fits == is_accepted(() => @client.send(Server.outreach.start(ids, Seen.of(listed))))
  for edit card in @wall.cards {
    if fits and ids.has(card.contact.id) { card.dates = dates }
  }
}

fn Rep.tick(edit self, i: Int) {
  card = copy @wall.cards[i]
  is_due = @wall.is_due(card)
  expect is_due == is_accepted(() => @client.send(Server.outreach.tick(card.contact.id, card.done)))
  if is_due { @wall.cards[i].done += 1 }
}

fn Rep.untick(edit self, i: Int) {
  card = copy @wall.cards[i]
  if card.done == 0 { return }
  is_todays = card.dates[card.done - 1] == @wall.working_from(@wall.date)
  unticking = Server.outreach.untick(card.contact.id, card.done - 1)
  expect is_todays == is_accepted(() => @client.send(unticking))
  if is_todays { @wall.cards[i].done -= 1 }
}

fn Rep.toggle_reply(edit self, i: Int, is_during_step: Bool) {
  card = copy @wall.cards[i]
  if card.replied_on is some(date) {
    seen = Seen.of(ShownReply { outcome: :meeting, date, note: "" })
    fits = @wall.overfilled_by(card.dates[card.done..], 1).is_empty()
    taking_back = Server.outreach.take_back_reply(card.contact.id, seen)
    expect fits == is_accepted(() => @client.send(taking_back))
    if fits { @wall.cards[i].replied_on = none }
    return
  }

  is_fair = if is_during_step { @wall.is_due(card) } else { not card.dates.is_empty() }
  during = if is_during_step { StepIndex.of(card.done) } else { none }
  replying = Server.outreach.record_reply(card.contact.id, :meeting, "", during: during)
  expect is_fair == is_accepted(() => @client.send(replying))
  if is_fair { @wall.cards[i].replied_on = @wall.date }
  if is_fair and is_during_step { @wall.cards[i].done += 1 }
}

fn Rep.unstart(edit self, i: Int) {
  card = copy @wall.cards[i]
  is_fresh = not card.dates.is_empty() and card.done == 0 and card.replied_on is none
  expect is_fresh == is_accepted(() => @client.send(Server.outreach.unstart(card.contact.id)))
  if is_fresh { @wall.cards[i] = Card { contact: card.contact } }
}

fn Rep.delete(edit self, i: Int) {
  @client.send(Server.prospects.delete(Seen.of(@wall.cards[i].contact)))
  @wall.cards.remove(i)
}

fn Rep.take_off(edit self, ahead: Int) {
  date = @wall.date.plus_days(ahead) else return
  if @wall.days_off.has(date) { return }
  @client.send(Server.days_off.add_time_off(NewBreak { first: date, last: none, reason: "" }))
  @wall.take_off(date)
}

// ## Comparing them

fn Rep.compare(self, patterns: [ListedPattern]) {
  shown = @client.send(Server.today.of(none)) else panic("each rep has a limit")
  expect shown.date == @wall.date
  expect shown.queue_size == @wall.cards.count(card => card.dates.is_empty())

  var date = @wall.working_from(@wall.date), tasks = List<(Text, Int, Bool)>()
  for card in @wall.cards {
    for step, planned in card.counted() {
      if planned == date { tasks.push((card.contact.id, step, step < card.done)) }
    }
  }

  expect shown.tasks.map(task => (task.contact.id, Int(task.step.index), task.step.is_done))
    == tasks

  for day in shown.days {
    expect (day.date, day.total) == (date, @wall.load(date))
    expect day.done == @wall.cards.sum(card => card.dates[..card.done].count(it => it == date))
    date = @wall.working_from(day_after(date))
  }

  // The chart goes far enough.
  expect @wall.cards.all(card => card.counted().all(planned => planned < date))

  expect shown.offers.map(offer => offer.listed) == patterns
  for offer in shown.offers {
    dates = @wall.dates_for(days_of(offer.listed))
    expect offer.count == 0 or @wall.overfilled_by(dates, offer.count).is_empty()
    expect @wall.overfilled_by(dates, offer.count + 1).has(offer.limiting_day)
  }
}

fn play_weeks(actions: [(Who, Action)]) {
  play(() => {
    var team = Team {
      lead: signed_in("admin"),
      reps: Who.all.map(who => Rep {
        name: who.name,
        client: new_rep(who.name, 4),
        wall: Wall { date: march(1), limit: 4 },
      }),
      patterns: first_patterns.map(days => add_pattern(days).value),
    }

    for (who, action) in actions {
      team.act(who, action)
      for rep in team.reps { rep.compare(team.patterns) }
    }
  })
}

test "the plan agrees with a wall calendar" (actions: [(Who, Action); 100]) with scenarios {
  set_time_limit(10m)
  play_weeks(actions)
}
