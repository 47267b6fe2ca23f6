// This plays generated weeks against the real server, and against a wall calendar that's kept by
// hand. That has real dates and moves them one day at a time, so it shares no code with the plan.
import calls { Edit, Seen }
import time { Date }
import server/scenarios { TestClient, kill, wait }
import ../share/booking { Booking }
import ../share/dates { long }
import ../share/details { Details }
import ../share/pattern { StepDay, StepIndex }
import ./account { signed_in }
import ./callbacks
import ./days_off { NewBreak }
import ./main { play }
import ./outreach { ShownReply }
import ./patterns { ListedPattern }
import ./prospects { Contact }
import ./team
import ./test_helpers/requests {
  add_pattern, give_limit, new_rep, profile_of, put_back_in_queue, seen_callback, seen_try,
  send_reply, take_back, tick_step, try_again, untick_step,
}
import ./test_helpers/samples { calls_on, march, pattern_edit }
import ./today
import ./time_zone

// A card that has no dates is on no pattern. `slips` says how many working days late each step is.
data Card {
  contact: Contact,
  dates: List<Date> = [],
  slips: List<Int> = [],
  done: Int = 0,
  replied_on: Date? = none,
  promises: List<Promise> = [],
  started_on: Date? = none,
  ticked_on: List<Date> = [],
  lines: List<(Date?, Date?)> = [],  // When each earlier try began and ended.
}

// A callback. `done_on` is the working day that its tick counts toward.
data Promise { date: Date, note: Text, done_on: Date? = none, answer: Text = "" }

fn Card.open_promise(self) -> Promise? { @promises.first_where(it => it.done_on is none) }

fn Card.is_waiting(self) -> Bool { @dates.is_empty() and @replied_on is none }
fn Card.was_ever_started(self) -> Bool { not @dates.is_empty() or not @lines.is_empty() }
fn Card.is_active(self) -> Bool { @done < @counted().size }
fn Card.is_overdue(self) -> Bool { @is_active() and @slips[@done] > 0 }

// The dates of the steps that take room.
fn Card.counted(self) -> [Date] {
  if @replied_on is none { @dates[..] } else { @dates[..@done] }
}

// Each rep has their own. `cards` is in the queue's order, and `filed` has the cards of earlier
// tries.
data Wall {
  date: Date,
  limit: Int,
  days_off: List<Date> = [],
  cards: List<Card> = [],
  filed: List<Card> = [],
}

// The oldest prospect comes first.
fn Wall.all_cards(self) -> List<Card> {
  (@filed + @cards).sorted_by(card => card.contact.details.name.to_int() else 0)
}

fn days_after(date: Date, count: Int) -> Date {
  date.plus_days(count) else panic("that's far from the year 9999")
}

fn day_after(date: Date) -> Date { days_after(date, 1) }

fn Wall.is_working(self, date: Date) -> Bool { date.weekday() <= 5 and not @days_off.has(date) }

fn Wall.working_from(self, date: Date) -> Date {
  if @is_working(date) { date } else { @working_from(day_after(date)) }
}

fn Wall.dates_for(self, days: [StepDay]) -> List<Date> {
  days.map(day => {
    var date = @working_from(@date)
    for _ in 1..day { date = @working_from(day_after(date)) }
    date
  })
}

fn Wall.day_of(self, promise: Promise) -> Date {
  promise.done_on else @working_from(if promise.date < @date { @date } else { promise.date })
}

fn Wall.is_late(self, promise: Promise) -> Bool {
  promise.done_on is none and @working_from(promise.date) < @date
}

fn Wall.promises_on(self, date: Date) -> List<Promise> {
  @all_cards().flat_map(card => card.promises.filter(it => @day_of(it) == date))
}

fn Wall.load(self, date: Date) -> Int {
  @all_cards().sum(card => card.counted().count(it => it == date)) + @promises_on(date).size
}

fn Wall.takes_callback(self, date: Date) -> Bool { @is_working(date) and @load(date) < @limit }

fn Wall.is_due(self, card: Card) -> Bool { card.counted().get(card.done) == @working_from(@date) }

fn Wall.overfilled_by(self, dates: [Date], count: Int) -> List<Date> {
  dates.filter(date => @load(date) + count * dates.count(it => it == date) > @limit)
}

fn Wall.room_for(self, dates: [Date]) -> Int {
  var count = 0
  while @overfilled_by(dates, count + 1).is_empty() { count += 1 }
  count
}

fn Wall.tick(edit self, card: Int) {
  @cards[card].done += 1
  @cards[card].ticked_on.push(@date)
}

// Moves a card's steps a working day later, from this one on.
fn Wall.delay(edit self, card: Int, first_step: Int) {
  for step in first_step..@cards[card].dates.size {
    later = @working_from(day_after(@cards[card].dates[step]))
    @cards[card].dates[step] = later
  }
}

// Moves them a working day earlier.
fn Wall.hasten(edit self, card: Int, first_step: Int) {
  for step in first_step..@cards[card].dates.size {
    earlier = @working_before(@cards[card].dates[step])
    @cards[card].dates[step] = earlier
  }
}

fn Wall.working_before(self, date: Date) -> Date {
  earlier = days_after(date, -1)
  if @is_working(earlier) { earlier } else { @working_before(earlier) }
}

fn Wall.pass_night(edit self) {
  @date = day_after(@date)
  for i, card in copy @cards {
    if card.dates.get(card.done) is some(due) and due < @date {
      @delay(i, card.done)
      @cards[i].slips[card.done] += 1
    }
  }
}

// A new time zone can make it yesterday again, and then a step isn't as late.
fn Wall.undo_night(edit self) {
  @date = days_after(@date, -1)
  for i, card in copy @cards {
    if @is_working(@date) and card.slips.get(card.done) is some(slip) and slip > 0 {
      @hasten(i, card.done)
      @cards[i].slips[card.done] -= 1
    }
  }
}

// A date is listed twice if it's both a holiday and time off. Ticks move, and promises don't.
fn Wall.take_off(edit self, date: Date) {
  was_working = @is_working(date)
  @days_off.push(date)
  for i, card in copy @filed {
    moved = card.dates.map(it => if it >= date { @working_from(day_after(it)) } else { it })
    if was_working { @filed[i].dates = moved }
  }

  for i, card in copy @cards {
    if was_working and card.dates.find_where(it => it >= date) is some(step) { @delay(i, step) }
    for n, promise in card.promises {
      if was_working and promise.done_on is some(done) and done >= date {
        later = @working_from(day_after(done))
        @cards[i].promises[n].done_on = later
      }
    }
  }
}

fn Wall.give_back(edit self, date: Date) {
  @days_off.remove(@days_off.find(date) else panic("it was taken off"))
  for i, card in copy @filed {
    moved = card.dates.map(it => if it > date { @working_before(it) } else { it })
    if @is_working(date) { @filed[i].dates = moved }
  }

  for i, card in copy @cards {
    if @is_working(date) and card.dates.find_where(it => it > date) is some(step) {
      @hasten(i, step)
    }

    for n, promise in card.promises {
      if @is_working(date) and promise.done_on is some(done) and done > date {
        earlier = @working_before(done)
        @cards[i].promises[n].done_on = earlier
      }
    }
  }
}

// ## Taking each action in both

const first_patterns: List<List<StepDay>> = [[1, 3, 10], [1, 2, 2], [1, 3]]
const edited_patterns: List<List<StepDay>> = [[1], [1, 1, 4], [1, 2, 3, 6]]

type Few = Int where 1 <= it <= 3
type Ahead = Int where 0 <= it <= 4
type Who = ann | bo

// These are 25 hours apart, so a change can move the date by two days. None has summer time.
table Zone | title: Str           | hours: Int {
  utc      | "UTC"                | 0
  earliest | "Pacific/Kiritimati" | 14
  latest   | "Pacific/Pago_Pago"  | -11
}

// A u8 picks one of the rep's cards, or one of the team's breaks.
type Action =
  | start(pattern: Few, count: Few)
  | tick(u8)
  | tick_all
  | untick(u8)
  | toggle_reply(u8, is_during_step: Bool)
  | promise(u8, ahead: Ahead)
  | cancel_callback(u8)
  | toggle_callback(u8)
  | answer(u8, next_ahead: Ahead?)
  | unstart(u8)
  | try_again(u8)
  | try_all_again
  | delete(u8)
  | nights(Few)
  | hours(Few)
  | add_break(is_holiday: Bool, ahead: Ahead, length: Few)
  | cancel_break(u8)
  | set_zone(Zone)
  | set_limit(Few)
  | edit_pattern(pattern: Few, steps: Few)
  | crash

data Rep { name: Text, client: TestClient, wall: Wall, ever_added: Int = 0, notes_written: Int = 0 }
data DaysOff { id: Text, owner: Who?, dates: List<Date> }

data Team {
  lead: TestClient,
  reps: List<Rep>,
  patterns: List<ListedPattern>,
  breaks: List<DaysOff> = [],
  zone: Zone = :utc,
}

fn days_of(listed: ListedPattern) -> List<StepDay> { listed.pattern.steps.map(step => step.day) }

// Only a refusal that explains itself counts. Any other failure, such as a broken rule's, ends the
// test.
fn is_accepted(send: fn() fails calls.CallError) -> Bool {
  send() catch refusal {
    expect refusal.kind is :invalid
    return false
  }

  true
}

fn pick(cards: [Int], n: u8) -> Int? {
  if cards.is_empty() { none } else { cards[Int(n) % cards.size] }
}

fn Team.act(edit self, who: Who, action: Action) {
  rep = Int(who)
  cards = @reps[rep].wall.cards.size
  promised =
    List.filled_by(cards, i => i).filter(i => not @reps[rep].wall.cards[i].promises.is_empty())
  match action {
    :start(pattern, count) => @reps[rep].start(@patterns[pattern - 1], count)
    :tick(card) => if cards > 0 { @reps[rep].tick(Int(card) % cards) }
    :tick_all => for card in 0..cards { @reps[rep].tick(card) }
    :untick(card) => if cards > 0 { @reps[rep].untick(Int(card) % cards) }
    :toggle_reply(card, is_during_step) => if cards > 0 {
      @reps[rep].toggle_reply(Int(card) % cards, is_during_step)
    }
    :promise(card, ahead) => if cards > 0 { @reps[rep].promise(Int(card) % cards, ahead) }
    :cancel_callback(n) => if pick(promised, n) is some(card) { @reps[rep].cancel_callback(card) }
    :toggle_callback(n) => if pick(promised, n) is some(card) { @reps[rep].toggle_callback(card) }
    :answer(n, ahead) => if pick(promised, n) is some(card) { @reps[rep].answer(card, ahead) }
    :unstart(card) => if cards > 0 { @reps[rep].unstart(Int(card) % cards) }
    :try_again(card) => if cards > 0 { @reps[rep].try_again(Int(card) % cards) }
    :try_all_again => for card in reverse 0..cards { @reps[rep].try_again(card) }
    :delete(card) => if cards > 0 { @reps[rep].delete(Int(card) % cards) }
    :nights(count) => @pass(24h * count)
    :hours(count) => @pass(1h * count)
    :add_break(is_holiday, ahead, length) =>
      @add_break(if is_holiday { none } else { who }, ahead, length)
    // This counts from the newest, which is the likeliest to be still ahead.
    :cancel_break(age) => if @breaks.size > 0 {
      @cancel_break(@breaks.size - 1 - Int(age) % @breaks.size)
    }
    :set_zone(zone) => {
      @lead.send(Server.time_zone.set(Seen.of(Text(@zone.title)), zone.title))
      @zone = zone
      @turn_to_today()
    }
    :set_limit(half) => {
      @reps[rep].wall.limit = half * 2
      give_limit(@reps[rep].client, half * 2)
    }
    :edit_pattern(pattern, steps) => {
      edit listed = @patterns[pattern - 1]
      edited = calls_on(edited_patterns[steps - 1])
      _ = @lead.send(Server.patterns.update(listed.id, pattern_edit(listed.pattern, edited)))
      listed.pattern = edited
    }
    :crash => {
      kill()
      scenarios.start([])
    }
  }
}

// Everyone signs in again, since a session lasts only 30 days.
fn Team.pass(edit self, duration: Duration) {
  wait(duration)
  @lead = signed_in("admin")
  for edit rep in @reps { rep.client = signed_in(rep.name) }
  @turn_to_today()
}

fn Team.today(self) -> Date { time.date(Clock.now() + 1h * @zone.hours) }

fn Team.turn_to_today(edit self) {
  date = @today()
  for edit rep in @reps {
    while rep.wall.date < date { rep.wall.pass_night() }
    while rep.wall.date > date { rep.wall.undo_night() }
  }
}

// An owner of none makes it a holiday.
fn Team.add_break(edit self, owner: Who?, ahead: Int, length: Int) {
  first = days_after(@today(), ahead)
  last = days_after(first, length - 1)
  wanted = NewBreak { first, last, reason: "" }
  is_fair = ahead > 0
    and not @breaks.any(
      other => other.owner == owner and other.dates.any(date => first <= date <= last)
    )
  adding = if owner is none {
    Server.days_off.add_holiday(wanted)
  } else {
    Server.days_off.add_time_off(wanted)
  }

  expect is_fair == is_accepted(() => @client_of(owner).send(adding))
  if not is_fair { return }

  upcoming = @client_of(owner).send(Server.days_off.upcoming())
  listed = if owner is none { upcoming.holidays } else { upcoming.time_off }
  added = listed.first_where(it => it.first == first) else panic("it isn't listed")
  @breaks.push(DaysOff { id: added.id, owner, dates: first.through(last) })
  for who in Who.all.filter(it => owner is none or owner == it) {
    for date in first.through(last) { @reps[Int(who)].wall.take_off(date) }
  }
}

// Only the days after today are given back.
fn Team.cancel_break(edit self, i: Int) {
  DaysOff { id, owner, dates } = @breaks.remove(i)
  canceling = if owner is none {
    Server.days_off.cancel_holiday(id)
  } else {
    Server.days_off.cancel_time_off(id)
  }

  @client_of(owner).send(canceling)
  (so_far, coming) = (dates.filter(date => date <= @today()), dates.filter(date => date > @today()))
  if not so_far.is_empty() { @breaks.insert(0, DaysOff { id, owner, dates: so_far }) }
  for who in Who.all.filter(it => owner is none or owner == it) {
    for date in coming { @reps[Int(who)].wall.give_back(date) }
  }
}

fn Team.client_of(self, owner: Who?) -> TestClient {
  if owner is some(who) { @reps[Int(who)].client } else { @lead }
}

// This takes from the queue first, so a start that was undone or refused is tried again.
fn Rep.start(edit self, listed: ListedPattern, count: Int) {
  while @wall.cards.count(card => card.is_waiting()) < count {
    @ever_added += 1
    details = Details { name: "{@ever_added}" }
    ids = @client.send(Server.prospects.add([details])).ids
    @wall.cards.push(Card { contact: Contact { id: ids[0], details } })
  }

  ids = @wall.cards.filter(card => card.is_waiting())[..count].map(card => card.contact.id)
  dates = @wall.dates_for(days_of(listed))
  fits = @wall.overfilled_by(dates, count).is_empty()
  expect fits == is_accepted(() => @client.send(Server.outreach.start(ids, Seen.of(listed))))
  for edit card in @wall.cards {
    if fits and ids.has(card.contact.id) {
      card.dates = dates
      card.started_on = @wall.date
      card.slips = List.filled(dates.size, 0)
    }
  }
}

fn Rep.tick(edit self, i: Int) {
  card = copy @wall.cards[i]
  is_due = @wall.is_due(card)
  expect is_due == is_accepted(() => tick_step(@client, card.contact.id, card.done))
  if is_due { @wall.tick(i) }
}

fn Rep.untick(edit self, i: Int) {
  card = copy @wall.cards[i]
  if card.done == 0 { return }
  is_todays = card.dates[card.done - 1] == @wall.working_from(@wall.date)
  expect is_todays == is_accepted(() => untick_step(@client, card.contact.id, card.done - 1))
  if not is_todays { return }
  @wall.cards[i].done -= 1
  _ = @wall.cards[i].ticked_on.pop()
}

fn Rep.toggle_reply(edit self, i: Int, is_during_step: Bool) {
  card = copy @wall.cards[i]
  if card.replied_on is some(date) {
    reply = ShownReply { outcome: :meeting, date, note: "" }
    fits = card.promises.is_empty() and @wall.overfilled_by(card.dates[card.done..], 1).is_empty()
    expect fits == is_accepted(() => take_back(@client, card.contact.id, reply))
    if fits { @wall.cards[i].replied_on = none }
    return
  }

  is_fair = if is_during_step { @wall.is_due(card) } else { card.was_ever_started() }
  during = if is_during_step { StepIndex.of(card.done) } else { none }
  expect is_fair
    == is_accepted(() => send_reply(@client, card.contact.id, :meeting, during: during))
  if is_fair { @wall.cards[i].replied_on = @wall.date }
  if is_fair and is_during_step { @wall.tick(i) }
}

// Each note is different, so one that's kept with the wrong callback is noticed.
fn Rep.new_note(edit self) -> Text {
  @notes_written += 1
  "note {@notes_written}"
}

// Books a callback, with a reply if there's none yet, or else changes the one that's open.
fn Rep.promise(edit self, i: Int, ahead: Int) {
  (card, note) = (copy @wall.cards[i], @new_note())
  (id, wanted) = (card.contact.id, Booking { date: days_after(@wall.date, ahead), note })
  if not card.was_ever_started() {
    expect not is_accepted(() => @client.send(Server.callbacks.book(id, wanted)))
    return
  }

  var wall = copy @wall, needs_no_room = false
  call = if card.open_promise() is some(open) {
    needs_no_room = wanted.date == open.date or wanted.date == wall.day_of(open)
    _ = wall.cards[i].promises.pop()
    Server.callbacks.change(id, seen_callback(@client, id), wanted)
  } else if card.replied_on is none {
    wall.cards[i].replied_on = wall.date
    Server.outreach.record_reply(id, seen_try(@client, id), :meeting, "", callback: wanted)
  } else {
    Server.callbacks.book(id, wanted)
  }

  fits = needs_no_room or wall.takes_callback(wanted.date)
  @client.send(call) catch refusal {
    next =
      wanted.date.through(days_after(wall.date, 366)).first_where(it => wall.takes_callback(it))
    expect not fits and next is some(date) and refusal.message.ends_with("room is {long(date)}.")
    return
  }

  expect fits
  wall.cards[i].promises.push(Promise { date: wanted.date, note })
  @wall = wall
}

fn Rep.cancel_callback(edit self, i: Int) {
  (id, is_open) = (copy @wall.cards[i].contact.id, @wall.cards[i].open_promise() is not none)
  canceling = Server.callbacks.cancel(id, seen_callback(@client, id))
  expect is_open == is_accepted(() => @client.send(canceling))
  if is_open { _ = @wall.cards[i].promises.pop() }
}

fn Rep.toggle_callback(edit self, i: Int) {
  (card, today) = (copy @wall.cards[i], @wall.working_from(@wall.date))
  (id, last) = (card.contact.id, card.promises.size - 1)
  (was, seen) = (card.promises[last], seen_callback(@client, id))
  is_tick = was.done_on is none
  toggled = Promise { ..was, done_on: if is_tick { today } else { none }, answer: "" }
  day = @wall.day_of(toggled)
  is_fair = @wall.day_of(was) == today and (day == today or @wall.takes_callback(day))
  call = if is_tick { Server.callbacks.tick(id, seen) } else { Server.callbacks.untick(id, seen) }
  expect is_fair == is_accepted(() => @client.send(call))
  if is_fair { @wall.cards[i].promises[last] = toggled }
}

fn Rep.answer(edit self, i: Int, next_ahead: Ahead?) {
  (card, answer, note) = (copy @wall.cards[i], @new_note(), @new_note())
  (id, last, today) = (card.contact.id, card.promises.size - 1, @wall.working_from(@wall.date))
  (was, next) =
    (card.promises[last], next_ahead.map(it => Booking { date: days_after(@wall.date, it), note }))
  is_fair = (was.done_on is not none or @wall.day_of(was) == today)
    and (next.map(it => @wall.takes_callback(it.date)) else true)
  answering =
    Server.callbacks.answer(id, seen_callback(@client, id), :not_now, answer, callback: next)
  expect is_fair == is_accepted(() => @client.send(answering))
  if not is_fair { return }

  @wall.cards[i].promises[last] = Promise { ..was, done_on: was.done_on else today, answer }
  if next is some(wanted) {
    @wall.cards[i].promises.push(Promise { date: wanted.date, note })
  }
}

fn Rep.unstart(edit self, i: Int) {
  card = copy @wall.cards[i]
  is_fresh = not card.dates.is_empty() and card.done == 0 and card.replied_on is none
  expect is_fresh == is_accepted(() => put_back_in_queue(@client, card.contact.id))
  if is_fresh {
    @wall.cards[i] = Card { contact: card.contact, lines: card.lines }
  }
}

fn Rep.try_again(edit self, i: Int) {
  card = copy @wall.cards[i]
  has_no_reply = not card.dates.is_empty() and not card.is_active() and card.replied_on is none
  expect has_no_reply == is_accepted(() => try_again(@client, card.contact.id))
  if not has_no_reply { return }

  var lines = copy card.lines
  lines.push((card.started_on, card.ticked_on.last()))
  @wall.filed.push(@wall.cards.remove(i))
  @wall.cards.push(Card { contact: card.contact, lines })
}

fn Rep.delete(edit self, i: Int) {
  shown = profile_of(@client, @wall.cards[i].contact.id)
  @client.send(Server.prospects.delete(Seen.of(shown.dossier)))
  @wall.cards.remove(i)
  @wall.filed.retain(card => card.contact != shown.dossier.contact)
}

// ## Comparing them

fn Rep.compare(self, patterns: [ListedPattern]) {
  shown = @client.send(Server.today.of(none)) else panic("each rep has a limit")
  expect shown.date == @wall.date
  queue = @wall.cards.filter(card => card.is_waiting()).map(card => card.contact)
  expect shown.queue_size == queue.size and shown.next_up == queue[..shown.next_up.size]

  var date = @wall.working_from(@wall.date), tasks = List<(Text, Int, Bool)>()
  for card in @wall.all_cards() {
    for step, planned in card.counted() {
      if planned == date { tasks.push((card.contact.id, step, step < card.done)) }
    }
  }

  expect shown.tasks.map(task => (task.contact.id, Int(task.step.index), task.step.is_done))
    == tasks

  expect shown.callbacks.map(task => task.callback.note)
    == @wall.promises_on(date).sorted_by(it => it.date).map(it => it.note)

  for day in shown.days {
    promises = @wall.promises_on(date)
    expect (day.date, day.total) == (date, @wall.load(date))
    expect day.done
      == @wall.all_cards().sum(card => card.dates[..card.done].count(it => it == date))
        + promises.count(it => it.done_on is not none)
    expect day.late
      == promises.count(it => @wall.is_late(it))
        + @wall.cards
          .filter(card => card.is_overdue())
          .sum(card => card.dates[card.done..].count(it => it == date))
    date = @wall.working_from(day_after(date))
  }

  // The chart goes far enough.
  expect @wall.all_cards().all(card => card.counted().all(planned => planned < date))

  expect shown.offers.map(offer => offer.listed) == patterns
  for offer in shown.offers {
    dates = @wall.dates_for(days_of(offer.listed))
    expect offer.count == @wall.room_for(dates)

    // Today is only named if no later day is as tight.
    tightest = @wall.overfilled_by(dates, offer.count + 1)
    expect offer.limiting_day == (tightest.first_where(it => it != dates[0]) else tightest[0])
    expect Set.of(offer.as_tight + [offer.limiting_day]) == Set.of(tightest)
  }

  for card in @wall.cards.filter(it => not it.lines.is_empty()) {
    listed = profile_of(@client, card.contact.id).earlier_tries
    expect listed.map(it => (some(it.started_on), some(it.ended_on))) == card.lines
  }

  for card in @wall.cards.filter(it => not it.promises.is_empty()) {
    listed = profile_of(@client, card.contact.id).progress?.callbacks else []
    expect listed.map(it => (it.promised, it.note, it.is_done, it.answer_note))
      == card.promises.map(it => (it.date, it.note, it.done_on is not none, it.answer))
    expect listed.first_where(it => not it.is_done)?.date
      == card.open_promise().map(it => @wall.day_of(it))
  }
}

fn Team.compare(self) {
  rows = @lead.send(Server.team.overview("")).reps
  for i, rep in @reps {
    rep.compare(@patterns)

    (row, wall) = (rows[i], rep.wall)
    expect row.in_progress
      == wall.cards.count(card => card.is_active() or card.open_promise() is not none)
    expect row.overdue
      == wall.cards.count(card => card.is_overdue() or card.promises.any(it => wall.is_late(it)))
    expect row.room == wall.room_for(wall.dates_for(days_of(@patterns[0])))
    for day in row.days {
      expect day.steps == if wall.is_working(day.date) { some(wall.load(day.date)) } else { none }
    }
  }
}

fn play_weeks(actions: [(Who, Action)]) {
  play(() => {
    var team = Team {
      lead: signed_in("admin"),
      reps: Who.all.map(who => Rep {
        name: who.name,
        client: new_rep(who.name, 4),
        wall: Wall { date: march(1), limit: 4 },
      }),
      patterns: first_patterns.map(days => add_pattern(days).value),
    }

    for (who, action) in actions {
      team.act(who, action)
      team.compare()
    }
  })
}

test "the plan agrees with a wall calendar" (actions: [(Who, Action); 100]) with scenarios {
  set_time_limit(10m)
  play_weeks(actions)
}

// In the weeks above, few prospects get to their last step. Here each action follows a round of
// one-step tries, so it meets work that an earlier try has left on the calendar.
test "the plan agrees with it when prospects are often tried again" (actions: [(Who, Action); 20])
    with scenarios {
  set_time_limit(10m)
  var script: List<(Who, Action)> = [(:ann, :edit_pattern(1, 1))]
  for (who, action) in actions {
    script.extend([(who, :start(1, 1)), (who, :tick_all), (who, :try_all_again), (who, action)])
  }

  play_weeks(script)
}
