// One prospect's way through a pattern. A run saves only what has happened. The day of each step
// that's left is worked out from that, so a late step shifts the rest with no job to run overnight.
import time { Date }
import ../share/outcome { Outcome }
import ../share/pattern { Step, are_in_order, max_steps }
import ./calendar { Calendar, Workday }
import ./callback { Callback, Callbacks }

// When something happened. On a day off, `workday` is the next working day, which it counts toward.
pub data Day { workday: Workday, date: Date }

pub data Reply { outcome: Outcome, date: Date }

pub type RunSteps = List<Step>
  where it.size <= max_steps and (it.is_empty() or it[0].day == 1) and are_in_order(it)

// `steps` is a copy of the pattern's, and `ticks` says when each of the first few was done.
pub data Run {
  pattern_name: Text,
  steps: RunSteps,
  start: Day,
  ticks: List<Day> = [],
  reply: Reply? = none,
  callbacks: Callbacks = [],
}
  where ticks.size <= steps.size
    and (reply is not none or (callbacks.is_empty() and not steps.is_empty()))

// A late reply comes from someone who's waiting to be tried again. They're on no pattern, so it's
// saved as a run with no steps, which holds just that reply and its callbacks.
pub fn Run.of_late_reply(reply: Reply, today: Day) -> Run {
  Run { pattern_name: "", steps: [], start: today, reply }
}

pub fn Run.is_late_reply(self) -> Bool { @steps.is_empty() }

// ## What the claims mean by a step's day
// These go a step at a time, as a rep would count on a calendar. The code takes a shorter way, and
// is proved to agree. Their sums can't overflow, so a claim about them leaves out no day.

// How many working days the pattern puts between a step and the one before it.
spec fn Run.gap_before(self, step: Int) -> Int {
  require 1 <= step < @steps.size

  @steps[step].day - @steps[step - 1].day
}

// A step is due that long after the one before it was done, or else after that one is due.
pub spec fn Run.due_on(self, step: Int) -> Int {
  require 0 <= step < @steps.size

  if step == 0 { return @start.workday }
  previous = if step <= @ticks.size { @ticks[step - 1].workday } else { @due_on(step - 1) }
  previous + @gap_before(step)
}

// A step falls on the day that it was done, or else on the first day that it still could be.
pub spec fn Run.falls_on(self, step: Int, today: Int) -> Int {
  require 0 <= step < @steps.size

  if step < @ticks.size { return @ticks[step].workday }
  if step == 0 { return max(today, @start.workday) }
  max(today, @falls_on(step - 1, today) + @gap_before(step))
}

// How many places the run takes in a day. After a reply, only the steps that were done take any.
pub spec fn Run.steps_on(self, day: Int, today: Int) -> Int {
  claim result >= 0

  done = @ticks.count(tick => tick.workday == day)
  if @reply is none { done + @steps_left_on(day, today) } else { done }
}

pub spec fn Run.steps_left_on(self, day: Int, today: Int) -> Int {
  range_list(@ticks.size, @steps.size).count(step => @falls_on(step, today) == day)
}

// Each callback takes one place too.
pub spec fn Run.places_on(self, calendar: Calendar, day: Int, today: Int) -> Int {
  @steps_on(day, today) + @callbacks.count(it => it.falls_on(calendar, today) == day)
}

pub spec fn Run.ended_before(self, today: Int) -> Bool {
  (@reply is not none or @ticks.size == @steps.size)
    and (every tick in @ticks { tick.workday < today })
    and every callback in @callbacks { callback.tick is some(tick) and tick.workday < today }
}

// ## Working out the days

// The position of the step to do next, or none if the run is over.
pub fn Run.next_step(self) -> Size? {
  if @reply is none and @ticks.size < @steps.size { @ticks.size } else { none }
}

// The day on which a step is due, or was. That's counted from the last one that was done before it.
pub fn Run.due(self, step: Size) -> Workday {
  require step < @steps.size
  claim result == @due_on(step)

  proof counts_from_the_next_step(self, step, 0)
  done = min(step, @ticks.size)
  if done == 0 { return @start.workday + @steps[step].day - 1 }
  @ticks[done - 1].workday + @steps[step].day - @steps[done - 1].day
}

// How many working days the next step is overdue.
pub fn Run.days_late(self, today: Workday) -> Int {
  claim if @reply is none and @ticks.size < @steps.size {
    result == max(0, today - @due_on(@ticks.size))
  } else {
    result == 0
  }

  if @next_step() is some(next) { max(0, today - @due(next)) } else { 0 }
}

// The day that a step counts toward. One that's overdue is expected today, and shifts the rest.
pub fn Run.planned(self, step: Size, today: Workday) -> Workday {
  require step < @steps.size
  claim if @reply is none or step < @ticks.size { result == @falls_on(step, today) }

  proof counts_from_the_next_step(self, step, today)
  if step < @ticks.size { @ticks[step].workday } else { @due(step) + @days_late(today) }
}

// The day of each step that has been done or is still to do.
pub fn Run.planned_days(self, today: Workday) -> List<Workday> {
  // A reply takes just the remaining steps out of the plan.
  claim result.size == if @reply is none { @steps.size } else { @ticks.size }
  claim every step in 0..result.size { result[step] == @falls_on(step, today) }
  claim every day: Workday { result.count(it => it == day) == @steps_on(day, today) }
  claim if @reply is none {
    every day: Workday {
      result[@ticks.size..].count(it => it == day) == @steps_left_on(day, today)
    }
  }

  count = if @reply is none { @steps.size } else { @ticks.size }
  days = List.filled_by(count, step => @planned(step, today))
  prove days == days[..@ticks.size] + days[@ticks.size..]
  prove days[..@ticks.size] == @ticks.map(tick => tick.workday)
  days
}

// The day of each place that the run takes, for a step or for a callback.
pub fn Run.booked_days(self, calendar: Calendar, today: Workday) -> List<Workday> {
  claim every day: Workday {
    result.count(it => it == day) == @places_on(calendar, day, today)
  }

  @planned_days(today) + @callbacks.map(it => it.planned(calendar, today))
}

pub fn Run.open_callback(self) -> Callback? {
  claim (result is none) == every callback in @callbacks { callback.tick is not none }

  latest = try @callbacks.last()
  if latest.is_open() { latest } else { none }
}

// The last answer that they gave, to a callback or else to the pattern.
pub fn Run.latest_outcome(self) -> Outcome? {
  @callbacks.filter_map(it => it.outcome).last() else @reply?.outcome
}

// The day that each ticked step and callback counts toward.
pub fn Run.done_days(self) -> List<Workday> {
  @ticks.map(tick => tick.workday) + @callbacks.filter_map(it => it.tick?.workday)
}

pub fn Run.has_work_left(self) -> Bool { @next_step() is not none or @open_callback() is not none }

// The last day on which the run can take a place, or none if it takes none.
pub fn Run.busy_until(self) -> Workday? {
  claim every today: Workday {
    @ended_before(today) or (result is some(last) and last >= today)
  }

  if @next_step() is not none { return Int.max_value() }
  last_step = @ticks.map(tick => tick.workday).max()
  last_callback =
    @callbacks.map(it => it.tick?.workday else Int.max_value()).max() else return last_step
  max(last_step else last_callback, last_callback)
}

pub fn Run.has_late_callback(self, calendar: Calendar, today: Workday) -> Bool {
  @open_callback() is some(open) and open.days_late(calendar, today) > 0
}

// ## Ticking steps

// No step was done before it was due, so none was nearer to the last than the pattern says.
pub spec fn Run.has_no_early_tick(self) -> Bool {
  every step, tick in @ticks { tick.workday >= @due_on(step) }
}

// The same, as code that can run.
pub fn Run.finds_no_early_tick(self) -> Bool {
  claim result == @has_no_early_tick()

  every step, tick in @ticks { tick.workday >= @due(step) }
}

pub fn Run.is_untouched(self) -> Bool { @ticks.is_empty() and @reply is none }

// Every step was done, and no reply came. This is the status "No reply".
pub fn Run.went_unanswered(self) -> Bool { @reply is none and @ticks.size == @steps.size }

pub type TickRefusal = already_done | replied | out_of_order | not_due

// The caller names the step, so that a second press on an old screen can't tick the one after it.
pub fn Run.tick(edit self, step: Size, today: Day) {
  spec was = old self
  claim succeeds
    == (was.reply is none
      and step == was.ticks.size
      and step < was.steps.size
      and was.due_on(step) <= today.workday)
  claim if fails { identical(self, was) } else { @ticks == was.ticks + [today] }
  claim identical(self, Run { ..was, ticks: @ticks })

  // A late step shifts the remaining ones by the same number of working days.
  claim if succeeds {
    every later in step + 1..@steps.size {
      @due_on(later) - was.due_on(later) == today.workday - was.due_on(step)
    }
  }

  // The plan had allowed for that, so a tick neither makes room nor adds to any day.
  claim every i in 0..@steps.size {
    @falls_on(i, today.workday) == was.falls_on(i, today.workday)
  }

  claim every day: Workday {
    @steps_on(day, today.workday) == was.steps_on(day, today.workday)
  }

  if step < @ticks.size { fail TickRefusal.already_done }
  if @reply is not none { fail TickRefusal.replied }
  if @next_step() != step { fail TickRefusal.out_of_order }
  if today.workday < @due(step) { fail TickRefusal.not_due }
  @ticks.push(today)
  proof tick_keeps_its_place(was, self, today.workday)
}

// Only the latest tick can be undone, and only on its own day, when that leaves the plan as it is.
pub fn Run.can_untick(self, step: Size, today: Workday) -> Bool {
  step + 1 == @ticks.size and @ticks[step].workday == today
}

pub fn Run.untick(edit self, step: Size, today: Workday) {
  require @can_untick(step, today)

  spec was = old self
  claim identical(self, Run { ..was, ticks: @ticks }) and @ticks == was.ticks[..step]

  // The step is still planned for today, so nothing moves.
  claim if was.has_no_early_tick() {
    every i in 0..@steps.size { @falls_on(i, today) == was.falls_on(i, today) }
  }

  claim if was.has_no_early_tick() {
    every day: Workday { @steps_on(day, today) <= was.steps_on(day, today) }
  }

  @ticks.truncate(step)
  proof if was.has_no_early_tick() { tick_keeps_its_place(self, was, today) }
}

// ## What's true of every run

// On the day of the start, the steps fall on the pattern's own days.
pub proof fn starts_on_the_pattern(run: Run, step: Size) {
  require run.ticks.is_empty() and step < run.steps.size
  claim run.falls_on(step, run.start.workday) == run.start.workday + run.steps[step].day - 1
}

// However late a rep is, no work is left in the past, where the plan wouldn't count it.
pub proof fn nothing_is_left_behind(run: Run, step: Size, today: Workday) {
  require run.reply is none and run.ticks.size <= step < run.steps.size
  claim run.falls_on(step, today) >= today
}

// Nor is a prospect pestered to catch up. A step is never nearer to the one before it than the
// pattern says, and the steps that are left keep exactly the pattern's gaps.
pub proof fn steps_keep_their_distance(run: Run, step: Size, today: Workday) {
  require max(1, run.ticks.size) <= step < run.steps.size

  spec gap = run.falls_on(step, today) - run.falls_on(step - 1, today)
  spec wanted = run.steps[step].day - run.steps[step - 1].day
  claim if step == run.ticks.size { gap >= wanted } else { gap == wanted }
}

// The shorter way: the steps that are left all keep their distance from the next one.
proof fn counts_from_the_next_step(run: Run, step: Int, today: Int) {
  require 0 <= step < run.steps.size

  spec next = run.ticks.size
  claim if step >= next {
    run.due_on(step) == run.due_on(next) + run.steps[step].day - run.steps[next].day
      and run.falls_on(step, today) == run.due_on(step) + max(0, today - run.due_on(next))
      and run.falls_on(step, today) >= today
  }

  if step > next { counts_from_the_next_step(run, step - 1, today) }
}

// A step that's ticked today was already counted there.
proof fn tick_keeps_its_place(run: Run, ticked: Run, today: Int) {
  spec next = run.ticks.size

  require identical(ticked.steps, run.steps)
    and ticked.start == run.start
    and ticked.reply == run.reply
  require ticked.ticks.size == next + 1 and ticked.ticks[..next] == run.ticks
  require run.due_on(next) <= today and ticked.ticks[next].workday == today

  claim every i in 0..run.steps.size { ticked.falls_on(i, today) == run.falls_on(i, today) }
  claim every day: Workday {
    ticked.steps_on(day, today) - run.steps_on(day, today)
      == if run.reply is not none and day == today { 1 } else { 0 }
  }

  prove every i in 0..run.steps.size { ticked.falls_on(i, today) == run.falls_on(i, today) }
  prove every day: Workday {
    run.steps_left_on(day, today) - ticked.steps_left_on(day, today)
      == if day == today { 1 } else { 0 }
  } by {
    later = range_list(next + 1, run.steps.size)
    count_same(later, i => run.falls_on(i, today) == day, i => ticked.falls_on(i, today) == day)
    prove range_list(next, run.steps.size) == [next] + later
  }
}
