import ../share/pattern { StepDay }
import ./test_helpers/samples { calls_on, march }

fn day(workday: Workday) -> Day { Day { workday, date: march(1) } }

// The run starts on working day 1, so its days read as the pattern's do.
fn run_of(days: [StepDay]) -> Run {
  Run { pattern_name: "Calls", steps: calls_on(days).steps, start: day(1) }
}

test "an overdue step is planned for today, and takes the rest with it" {
  var run = run_of([1, 3, 10])
  run.tick(0, day(1))
  expect run.planned_days(3) == [1, 3, 10] and run.days_late(3) == 0
  expect run.planned_days(5) == [1, 5, 12] and run.days_late(5) == 2
  expect run.planned_days(1_000) == [1, 1_000, 1_007]
}

test "delays add up" {
  var run = run_of([1, 3, 10])
  run.tick(0, day(2))
  expect run.planned_days(2) == [2, 4, 11]
  run.tick(1, day(7))
  expect run.planned_days(7) == [2, 7, 14]
  expect [run.due(0), run.due(1), run.due(2)] == [1, 4, 14]
}

test "steps are ticked once, in order, and not early" {
  var run = run_of([1, 1, 3])
  expect run.tick(each(1, 3), day(1)) fails TickRefusal.out_of_order
  run.tick(0, day(1))
  expect run.tick(0, day(1)) fails TickRefusal.already_done
  run.tick(1, day(1))
  expect run.tick(2, day(2)) fails TickRefusal.not_due
  run.tick(2, day(3))
  expect run.next_step() is none
}

test "a reply drops the remaining steps, and keeps those that were done" {
  var run = run_of([1, 3, 10])
  run.tick(0, day(1))
  run.reply = Reply { outcome: :meeting, date: march(1) }
  expect run.planned_days(5) == [1] and run.days_late(5) == 0
  expect run.tick(1, day(3)) fails TickRefusal.replied
}

test "only the latest tick can be undone, and only on its day" {
  var run = run_of([1, 1, 3])
  for step in 0..2 { run.tick(step, day(1)) }
  expect run.can_untick(1, 1)
  expect not run.can_untick(each(0, 2), 1) and not run.can_untick(1, 2)
}
