import calls { Edit }

// A pattern with a call on each of these days.
pub fn calls_on(days: [StepDay]) -> Pattern {
  Pattern { name: "Calls", steps: days.map(day => Step { day }) }
}

pub fn pattern_edit(was: Pattern, now: Pattern) -> Edit<TypedPattern> {
  Edit.of(was.as_typed(), now.as_typed())
}

fn is_valid(days: [StepDay]) -> Bool { Steps.of(days.map(day => Step { day })) is not none }

test "a pattern begins on day 1, and its steps are in order" {
  expect is_valid([1]) and is_valid([1, 3, 10]) and is_valid([1, 1, 60])
  expect not is_valid([]) and not is_valid([2, 3]) and not is_valid([1, 10, 3])
}
