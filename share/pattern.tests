fn is_valid(days: [StepDay]) -> Bool { Steps.of(days.map(day => Step { day })) is not none }

test "a pattern begins on day 1, and its steps are in order" {
  expect is_valid([1]) and is_valid([1, 3, 10]) and is_valid([1, 1, 60])
  expect not is_valid([]) and not is_valid([2, 3]) and not is_valid([1, 10, 3])
}
