fn room(limit: DailyLimit, booked: List<Workday>, days: [Workday]) -> (Int, Workday) {
  found = Workload { limit, booked }.room(days, 1)
  (found.count, found.limiting_day)
}

test "the fullest day that a step lands on sets the limit" {
  expect room(4, [1, 3, 3, 10, 10, 10], [1, 3, 10]) == (1, 10)
  expect room(4, [1, 1, 3], [1, 3, 10]) == (2, 1)
}

test "a full day between the steps doesn't matter" {
  expect room(2, [2, 2, 2, 10], [1, 3, 10]) == (1, 10)
}

test "of days that are equally tight, the first after today is named" {
  expect room(4, [], [1, 3, 10]) == (4, 3)
  expect room(4, [1, 10], [1, 3, 10]) == (3, 10)
  expect room(4, [], [1]) == (4, 1)
}

test "two steps on one day take two places" {
  expect room(5, [3, 3], [1, 1, 3]) == (2, 1)
  expect room(1, [], [1, 3, 3]) == (0, 3)
}

test "there's no room on a day that's over the limit, or with a limit of 0" {
  expect room(1, [10, 10, 10], [1, 3, 10]) == (0, 10)
  expect room(0, [], [1]) == (0, 1)
}
