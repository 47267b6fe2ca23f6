import ./test_helpers/samples { march }

fn working_days_after(calendar: Calendar, date: Date, count: Int) -> Date {
  calendar.date(calendar.workday(date) + count)
}

test "weekends and days off are skipped" {
  expect working_days_after(Calendar([]), march(5), 1) == march(8)
  expect working_days_after(Calendar([]), march(1), 9) == march(12)
  expect working_days_after(Calendar([march(9), march(6), march(8), march(9)]), march(5), 1)
    == march(10)
}

test "a day off counts as the next working day" {
  expect working_days_after(Calendar([march(8)]), march(each(6, 7, 8, 9)), 0) == march(9)
}

type Offset = Int where 0 <= it < 40

test "the numbers agree with counting the days one at a time" (offsets_off: List<Offset>) {
  first = Date.parse(each("1969-12-10", "2028-02-11", "9998-12-20")) else panic("not a date")
  dates = first.through(first.plus_days(60) else panic("not a date"))
  days_off = offsets_off.map(offset => dates[offset])
  calendar = Calendar(days_off)

  var expected = calendar.workday(first)
  for date in dates {
    expect calendar.workday(date) == expected
    if date.weekday() > 5 or days_off.has(date) { continue }
    expect calendar.date(expected) == date
    expected += 1
  }
}
