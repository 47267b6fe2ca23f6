part of plan

// Adding up the runs that were found comes to the same as adding up all of the rep's rows.
proof fn same_total(
  rows: [((Text, Text), Run)],
  found: [MapEntry<Text, Run>],
  rep_id: Str,
  calendar: Calendar,
  day: Int,
  today: Int,
) {
  require day >= today, rows.all_distinct(row => row.0), found.all_distinct(entry => entry.key)
  require every (key, run) in rows {
    key.0 != rep_id or run.ended_before(today) or any entry in found { entry.key == key.1 }
  }

  require every entry in found {
    any (key, run) in rows {
      key.0 == rep_id and key.1 == entry.key and identical(run, entry.value)
    }
  }

  claim found.sum(entry => entry.value.places_on(calendar, day, today))
    == rows.sum(((key, run)) => if key.0 == rep_id {
      run.places_on(calendar, day, today)
    } else {
      0
    })

  // Take off the last row, and its match. One with no match is another rep's or over, and adds 0.
  (key, run) = rows.last() else return
  rest = rows[..rows.size - 1]
  if key.0 == rep_id and found.find_where(entry => entry.key == key.1) is some(at) {
    same_total(rest, found.without(at), rep_id, calendar, day, today)
  } else {
    same_total(rest, found, rep_id, calendar, day, today)
  }
}

// The same for earlier tries, which are found by their whole key.
proof fn same_total_of_tries(
  rows: [(TryKey, Run)],
  found: [MapEntry<TryKey, Run>],
  rep_id: Str,
  calendar: Calendar,
  day: Int,
  today: Int,
) {
  require day >= today, rows.all_distinct(row => row.0), found.all_distinct(entry => entry.key)
  require every (key, run) in rows {
    key.0 != rep_id or run.ended_before(today) or any entry in found { entry.key == key }
  }

  require every entry in found {
    any (key, run) in rows {
      key.0 == rep_id and key == entry.key and identical(run, entry.value)
    }
  }

  claim found.sum(entry => entry.value.places_on(calendar, day, today))
    == rows.sum(((key, run)) => if key.0 == rep_id {
      run.places_on(calendar, day, today)
    } else {
      0
    })

  // Take off the last row, and its match. One with no match is another rep's or over, and adds 0.
  (key, run) = rows.last() else return
  rest = rows[..rows.size - 1]
  if key.0 == rep_id and found.find_where(entry => entry.key == key) is some(at) {
    same_total_of_tries(rest, found.without(at), rep_id, calendar, day, today)
  } else {
    same_total_of_tries(rest, found, rep_id, calendar, day, today)
  }
}
