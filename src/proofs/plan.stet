// These go for both tables of runs, whose keys differ. `is_reps` picks out one rep's.
part of plan

// Whether `found` has each of the rep's rows that may have work today or later, once, and no row
// that isn't theirs.
spec fn are_the_busy_rows<K: Equal>(
  found: [MapEntry<K, Run>],
  rows: [(K, Run)],
  is_reps: fn(K) -> Bool,
  today: Int,
) -> Bool {
  found.all_distinct(entry => entry.key)
    and (every (key, run) in rows {
      not is_reps(key) or run.ended_before(today) or any entry in found { entry.key == key }
    })
    and every entry in found {
      is_reps(entry.key)
        and any (key, run) in rows { key == entry.key and identical(run, entry.value) }
    }
}

// A step toward that, in the terms that the store uses for a walk by an index.
spec fn misses_no_busy_row<K: store.SavedKey, I: store.Indexes<K, Run>>(
  keys: [K],
  table: store.Table<K, Run, store.InMemory, I>,
  is_reps: fn(K) -> Bool,
  today: Int,
) -> Bool {
  every key: K {
    if is_reps(key) and table.row(key) is some(run) and not run.ended_before(today) {
      keys.has(key)
    }
  }
}

// From today on, adding up the runs that were found comes to the same as adding up all the rep's.
proof fn same_total<K: Equal>(
  found: [MapEntry<K, Run>],
  rows: [(K, Run)],
  is_reps: fn(K) -> Bool,
  today: Int,
) {
  require rows.all_distinct(row => row.0), are_the_busy_rows(found, rows, is_reps, today)
  claim every calendar: Calendar {
    every day: Workday {
      if day >= today {
        found.sum(entry => entry.value.places_on(calendar, day, today))
          == rows.sum(((key, run)) => if is_reps(key) {
            run.places_on(calendar, day, today)
          } else {
            0
          })
      }
    }
  }

  // Take off the last row, and its match. One with no match is another rep's or over, and adds 0.
  (key, _) = rows.last() else return
  rest = rows[..rows.size - 1]
  if found.find_where(entry => entry.key == key) is some(at) {
    same_total(found.without(at), rest, is_reps, today)
  } else {
    same_total(found, rest, is_reps, today)
  }
}
