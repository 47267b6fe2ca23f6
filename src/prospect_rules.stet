// The part of `State.rules` that says how a rep's prospects may grow.
import unicode
import server/private_rows { Private }
import server/saved_state { Tx }
import ./state { Prospect, State }

pub const max_prospects = 20_000  // For each rep, whether queued, started or finished.

pub fn guard_prospects(before: State, after: State, edit tx: Tx) {
  is_unchanged = after.prospects.all_changes(before.prospects, (_, _, _) => false)
  if is_unchanged { return }

  // This looks only at a rep who has gained a prospect, so one who already has more keeps them.
  is_within_max = after.prospects.all_new_values(
    before.prospects,
    row => row.owner,
    rep_id => after.prospects.count_by(it => it.rep, rep_id) <= max_prospects,
  )

  kept_max = tx.keeps_rule("no add leaves a rep with over 20,000 prospects", is_within_max)
  proved require kept_max

  // This is proved and never run, since only a Desk may look inside a prospect.
  if not tx.skips_proof {
    proved require makes_no_repeat(before, after)
  }
}

// Any two of a rep's prospects who are the same person were both that person already. `returns`
// spares each mutation from proving that `name_key` can't panic.
pub spec fn makes_no_repeat(before: State, after: State) -> Bool {
  every id: Text {
    every other_id: Text {
      if id != other_id
          and person_in(before.prospects.row(id)) returns was
          and person_in(after.prospects.row(id)) returns some(person)
          and person_in(after.prospects.row(other_id)) returns some(other) {
        person != other or person == was
      }
    }
  }
}

// Every prospect is still the same person, which holds over several edits if it does over each.
pub spec fn has_same_people(before: State, after: State) -> Bool {
  every id: Text {
    if person_in(before.prospects.row(id)) returns was { person_in(after.prospects.row(id)) == was }
  }
}

// A prospect's rep, with their name, company, phone and email in whatever case. It's only for
// claims, and the claim in main.stet refuses any code that calls it.
pub fn person_in(row: Private<Prospect>?) -> (Text, (Text, Text, Text, Text))? {
  stored = try row
  details = (try stored.read(private_rows.read_as(stored.owner))).details
  (
    stored.owner,
    (
      unicode.name_key(details.name),
      unicode.name_key(details.company),
      unicode.name_key(details.phone),
      unicode.name_key(details.email),
    ),
  )
}
