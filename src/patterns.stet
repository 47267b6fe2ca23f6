// The team's follow-up patterns. Editing or deleting one leaves the prospects who were started on
// it as they are.
import calls { Edit, Seen }
import server/backend { Staff, Tx, User }
import ../share/pattern { Pattern, TypedPattern }
import ./access
import ./state { State }

pub data ListedPattern { key id: Text, pattern: Pattern }

// Gives the oldest first.
export query list(user: User, db: State) -> List<ListedPattern> {
  claim succeeds == access.may_see_team(db, user)
  claim if succeeds {
    every listed in result { db.patterns.row(listed.id) == listed.pattern }
  }

  access.check_on_team(db, user)
  db.patterns.all().map(row => ListedPattern { id: row.key(), pattern: row.value() })
}

// allow(mass-assignment): A lead sets all of a pattern.
export mutation add(_lead: Staff, edit db: State, edit tx: Tx, pattern: TypedPattern) {
  db.patterns.insert(tx.new_id(), pattern.in_order())
}

// allow(mass-assignment): A lead sets all of a pattern.
export mutation update(
  _lead: Staff,
  edit db: State,
  id: Text,
  change: Edit<TypedPattern>,
) -> TypedPattern {
  edited = change.over(find(db, id).as_typed()).in_order()
  db.patterns.put(id, edited)
  edited.as_typed()
}

// allow(mass-assignment): The pattern is only compared.
export mutation delete(_lead: Staff, edit db: State, seen: Seen<ListedPattern>) {
  _ = as_seen(db, seen)
  db.patterns.remove(seen.value.id)
}

// Returns the saved pattern, as long as it's still what the person was shown.
pub fn as_seen(db: State, seen: Seen<ListedPattern>) -> Pattern {
  claim succeeds == (db.patterns.row(seen.value.id) == seen.value.pattern)
  claim if succeeds { result == seen.value.pattern }

  id = seen.value.id
  saved = find(db, id)
  seen.check_unchanged(
    ListedPattern { id, pattern: saved },
    message: "That pattern has just been edited. Look it over, and try again.",
  )
  saved
}

fn find(db: State, id: Str) -> Pattern {
  db.patterns.get(id) else fail calls.not_found("That pattern has been deleted.")
}
