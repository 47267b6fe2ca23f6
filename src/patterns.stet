// The team's follow-up patterns.
import server/backend { User }
import ../share/pattern { Pattern }
import ./state { State }

pub data ListedPattern { key id: Text, pattern: Pattern }

// Gives the oldest first.
export query list(_user: User, db: State) -> List<ListedPattern> {
  db.patterns.all().map(row => ListedPattern { id: row.key(), pattern: row.value() })
}
