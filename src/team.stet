// A lead's view of the team, and each rep's daily limit.
import calls { Edit }
import fields
import server/backend { Staff }
import ./state { database, State }
import ./workload { DailyLimit }

pub data Teammate { key id: Text, name: Text, email: Text, limit: DailyLimit? }

pub Teammate is fields.Fields

// Lists everyone who can sign in, with or without a limit.
export query list(_lead: Staff) -> List<Teammate> {
  db = database.state()
  database.members().list().items.filter(member => not member.disabled).map(member => Teammate {
    id: member.id,
    name: db.name_of(member.id),
    email: member.name,
    limit: db.limits.get(member.id),
  })
}

// A lower limit moves nothing that's planned, and none takes a rep off the team.
export mutation set_limit(
  _lead: Staff,
  edit db: State,
  id: Text,
  change: Edit<DailyLimit?>,
) -> DailyLimit? {
  if not db.names.has(id) {
    fail calls.not_found("That person no longer has an account.")
  }

  wanted = change.over(db.limits.get(id))
  if wanted is some(limit) { db.limits.put(id, limit) } else { db.limits.remove(id) }
  wanted
}
