// The team's time zone, which decides when today ends and a step becomes late.
import calls { Seen }
import tzdata
import server/backend { Staff, User }
import ./access
import ./state { State }

export query current(user: User, db: State) -> Text {
  claim succeeds == access.may_see_team(db, user)

  access.check_on_team(db, user)
  db.time_zone
}

export query choices(_lead: Staff) -> List<Text> { tzdata.names() }

export mutation set(_lead: Staff, edit db: State, seen: Seen<Text>, zone: Text) {
  seen.check_unchanged(db.time_zone)
  if tzdata.load(zone) is none { fail calls.invalid("That isn't a time zone.", field: "zone") }
  db.time_zone = zone
}
