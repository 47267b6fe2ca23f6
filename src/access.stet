// Who may see and do what. Queries and mutations get their rows from here, and don't test the user
// themselves. Those that are only for leads take `Staff`, and the server refuses anyone else.
import calls
import server/backend { User }
import ./roles { Role }
import ./state { State }

pub fn is_lead(user: User) -> Bool { user.role >= Role.lead.rank() }

// Anyone can make an account. It's a lead's giving them a daily limit that puts them on the team.
pub fn is_on_team(db: State, user: User) -> Bool { is_lead(user) or db.limits.has(user.id) }

pub fn check_on_team(db: State, user: User) {
  if not is_on_team(db, user) {
    fail calls.forbidden("You aren't on the team yet. Ask your team lead for a daily limit.")
  }
}
