// What the server saves, and the rules that it follows. Rows are held in memory, and each change is
// synced to a log on disk before the reply is sent.
import server/members
import server/private_rows { Private }
import server/saved_state
import server/store
import ../share/details { Details }
import ../share/pattern { Pattern }
import ./roles { Role }
import ./workload { DailyLimit }

// A form shows the message that follows each `where`.
pub type UserName = Text
  where not it.is_blank() and it.char_count() <= 100, "Enter a name of up to 100 characters."

// All that's personal about a prospect. The row's owner is their rep.
pub data Prospect { details: Details }

pub data ProspectIndexes { rep: store.Index<Text> }

pub ProspectIndexes is store.Indexes<Text, Private<Prospect>> {
  fn add_keys(edit self, _id: Text, stored: Private<Prospect>) { @rep.add(stored.owner) }
}

pub type State {
  // By user id. Show these to others, and not email addresses.
  pub names: store.Table<Text, UserName> = store.Table(),
  pub patterns: store.Table<Text, Pattern> = store.Table(),   // by id
  pub limits: store.Table<Text, DailyLimit> = store.Table(),  // by rep
  pub prospects: store.Table<Text, Private<Prospect>, store.InMemory, ProspectIndexes> =
    store.Table(),
}

pub State is store.Tables

pub fn State.name_of(self, user_id: Str) -> Text { @names.get(user_id) else "" }

pub const database = saved_state.Database<State>.new()

// Users sign in with an email address that they've shown is theirs. Their session is in a cookie.
pub const store_options: saved_state.Options = saved_state.Options {
  members: members.Options {
    token_transport: :cookie,
    names: :confirmed_emails,
    // So that an admin who leaves can be removed by another. Any admin can then demote or disable
    // the rest, so say that in your README.
    top_role: Role.admin.rank(),
  },
}

pub State is saved_state.Stored {
  keeps_members = true
  keeps_jobs = true
  staff_role = Role.lead.rank()  // The lowest rank for an export that takes `Staff`.

  // This runs after every change, and nothing is saved if a rule is broken. A `keeps_rule` is also
  // proved for every mutation. state.tests breaks each rule on purpose.
  fn rules(before: State, after: State, edit tx: saved_state.Tx) {
    State { names, patterns, limits, prospects } = after
    is_lead = tx.role >= Role.lead.rank()

    only_own_name = names.all_changes(before.names, (member_id, _, _) => member_id == tx.user_id)
    tx.guard_rule("only a lead can set someone else's name", only_own_name or is_lead)

    same_patterns = patterns.all_changes(before.patterns, (_, _, _) => false)
    kept_patterns = tx.keeps_rule("only a lead changes the patterns", is_lead or same_patterns)
    proved require kept_patterns

    same_limits = limits.all_changes(before.limits, (_, _, _) => false)
    kept_limits = tx.keeps_rule("only a lead changes a daily limit", is_lead or same_limits)
    proved require kept_limits

    only_own_prospects = prospects.all_old_rows(before.prospects, row => row.owner == tx.user_id)
      and prospects.all_new_values(before.prospects, row => row.owner, id => id == tx.user_id)
    kept_prospects = tx.keeps_rule("reps change only their own prospects", only_own_prospects)
    proved require kept_prospects
  }
}
