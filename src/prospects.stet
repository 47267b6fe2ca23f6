// Adding, editing and deleting prospects. A new one waits in the rep's queue, and takes no room
// until they're started.
import calls { Edit, Seen }
import unicode
import server/backend { Tx, User }
import server/private_rows { Private }
import ../share/details { Batch, Details }
import ./access { Desk }
import ./outreach { ShownReply }
import ./state { Prospect, State }

pub data Contact { key id: Text, details: Details }

// Returns the ids of those that were added. It leaves out anyone whom the rep already has, so that
// pasting a list twice doesn't get them called twice.
export mutation add(user: User, edit db: State, edit tx: Tx, batch: Batch) -> List<Text> {
  desk = access.own_desk(db, user)
  var known = Set.of(desk.prospect_ids(db).map(id => identity(desk.prospect(db, id).details)))
  var added = List<Text>()
  for details in batch {
    if not known.add(identity(details)) { continue }
    id = tx.new_id()
    db.prospects.insert(id, Private(user.id, Prospect { details }))
    added.push(id)
  }

  added
}

// Two people may share a name, so all of these have to match.
fn identity(details: Details) -> List<Text> {
  [details.name, details.company, details.phone, details.email].map(part => unicode.name_key(part))
}

export mutation update(user: User, edit db: State, id: Text, change: Edit<Details>) -> Details {
  var prospect = access.own_prospect(db, user, id)
  prospect.details = change.over(prospect.details)
  db.prospects.put(id, Private(user.id, prospect))
  prospect.details
}

// What deleting a prospect would erase. It has no planned dates, since those move by themselves.
pub data Dossier {
  contact: Contact,
  pattern_name: Text? = none,
  steps_done: Int = 0,
  reply: ShownReply? = none,
}

pub fn dossier_of(db: State, desk: Desk, id: Str) -> Dossier {
  (prospect, run) = (desk.prospect(db, id), desk.run(db, id))
  Dossier {
    contact: Contact { id, details: prospect.details },
    pattern_name: run?.pattern_name,
    steps_done: run?.ticks.size else 0,
    reply: run?.reply.map(it => ShownReply {
      outcome: it.outcome,
      date: it.date,
      note: prospect.reply_note,
    }),
  }
}

export mutation delete(user: User, edit db: State, seen: Seen<Dossier>) {
  id = seen.value.contact.id
  _ = access.own_prospect(db, user, id)
  seen.check_unchanged(dossier_of(db, access.own_desk(db, user), id))
  db.prospects.remove(id)
  db.runs.remove((user.id, id))
}
