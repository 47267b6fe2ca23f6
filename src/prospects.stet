// Adding, editing and deleting prospects. A new one waits in the rep's queue, and takes no room
// until they're started.
import calls { Edit, Seen }
import server/backend { Tx, User }
import server/private_rows { Private }
import ../share/current_try { CurrentTry }
import ../share/details { Batch, Details, Identity, identity, repeat_message }
import ./access { Desk }
import ./calendar { Calendar, Workday }
import ./old_screens { current_try_of, still_holds }
import ./outreach { ShownReply }
import ./prospect_rules { makes_no_repeat, max_prospects, person_in }
import ./state { Prospect, State, TryKey }

pub data Contact { key id: Text, details: Details }

// The ids of those that were added, and the positions in the batch of those that weren't.
pub data Added { ids: List<Text>, skipped: List<Int> }

// Leaves out anyone whom the rep already has, so that pasting a list twice doesn't get them called
// twice.
export mutation add(user: User, edit db: State, edit tx: Tx, batch: Batch) -> Added {
  claim if succeeds { access.may_see_team(db, user) }
  claim is_fair_add(old db, db, user.id)

  desk = access.own_desk(db, user)
  var known = known_people(db, desk), ids = List<Text>(), skipped = List<Int>()
  for position, details in batch {
    invariant is_fair_add(old db, db, user.id) and has_everyone(known, db, user.id)

    if not known.add(identity(details)) {
      skipped.push(position)
      continue
    }

    // A refusal undoes those that were added, which is as many as there's room for.
    if desk.prospect_count(db) >= max_prospects { fail no_room(ids.size) }
    id = tx.new_id()
    db.prospects.insert(id, Private(user.id, Prospect { details }))
    prove person_in(db.prospects.row(id)) == (user.id, identity(details))

    ids.push(id)
  }

  Added { ids, skipped }
}

// Only new prospects were saved, all of them this rep's, with no repeat and within the limit.
pub spec fn is_fair_add(before: State, after: State, rep_id: Text) -> Bool {
  makes_no_repeat(before, after) and every id: Text {
    identical(after.prospects.row(id), before.prospects.row(id))
      or (before.prospects.row(id) is none
        and after.prospects.row(id) is some(row)
        and row.owner == rep_id
        and after.prospects.count_by(it => it.rep, row.owner) <= max_prospects)
  }
}

fn no_room(room: Int) -> calls.CallError {
  limit = "A rep can have up to {max_prospects.with_commas()} prospects."
  calls.invalid("{limit} You have room for {room} more, so nobody was added.")
}

fn known_people(db: State, desk: Desk) -> Set<Identity> {
  claim if succeeds { has_everyone(result, db, desk.rep_id()) }

  ids = desk.prospect_ids(db)
  prove every id: Text {
    if db.prospects.row(id)?.owner == desk.rep_id() { ids.has(id) }
  }

  var known = Set<Identity>()
  for done, id in ids {
    invariant every earlier in ids[..done] {
      person_in(db.prospects.row(earlier)) is some((_, person)) and known.has(person)
    }

    known.add(identity(desk.prospect(db, id).details))
  }

  known
}

spec fn has_everyone(known: Set<Identity>, db: State, rep_id: Str) -> Bool {
  every id: Text {
    if person_in(db.prospects.row(id)) is some((owner, person)) and owner == rep_id {
      known.has(person)
    }
  }
}

export mutation update(user: User, edit db: State, id: Text, change: Edit<Details>) -> Details {
  claim makes_no_repeat(old db, db)

  var prospect = access.own_prospect(db, user, id)
  details = change.over(prospect.details)

  // A repeat that's already saved can still be edited.
  is_someone_else = identity(details) != identity(prospect.details)
  if is_someone_else and known_people(db, access.own_desk(db, user)).has(identity(details)) {
    fail calls.invalid(repeat_message(details))
  }

  prospect.details = details
  db.prospects.put(id, Private(user.id, prospect))
  prove person_in(db.prospects.row(id)) == (user.id, identity(prospect.details))
  prospect.details
}

// What deleting a prospect would erase. It has no planned dates, since those move by themselves.
pub data Dossier {
  contact: Contact,
  current_try: CurrentTry = CurrentTry {},
  steps_done: Int = 0,
  reply: ShownReply? = none,

  // Only the latest callback can change, so its revision stands for them all.
  callback_revision: Text? = none,
}

pub fn dossier_of(db: State, desk: Desk, id: Str) -> Dossier {
  (prospect, run) = (desk.prospect(db, id), desk.run(db, id))
  Dossier {
    contact: Contact { id, details: prospect.details },
    current_try: current_try_of(db, desk, id),
    steps_done: run?.ticks.size else 0,
    reply: if run is some(saved) { outreach.shown_reply(saved, prospect) } else { none },
    callback_revision: run?.callbacks.last()?.revision,
  }
}

export mutation delete(user: User, edit db: State, seen: Seen<Dossier>) {
  claim if succeeds {
    still_holds(seen.value.current_try, old db, user.id, seen.value.contact.id)
  }

  id = seen.value.contact.id
  _ = access.own_prospect(db, user, id)
  seen.check_unchanged(dossier_of(db, access.own_desk(db, user), id))
  db.prospects.remove(id)
  db.runs.remove((user.id, id))
  erase_tries(edit db, user.id, id)
}

fn erase_tries(edit db: State, rep_id: Str, id: Str) {
  spec was = old db
  claim every key: TryKey {
    identical(
      db.tries.row(key),
      if key.0 == rep_id and key.1 == id { none } else { was.tries.row(key) },
    )
  }

  claim adds_no_tried_work(was, db, rep_id)

  keys = db.tries.keys_in(:under((rep_id, id)))
  for done, erased in keys {
    invariant every key: TryKey {
      identical(db.tries.row(key), if keys[..done].has(key) { none } else { was.tries.row(key) })
    }

    invariant adds_no_tried_work(was, db, rep_id)

    db.tries.remove(erased)
  }
}

spec fn adds_no_tried_work(before: State, after: State, rep_id: Str) -> Bool {
  every calendar: Calendar {
    every day: Workday {
      every today: Workday {
        after.load_of_tries(rep_id, calendar, day, today)
          <= before.load_of_tries(rep_id, calendar, day, today)
      }
    }
  }
}
