// How a facilitator drafts, opens and discards a debrief.
import calls { Edit, Seen }
import time
import server/backend { Staff, Tx }
import ../share/callout { Callout, Stage, min_accounts }
import ./access
import ./state { Debrief, State }

export mutation create(_: Staff, edit db: State, edit tx: Tx, callout: Callout) -> Text {
  check_has_happened(callout, tx.now)
  id = tx.new_id()
  db.debriefs.insert(id, Debrief { callout })
  id
}

export mutation correct(
  staff: Staff,
  edit db: State,
  edit tx: Tx,
  id: Text,
  change: Edit<Callout>,
) -> Callout {
  debrief = access.debrief_to(:amend, db, staff, id)
  callout = change.over(debrief.callout)
  check_has_happened(callout, tx.now)
  db.debriefs.put(id, Debrief { ..debrief, callout })
  callout
}

// The server doesn't know the brigade's time zone, and none is more than 14 hours ahead of UTC.
fn check_has_happened(callout: Callout, now: Moment) {
  if callout.date > time.date(now + 14h) {
    fail calls.invalid("That date is still to come.", field: "date")
  }
}

// What opening a debrief fixes, as the facilitator saw it.
pub data Plan { labels: Set<Text>, crew: Set<Text> }

export mutation open(staff: Staff, edit db: State, id: Text, seen: Seen<Plan>) {
  debrief = access.debrief_to(:amend, db, staff, id)
  labels = Set.of(debrief.events.map(event => Text(event.label)))
  seen.check_unchanged(Plan { labels, crew: Set.of(debrief.crew) })
  if debrief.events.size < 2 { fail calls.invalid("List at least two events first.") }
  if debrief.crew.size < min_accounts {
    fail calls.invalid("Choose a crew of at least {min_accounts} first.")
  }

  db.debriefs.put(id, Debrief { ..debrief, stage: :open })
}

// Someone who means to discard a draft mustn't discard one that has been opened meanwhile.
export mutation discard(staff: Staff, edit db: State, id: Text, seen: Seen<Stage>) {
  debrief = access.debrief_to(:amend, db, staff, id)
  seen.check_unchanged(debrief.stage)
  delete_accounts(edit db, id, debrief.crew)
  db.reminders.remove(id)
  db.held_receipts.remove(id)
  db.debriefs.remove(id)
}

fn delete_accounts(edit db: State, id: Text, authors: [Text]) {
  claim identical(db, State { ..old db, accounts: db.accounts })
  claim every author_id in authors { db.accounts.row((id, author_id)) is none }
  claim every key: (Text, Text) {
    if key.0 != id or not authors.has(key.1) {
      identical(db.accounts.row(key), (old db).accounts.row(key))
    }
  }

  for author_id in authors { db.accounts.remove((id, author_id)) }
}
