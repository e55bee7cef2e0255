// How a facilitator reminds the crew to give their accounts.
import calls
import server/backend { After, Now, Staff, Tx }
import server/members { Members }
import ./access
import ./crew
import ./fairness { is_author }
import ./mail_settings
import ./reminder_mail { can_reach }
import ./state { Debrief, State }

export query last_sent(staff: Staff, db: State, id: Text) -> Moment? {
  _ = access.debrief_to(:read, db, staff, id)
  db.reminders.get(id)
}

// Only the receipt decides this, since a reminder that's held would show whose account isn't in.
export query is_mail_stuck(staff: Staff, db: State, now: Now, id: Text) -> Bool {
  claim if succeeds {
    result == (db.held_receipts.row(id) is some(since) and since + 10m <= now)
  }

  _ = access.debrief_to(:read, db, staff, id)
  db.held_receipts.get(id) is some(pressed_at) and now - pressed_at >= 10m
}

// Returns the names of the crew whom mail can't reach. Checking the mail settings needs a port, so
// Press's `save` is the transaction.
export mutation send(_: Staff, id: Text) -> After<Press, List<Text>> {
  mail_settings.check_can_send()
  After(Press { id })
}

pub data Press { id: Text }

pub Press is backend.Change {
  fn save(self, staff: Staff, edit db: State, edit tx: Tx) -> List<Text> {
    spec is_due = (old db).debriefs.row(@id) is some(found)
      and found.stage is :open
      and found.crew.any(member_id => not is_author(member_id, old db, @id))
      and ((old db).reminders.row(@id) is not some(previous) or previous + 24h <= (old tx).now)
    claim succeeds == is_due
    claim if succeeds { db.reminders.row(@id) == tx.now }
    claim if succeeds {
      (old db).debriefs.row(@id) is some(reminded)
        and identical(result, names_of(old db, out_of_reach(reminded, (old tx).members)))
    }

    claim if fails {
      identical(db, old db) and reminder_mail.queue_reminder never called
    }

    // Whoever presses gets one receipt, whatever has been handed in.
    claim reminder_mail.queue_receipt.calls.size == if succeeds { 1 } else { 0 }
    claim before reminder_mail.queue_receipt(_, debrief_id, member_id) {
      debrief_id == @id and member_id == staff.id
    }

    claim if succeeds { db.held_receipts.row(@id) == tx.now }

    // No account changes, and nobody is bothered who has done their part or wasn't there.
    claim identical(db, State {
      ..old db,
      reminders: db.reminders,
      held_receipts: db.held_receipts,
    })

    claim before reminder_mail.queue_reminder(_, debrief_id, member_id) {
      debrief_id == @id
        and (old db).debriefs.row(@id) is some(reminded)
        and reminded.crew.has(member_id)
        and not is_author(member_id, old db, @id)
    }

    debrief = access.debrief_to(:remind, db, staff, @id)
    if db.handed_in_count(@id, debrief) == debrief.crew.size {
      fail calls.invalid("Every account is in, so there's nobody to remind.")
    }

    if db.reminders.get(@id) is some(last) and tx.now - last < 24h {
      fail calls.invalid(
        "A reminder was sent less than 24 hours ago, so it's too soon for another."
      )
    }

    db.reminders.put(@id, tx.now)
    db.held_receipts.put(@id, tx.now)
    reminder_mail.queue_receipt(edit tx, @id, staff.id)

    skipped = out_of_reach(debrief, tx.members)
    for member_id in debrief.crew {
      if not db.has_handed_in(@id, member_id) and not skipped.has(member_id) {
        reminder_mail.queue_reminder(edit tx, @id, member_id)
      }
    }

    names_of(db, skipped)
  }
}

// This includes anyone who has handed in, since leaving them out would show that they had.
fn out_of_reach(debrief: Debrief, roll: Members) -> List<Text> {
  debrief.crew.filter(member_id => not can_reach(roll.get(member_id)))
}

fn names_of(db: State, ids: [Text]) -> List<Text> { crew.named(db, ids).map(member => member.name) }
