// How a facilitator reminds the crew to give their accounts.
import calls
import server/backend { After, Staff, Tx }
import ./access
import ./account_mail
import ./crew
import ./reminder_mail { can_reach }
import ./state { State }

export query last_sent(staff: Staff, db: State, id: Text) -> Moment? {
  _ = access.debrief_to(:read, db, staff, id)
  db.reminders.get(id)
}

// Returns the names of the crew whom mail can't reach. Checking the mail settings needs a port, so
// Press's `save` is the transaction.
export mutation send(_: Staff, id: Text) -> After<Press, List<Text>> {
  account_mail.check_can_send()
  After(Press { id })
}

pub data Press { id: Text }

pub Press is backend.Change {
  fn save(self, staff: Staff, edit db: State, edit tx: Tx) -> List<Text> {
    debrief = access.debrief_to(:remind, db, staff, @id)
    if db.handed_in_count(@id, debrief) == debrief.crew.size {
      fail calls.invalid("Every account is in, so there's nobody to remind.")
    }

    if db.reminders.get(@id) is some(last) and tx.now - last < 24h {
      fail calls.invalid(
        "A reminder was sent less than 24 hours ago, so it's too soon for another."
      )
    }

    db.reminders.put(@id, tx.now)

    // This includes anyone who has handed in, since leaving them out would show that they had.
    out_of_reach = debrief.crew.filter(member_id => not can_reach(tx.members.get(member_id)))
    for member_id in debrief.crew {
      if not db.has_handed_in(@id, member_id) and not out_of_reach.has(member_id) {
        reminder_mail.queue(edit tx, @id, member_id)
      }
    }

    crew.named(db, out_of_reach).map(member => member.name)
  }
}
