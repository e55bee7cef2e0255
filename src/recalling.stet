// A member's own account of a callout. No answer or refusal here depends on anyone else's account,
// or on the radio log.
import calls { Seen }
import server/backend { User }
import server/private_rows { Private }
import ../share/events { Event }
import ../share/recollection { Recollection }
import ./access
import ./fairness { account_by, is_author }
import ./lot
import ./state { Account, State }

// The events have no times, and are in an order of this member's own.
pub data OwnAccount { events: List<Event>, recollection: Recollection, is_handed_in: Bool }

const changed_elsewhere = "You've changed your account on another screen. Check it and try again."

export query mine(user: User, db: State, id: Text) -> OwnAccount {
  claim if succeeds { result.recollection == account_by(user.id, db, id) }
  claim if succeeds {
    every event in result.events { event.logged_at is none }
  }

  debrief = access.attended_debrief(db, user, id)
  untimed = debrief.events.map(event => Event { id: event.id, label: event.label })
  OwnAccount {
    events: lot.shuffled(untimed, "{id} {user.id}"),
    recollection: access.own_recollection(db, user, id),
    is_handed_in: db.has_handed_in(id, user.id),
  }
}

// Saves work in progress, which may still contradict itself. `unconfirmed` has what the same screen
// has sent since `seen`, any of which may have been saved or lost.
export mutation arrange(
  user: User,
  edit db: State,
  id: Text,
  seen: Seen<Recollection>,
  arranged: Recollection,
  unconfirmed: List<Recollection> = [],
) {
  claim if succeeds {
    account_by(user.id, db, id) == arranged and not is_author(user.id, db, id)
  }

  // A screen replaces only what it has shown.
  spec replaced = account_by(user.id, old db, id)
  claim if succeeds { seen.value == replaced or unconfirmed.has(replaced) }

  // None of the crew is kept from giving an account.
  claim if (old db).debriefs.row(id) is some(found)
      and found.stage is :open
      and found.crew.has(user.id)
      and not is_author(user.id, old db, id)
      and (seen.value == replaced or unconfirmed.has(replaced))
      and arranged.fits(found.events) {
    succeeds
  }

  debrief = access.debrief_to_recall(db, user, id)
  if db.has_handed_in(id, user.id) {
    fail calls.invalid("You've handed in your account. Take it back to change it.")
  }

  saved = access.own_recollection(db, user, id)
  if not unconfirmed.has(saved) { seen.check_unchanged(saved, message: changed_elsewhere) }
  if not arranged.fits(debrief.events) {
    fail calls.invalid("A sequence can only have this debrief's events, once each.")
  }

  save(edit db, user, id, arranged, is_handed_in: false)
}

export mutation hand_in(user: User, edit db: State, id: Text, seen: Seen<Recollection>) {
  // What's counted is what its author was looking at.
  claim if succeeds {
    account_by(user.id, db, id) == seen.value and is_author(user.id, db, id)
  }

  // An account that said nothing would count toward the three that hide each other.
  claim if succeeds { seen.value.sequences.any(sequence => sequence.size >= 2) }

  // Nobody on the crew is turned away, whatever their rank, and whoever disagrees with them.
  claim if (old db).debriefs.row(id) is some(found)
      and found.stage is :open
      and found.crew.has(user.id)
      and seen.value == account_by(user.id, old db, id)
      and seen.value.sequences.any(sequence => sequence.size >= 2)
      and seen.value.circle(found.events) is none {
    succeeds
  }

  debrief = access.debrief_to_recall(db, user, id)
  saved = access.own_recollection(db, user, id)
  seen.check_unchanged(saved, message: changed_elsewhere)
  if saved.is_empty() {
    fail calls.invalid("Put at least two events in order first.")
  }

  if saved.circle(debrief.events) is not none {
    fail calls.invalid("Your sequences contradict each other. Change one of them first.")
  }

  save(edit db, user, id, saved, is_handed_in: true)
}

export mutation take_back(user: User, edit db: State, id: Text) {
  claim succeeds
    == ((old db).debriefs.row(id) is some(found)
      and found.stage is :open
      and found.crew.has(user.id))
  claim if succeeds { not is_author(user.id, db, id) }
  claim account_by(user.id, db, id) == account_by(user.id, old db, id)

  _ = access.debrief_to_recall(db, user, id)
  saved = access.own_recollection(db, user, id)
  save(edit db, user, id, saved, is_handed_in: false)
}

fn save(edit db: State, user: User, id: Str, recalled: Recollection, is_handed_in: Bool) {
  db.accounts.put((id, user.id), Account { recollection: Private(user.id, recalled), is_handed_in })
}
