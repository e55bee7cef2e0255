// Closing a debrief, and reading the timeline that comes of it.
import calls { Seen }
import server/backend { Staff, Tx, User }
import ../share/callout { Stage, min_accounts }
import ../share/log_gaps { Gap }
import ../share/radio_log { RadioLog }
import ../share/timeline { Timeline }
import ./access
import ./fairness
import ./merging
import ./state { Debrief, State }

// The facilitator says what they saw: `seen` is the count of accounts, and `shown` is the log.
// Callers rely on those two names, but everywhere else they're `seen_count` and `seen_log`.
// `confirmed` has the long gaps in that log that the facilitator has said are right.
export mutation close(
  staff: Staff,
  edit db: State,
  edit tx: Tx,
  id: Text,
  seen: Seen<Int>,
  shown: Seen<RadioLog>,
  confirmed: List<Gap> = [],
) {
  spec seen_count = seen.value
  spec seen_log = shown.value

  // A server that never closed anything would keep all of `State.rules`.
  spec is_due = (old db).debriefs.row(id) is some(found)
    and found.stage is :open
    and fairness.authors_among(found.crew, old db, id).size == seen_count
    and seen_count >= 3
    and seen_log == RadioLog(found.callout.date, found.events)
    and every gap in log_gaps.find(seen_log) { confirmed.has(gap) }
  claim succeeds == is_due
  claim if succeeds { db.debriefs.row(id)?.stage == :closed }

  // A debrief closes only on the log that its closer was shown.
  claim if succeeds {
    db.debriefs.row(id) is some(closed) and seen_log.shows(closed.callout.date, closed.events)
  }

  // So no time that may be a day out becomes final unless they've confirmed it as it stands.
  claim if succeeds { log_gaps.has_every_gap(confirmed, seen_log) }

  // The lot is a new id. Nobody can know one in advance, so nobody can arrange how ties will fall.
  claim before merging.merge_accounts(_, _, merging, seed) {
    Tx.new_id returned seed and (old db).debriefs.row(id) == merging
  }

  claim if succeeds {
    db.timelines.row(id) is some(saved) and merging.merge_accounts returned saved
  }

  debrief = access.debrief_to(:amend, db, staff, id)
  check_count(db.handed_in_count(id, debrief), seen, debrief.stage)
  check_log(debrief.log(), shown, confirmed)
  merged = merging.merge_accounts(db, id, debrief, seed: tx.new_id())
  db.timelines.insert(id, merged)
  db.debriefs.put(id, Debrief { ..debrief, stage: :closed })
}

// Someone may just have taken their account back.
fn check_count(count: Int, seen_count: Seen<Int>, stage: Stage) {
  seen_count.check_unchanged(
    count,
    message: "The number of accounts has just changed. Check it and try again.",
  )
  if stage is :draft or count < min_accounts {
    fail calls.invalid(
      "It takes {min_accounts} accounts to close, since fewer would show who said what."
    )
  }
}

fn check_log(log: RadioLog, seen_log: Seen<RadioLog>, confirmed: [Gap]) {
  proved require log.is_earliest_first()

  seen_log.check_unchanged(
    log,
    message: "A log time or the callout's date has just changed. Check it and try again.",
  )
  if not log_gaps.find(log).all(gap => confirmed.has(gap)) {
    fail calls.invalid(
      "The log has a long gap that you haven't confirmed as it now stands. Check it and try again."
    )
  }
}

// It's none until the debrief is closed.
export query timeline_of(user: User, db: State, id: Text) -> Timeline? {
  claim if succeeds { identical(result, db.timelines.row(id)) }
  claim if db.debriefs.row(id)?.stage == :closed { succeeds }

  _ = access.debrief(db, user, id)
  db.timelines.get(id)
}

// Nothing calls this. It proves that closing gives the same timeline, or is refused alike, whoever
// closes, whatever anyone's rank or name is, and whichever of the crew gave which account. Both
// closings draw the same lot.
pub fn only_what_was_said_matters(
  edit db: State,
  edit other: State,
  edit tx: Tx,
  edit same_tx: Tx,
  staff: Staff,
  other_staff: Staff,
  id: Text,
  seen_count: Seen<Int>,
  seen_log: Seen<RadioLog>,
  confirmed: List<Gap>,
) -> ProofOnly<Bool> fails nothing {
  proved require identical(tx, same_tx) and identical(db.debriefs.row(id), other.debriefs.row(id))
  proved require is_permutation(fairness.handed_in(db, id), fairness.handed_in(other, id))
  claim result

  if db.debriefs.get(id) is some(debrief) {
    prove every seed: Text {
      if merging.merge_accounts(db, id, debrief, seed) returns made
          and merging.merge_accounts(other, id, debrief, seed) returns remade {
        identical(made, remade)
      }
    } by {
      merging.merges_agree(db, other, id, debrief, seed)
    }
  }

  first = closed_by(staff, edit db, edit tx, id, seen_count, seen_log, confirmed)
  second = closed_by(other_staff, edit other, edit same_tx, id, seen_count, seen_log, confirmed)
  proof_only(identical(first, second))
}

fn closed_by(
  staff: Staff,
  edit db: State,
  edit tx: Tx,
  id: Text,
  seen_count: Seen<Int>,
  seen_log: Seen<RadioLog>,
  confirmed: List<Gap>,
) -> Timeline? {
  close(staff, edit db, edit tx, id, seen_count, seen_log, confirmed: confirmed) catch _ {
    return none
  }

  db.timelines.get(id)
}
