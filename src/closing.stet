// Closing a debrief, and reading the timeline that comes of it.
import calls { Seen }
import server/backend { Staff, Tx, User }
import ../share/callout { min_accounts }
import ../share/ranks { Rank }
import ../share/timeline { Timeline }
import ./access
import ./fairness
import ./state { Debrief, State }

// `seen` is the number of accounts that were in, since someone may just have taken theirs back.
export mutation close(staff: Staff, edit db: State, edit tx: Tx, id: Text, seen: Seen<Int>) {
  // A server that never closed anything would keep all of `State.rules`.
  spec is_due = (old db).debriefs.row(id) is some(found)
    and found.stage is :open
    and fairness.authors_among(found.crew, old db, id).size == seen.value
    and seen.value >= 3
  claim succeeds == is_due
  claim if succeeds { db.debriefs.row(id)?.stage == :closed }

  debrief = access.debrief_to(:amend, db, staff, id)
  count = db.handed_in_count(id, debrief)
  seen.check_unchanged(
    count,
    message: "The number of accounts has just changed. Check it and try again.",
  )
  if debrief.stage is :draft or count < min_accounts {
    fail calls.invalid(
      "It takes {min_accounts} accounts to close, since fewer would show who said what."
    )
  }

  // Nobody can know a new id in advance, so nobody can arrange how ties will fall.
  close_debrief(edit db, id, debrief, seed: tx.new_id())
}

pub fn close_debrief(edit db: State, id: Str, debrief: Debrief, seed: Str) {
  claim db.timelines.row(id) is some(saved)
    and is_permutation(saved.events, debrief.events)
    and saved.is_consistent()

  merged = access.merge_accounts(db, id, debrief, seed)
  db.timelines.insert(id, merged)
  db.debriefs.put(id, Debrief { ..debrief, stage: :closed })
}

// It's none until the debrief is closed.
export query timeline_of(user: User, db: State, id: Text) -> Timeline? {
  claim if succeeds { identical(result, db.timelines.row(id)) }
  claim if db.debriefs.row(id)?.stage == :closed { succeeds }

  _ = access.debrief(db, user, id)
  db.timelines.get(id)
}

// Nothing calls this. It proves that changing anyone's rank makes no difference to a timeline.
pub fn rank_adds_no_weight(
  edit db: State,
  id: Str,
  debrief: Debrief,
  seed: Str,
  member_id: Str,
  rank: Rank,
) -> Bool fails nothing {
  claim result

  before = access.merge_accounts(db, id, debrief, seed)
  db.ranks.put(member_id, rank)
  before == access.merge_accounts(db, id, debrief, seed)
}
