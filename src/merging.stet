// Gives a closing debrief's accounts to the merge. This is the only code that reads other people's
// accounts, and main.stet claims that only `closing.close` calls it.
import server/private_rows
import ../share/recollection { Recollection }
import ../share/timeline { Timeline }
import ./fairness { accounts_by, authors_among }
import ./lot
import ./state { Debrief, State }

// It gives the merge no name or rank, and returns nothing but the timeline.
pub fn merge_accounts(db: State, id: Str, closing: Debrief, seed: Str) -> Timeline {
  claim is_permutation(result.events, closing.events)
  claim result.events == lot.shuffled(closing.events, seed)
  claim result.account_count == db.handed_in_count(id, closing)
  claim result.is_consistent()
  claim result.counts(accounts_by(authors_among(closing.crew, db, id), db, id))

  timeline.merge(lot.shuffled(closing.events, seed), handed_in(db, id, closing))
}

fn handed_in(db: State, id: Str, closing: Debrief) -> List<Recollection> {
  claim result == accounts_by(authors_among(closing.crew, db, id), db, id)

  var recollections = List<Recollection>()
  for at, member_id in closing.crew {
    invariant identical(
      recollections[..],
      accounts_by(authors_among(closing.crew[..at], db, id), db, id),
    )

    account = db.accounts.get((id, member_id)) else continue
    if not account.is_handed_in { continue }
    recalled = account.recollection.read(private_rows.read_as(member_id))
      else panic("an account is its author's")
    recollections.push(recalled)
  }

  recollections
}

// Nothing in the data matters to a timeline but its debrief, and what the accounts say.
pub proof fn merges_agree(db: State, other: State, id: Str, closing: Debrief, seed: Str) {
  require is_permutation(
    accounts_by(authors_among(closing.crew, db, id), db, id),
    accounts_by(authors_among(closing.crew, other, id), other, id),
  )
  claim if merge_accounts(db, id, closing, seed) returns made
      and merge_accounts(other, id, closing, seed) returns remade {
    identical(made, remade)
  }

  timeline.whose_account_is_ignored(
    lot.shuffled(closing.events, seed),
    handed_in(db, id, closing),
    handed_in(other, id, closing),
  )
}
