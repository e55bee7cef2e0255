// What every saved timeline has to be. None of this runs, and it calls nothing that closing does.
import server/private_rows
import ../share/recollection { Recollection }
import ../share/timeline { Timeline }
import ./state { State }

// `db` is the data as it was just before closing.
pub spec fn is_fair(made: Timeline, db: State, id: Str) -> Bool {
  debrief = db.debriefs.row(id) else return false
  authors = authors_among(debrief.crew, db, id)
  is_permutation(made.events, debrief.events)
    and made.is_consistent()
    and are_all_the_authors(authors, db, id)
    and authors.size >= 3
    and made.counts(accounts_by(authors, db, id))
}

// The list has everyone who has handed in an account of this debrief, once, and nobody else.
spec fn are_all_the_authors(authors: [Text], db: State, id: Str) -> Bool {
  authors.all_distinct(author_id => author_id)
    and every anyone: Text { authors.has(anyone) == is_author(anyone, db, id) }
}

pub spec fn handed_in(db: State, id: Str) -> [Recollection] {
  debrief = db.debriefs.row(id) else return []
  accounts_by(authors_among(debrief.crew, db, id), db, id)
}

pub spec fn is_author(member_id: Str, db: State, id: Str) -> Bool {
  db.accounts.row((id, member_id)) is some(account) and account.is_handed_in
}

pub spec fn authors_among(crew: [Text], db: State, id: Str) -> [Text] {
  crew.filter(member_id => is_author(member_id, db, id))
}

pub spec fn accounts_by(authors: [Text], db: State, id: Str) -> [Recollection] {
  authors.map(author_id => account_by(author_id, db, id))
}

pub spec fn account_by(author_id: Str, db: State, id: Str) -> Recollection {
  account = db.accounts.row((id, author_id)) else return Recollection {}
  account.recollection.read(private_rows.read_as(author_id)) else Recollection {}
}
