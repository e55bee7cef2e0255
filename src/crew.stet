// Who attended a callout, and so may give an account of it.
import calls
import server/backend { Staff, Tx }
import ../share/ranks { Rank }
import ./access
import ./account
import ./state { database, State }

pub data Member { key id: Text, name: Text, rank: Rank }

// These are in order of name, so that rank doesn't even decide who is listed first.
pub fn named(db: State, ids: [Text]) -> List<Member> {
  members =
    ids.map(id => Member { id, name: account.name_of(db, id), rank: account.rank_of(db, id) })
  members.sorted_by(member => member.name.lower_ascii())
}

// Members choose their own names, so it takes an address to tell two of them apart.
pub data Candidate { key id: Text, name: Text, email: Text }

export query candidates(_: Staff) -> List<Candidate> {
  serving = database.members().list().items.filter(member => not member.disabled)
  serving
    .map(member => Candidate {
      id: member.id,
      name: account.name_of(database.state(), member.id),
      email: member.name,
    })
    .sorted_by(candidate => candidate.name.lower_ascii())
}

export mutation add(staff: Staff, edit db: State, edit tx: Tx, id: Text, member_id: Text) {
  var debrief = access.debrief_to_add_crew(db, staff, id)
  if tx.members.get(member_id)?.disabled != false {
    fail calls.not_found("They're no longer in the brigade.")
  }

  if not debrief.crew.has(member_id) { debrief.crew.push(member_id) }
  db.debriefs.put(id, debrief)
}

export mutation remove(staff: Staff, edit db: State, id: Text, member_id: Text) {
  var debrief = access.debrief_to(:rework, db, staff, id)
  debrief.crew.retain(other => other != member_id)
  db.debriefs.put(id, debrief)
}
