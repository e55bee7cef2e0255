// Who may see and do what, and at which stage of a debrief. A query or mutation that takes `Staff`
// is kept from members by Stet. Any other test of its caller is here, and it gets its debrief from
// here too. rules.stet repeats some of these tests on purpose, as a check on this file.
import calls
import server/backend { Staff, User }
import server/members
import server/private_rows
import ../share/callout { Stage, takes_an_admin }
import ../share/events { EventId }
import ../share/recollection { Recollection }
import ../share/topics { Topic }
import ./fairness { authors_among }
import ./roles { Role }
import ./state { Debrief, State }

const no_such_debrief = "There's no such debrief. It may have been discarded."

pub fn is_facilitator(user: User) -> Bool { user.role >= Role.facilitator.rank() }
pub fn is_admin(user: User) -> Bool { user.role >= Role.admin.rank() }

fn may_see(user: User, debrief: Debrief) -> Bool {
  debrief.stage is not :draft or is_facilitator(user)
}

// The debriefs that the user may see, each with its id.
pub fn debriefs(db: State, user: User) -> List<(Text, Debrief)> {
  claim if succeeds and user.role < Role.facilitator.rank() {
    every (_, found) in result { found.stage is not :draft }
  }

  claim if succeeds {
    every (id, saved) in db.debriefs.entries() {
      saved.stage is :draft or any (listed_id, _) in result { listed_id == id }
    }
  }

  db.debriefs.all().to_list().filter(((_, debrief)) => may_see(user, debrief))
}

pub fn debrief(db: State, user: User, id: Str) -> Debrief {
  claim succeeds
    == (db.debriefs.row(id) is some(saved)
      and (saved.stage is not :draft or user.role >= Role.facilitator.rank()))

  if db.debriefs.get(id) is some(found) and may_see(user, found) { return found }
  fail calls.not_found(no_such_debrief)
}

// ## The crew

pub fn is_on_crew(user: User, debrief: Debrief) -> Bool { debrief.crew.has(user.id) }

pub fn attended_debrief(db: State, user: User, id: Str) -> Debrief {
  found = debrief(db, user, id)
  if not is_on_crew(user, found) {
    fail calls.forbidden("Only the crew of this callout can give an account of it.")
  }

  found
}

pub fn debrief_to_recall(db: State, user: User, id: Str) -> Debrief {
  found = attended_debrief(db, user, id)
  match found.stage {
    :draft => fail calls.invalid("This debrief isn't open for accounts yet.")
    :closed => fail calls.invalid("This debrief has closed, so your account stays as it was.")
    :open => found
  }
}

pub fn own_recollection(db: State, user: User, id: Str) -> Recollection {
  claim before private_rows.read_as(owner) { owner == user.id }
  claim result == fairness.account_by(user.id, db, id)

  account = db.accounts.get((id, user.id)) else return Recollection {}
  account.recollection.read(private_rows.read_as(user.id)) else panic("an account is its author's")
}

// ## The meeting

// `found` is the debrief that has this id.
pub fn topic(db: State, found: Debrief, id: Str, event_id: EventId) -> Topic {
  if found.stage is not :closed {
    fail calls.invalid("There's nothing to talk through until the debrief has closed.")
  }

  db.topics_of(id).first_where(it => it.event.id == event_id)
    else fail calls.invalid("That event has no topic.")
}

pub fn has_asked(db: State, user: User, id: Str, event_id: EventId) -> Bool {
  db.askers(id, event_id).has(user.id)
}

// ## Facilitators

// To amend a debrief is to add to it or correct a fact. To rework it is to change something that an
// account may already rest on.
pub type Task = read | amend | rework | remind | draw_lessons

// Why a task can't be done at this stage, or none if it can. The first row that matches wins.
table refusal(task: Task, stage: Stage) -> Str? {
  :read         | _       => none
  :remind       | :open   => none
  :remind       | _       => "Only an open debrief can send a reminder."
  :draw_lessons | :closed => none
  :draw_lessons | _       => "Lessons wait until the debrief has closed, so that they steer nobody."
  _             | :closed => "This debrief has been closed, so it can't be changed."
  :rework       | :open   => "This debrief is open, so nothing can be reworded or removed."
  _             | _       => none
}

pub fn check_stage(task: Task, debrief: Debrief) {
  if refusal(task, debrief.stage) is some(reason) { fail calls.invalid(reason) }
}

pub fn debrief_to(task: Task, db: State, _: Staff, id: Str) -> Debrief {
  found = db.debriefs.get(id) else fail calls.not_found(no_such_debrief)
  check_stage(task, found)
  found
}

// ## Admins

// Whoever could make up members, or lock them out, could close a debrief with one real account in.
pub fn as_admin(staff: Staff) -> members.Permission {
  claim succeeds == (staff.role >= Role.admin.rank())

  if staff.role < Role.admin.rank() { fail calls.forbidden("You aren't allowed to do that.") }
  members.as_staff(staff)
}

// Whether to offer the caller a change to this member's role or standing. Stet refuses an admin's
// change to their own, so one admin is always left.
pub fn may_change(staff: Staff, member_id: Str) -> Bool {
  staff.role >= Role.admin.rank() and member_id != staff.id
}

// A facilitator who brought in allies once an account was in could close, and read that account.
pub fn debrief_to_add_crew(db: State, staff: Staff, id: Str) -> Debrief {
  claim succeeds
    == (db.debriefs.row(id) is some(saved)
      and saved.stage is not :closed
      and (staff.role >= Role.admin.rank() or authors_among(saved.crew, db, id).size == 0))

  found = debrief_to(:amend, db, staff, id)
  if db.handed_in_count(id, found) > 0 and staff.role < Role.admin.rank() {
    fail calls.forbidden(takes_an_admin)
  }

  found
}
