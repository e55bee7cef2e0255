// What `State.rules` asks of each row that changes. No mutation calls them, so that a
// slip in one can't hide the same slip in a mutation.
import server/members { Member }
import ../share/callout { min_accounts }
import ../share/timeline { Timeline }
import ./roles { Role }
import ./state { Account, Debrief, State }

// A row is none before it's added, and after it's removed.
pub fn is_fair_step(was: Debrief?, now: Debrief?) -> Bool {
  earlier = was else return true
  later = now else return true
  earlier.stage is :draft or (later.stage is not :draft and keeps_all_of(earlier, later))
}

fn keeps_all_of(earlier: Debrief, later: Debrief) -> Bool {
  earlier.crew.all(id => later.crew.has(id))
    and earlier.events.all(
      was => later.events.any(now => now.id == was.id and now.label == was.label)
    )
}

// If only some authors had been offered an event, what the timeline says of it would be traced to
// them. `is_fair_step` keeps the events that there were, so it's enough to count them.
pub fn offers_every_event(after: State, id: Str, was: Debrief?, now: Debrief?) -> Bool {
  earlier = was else return true
  later = now else return true
  earlier.stage is :draft
    or later.events.size == earlier.events.size
    or later.crew.all(member_id => after.accounts.get((id, member_id))?.is_handed_in != true)
}

// Allies who joined once an account was in could make up the three, and then read it.
pub fn adds_no_late_crew(before: State, id: Str, was: Debrief?, now: Debrief?) -> Bool {
  earlier = was else return true
  later = now else return true
  later.crew.all(member_id => earlier.crew.has(member_id))
    or earlier.crew.all(member_id => before.accounts.get((id, member_id))?.is_handed_in != true)
}

pub fn is_authors_change(before: State, user_id: Str, key: (Text, Text), now: Account?) -> Bool {
  (id, author_id) = key
  debrief = before.debriefs.get(id) else return false
  if now is some(account) and account.recollection.owner != author_id { return false }
  user_id == author_id and debrief.stage is :open and debrief.crew.has(author_id)
}

pub fn is_made_at_closing(before: State, after: State, id: Str, made: Timeline?) -> Bool {
  before.debriefs.get(id)?.stage == :open
    and after.debriefs.get(id)?.stage == :closed
    and (made?.account_count else 0) >= min_accounts
}

// A timeline has the events in another order, which was drawn by lot.
pub fn is_own_timeline(db: State, id: Str, made: Timeline) -> Bool {
  debrief = db.debriefs.get(id) else return false
  made.events.size == debrief.events.size
    and debrief.events.all(event => made.events.has(event))
    and made.account_count
      == debrief.crew.count(member_id => db.accounts.get((id, member_id))?.is_handed_in == true)
}

pub fn has_timeline_if_closed(db: State, id: Str) -> Bool {
  db.timelines.has(id) == (db.debriefs.get(id)?.stage == :closed)
}

pub fn has_no_repeats(crew: [Text]) -> Bool {
  claim result == crew.all_distinct(member_id => member_id)

  for at, member_id in crew {
    if crew[..at].has(member_id) { return false }
  }

  true
}

// Accounts know an event by its id, so it can't be shared, even with an event that's yet to come.
pub fn has_own_ids(debrief: Debrief) -> Bool {
  claim result
    == (debrief.events.all_distinct(event => event.id)
      and every event in debrief.events { event.id < debrief.next_event_id })

  for at, event in debrief.events {
    if event.id >= debrief.next_event_id
        or debrief.events[..at].any(other => other.id == event.id) {
      return false
    }
  }

  true
}

pub fn is_from_crew(db: State, id: Str, author_id: Str) -> Bool {
  account = db.accounts.get((id, author_id)) else return true
  debrief = db.debriefs.get(id) else return false
  account.recollection.owner == author_id
    and debrief.stage is not :draft
    and debrief.crew.has(author_id)
}

// Everyone else's ask is as it was.
pub fn is_own_ask(user_id: Str, was: Set<Text>?, now: Set<Text>?) -> Bool {
  (earlier, later) = (was else Set<Text>(), now else Set<Text>())
  earlier.all(member_id => member_id == user_id or later.has(member_id))
    and later.all(member_id => member_id == user_id or earlier.has(member_id))
}

// The time that's saved is the real one, so a reminder can't be backdated to let in the next.
pub fn is_a_day_later(was: Moment?, now: Moment?, pressed_at: Moment) -> Bool {
  now == pressed_at and (was is not some(earlier) or pressed_at - earlier >= 24h)
}

pub fn is_serving_admin(member: Member?) -> Bool {
  member is some(found) and not found.disabled and found.role >= Role.admin.rank()
}
