// The rules that every change has to pass, by subject. Each subject lists its rules, and then has
// the conditions that they ask for. No mutation calls a condition, so a slip in one can't hide the
// same slip in a mutation.
//
// A `check_…_change` is about how rows may change, and a `check_…_rows` about what's true of all of
// them. If a rule is broken, nothing is saved. Each `proved require` shows that no mutation breaks
// one. Only state.tests skips those proofs.
//
// `all_changes` passes each changed row as it `was` and as it is `now`. A row is none before it's
// added, and after it's removed.
import server/saved_state { Checks, Tx }
import server/store
import ../share/callout { min_accounts }
import ./fairness
import ./roles { Role }
import ./state { Debrief, State }

fn is_by_admin(tx: Tx) -> Bool { tx.role >= Role.admin.rank() }
fn is_by_facilitator(tx: Tx) -> Bool { tx.role >= Role.facilitator.rank() }

fn takes_a_facilitator<K: store.SavedKey, V: Copy + Equal + Owned>(
  before: store.Table<K, V>,
  after: store.Table<K, V>,
  tx: Tx,
) -> Bool {
  is_by_facilitator(tx) or after.all_changes(before, (_, _, _) => false)
}

// ## People

pub fn check_people_change(before: State, after: State, edit tx: Tx) {
  kept_names = tx.keeps_rule(
    "only an admin can set someone else's name",
    is_by_admin(tx) or sets_only_own_name(before, after, tx),
  )
  proved require kept_names

  kept_ranks = tx.keeps_rule(
    "only a facilitator records a rank",
    takes_a_facilitator(before.ranks, after.ranks, tx),
  )
  proved require kept_ranks

  // These two are only guarded, since they rest on the members, which `is_valid` can't describe.
  tx.guard_rule(
    "an invitation's last sender is kept while it's waiting",
    records_true_senders(before, after, tx),
  )
  tx.guard_rule(
    "a waiting invitation's last sender is still an admin",
    senders_are_admins(after, tx),
  )
}

fn sets_only_own_name(before: State, after: State, tx: Tx) -> Bool {
  after.names.all_changes(before.names, (member_id, _, _) => member_id == tx.user_id)
}

fn records_true_senders(before: State, after: State, tx: Tx) -> Bool {
  after.inviters.all_changes(before.inviters, (id, _, now) => if now is some(sender_id) {
    sender_id == tx.user_id
  } else {
    tx.members.get(id)?.invited != true
  })
}

fn senders_are_admins(after: State, tx: Tx) -> Bool {
  after.inviters.all().values().all(id => {
    tx.members.get(id) is some(sender) and not sender.disabled and sender.role >= Role.admin.rank()
  })
}

// ## A debrief's events and crew

pub fn check_debrief_change(before: State, after: State, edit tx: Tx) {
  kept_role = tx.keeps_rule(
    "only a facilitator changes a debrief",
    takes_a_facilitator(before.debriefs, after.debriefs, tx),
  )
  proved require kept_role

  kept_wording = tx.keeps_rule(
    "an open debrief keeps its wording and its crew",
    takes_nothing_away(before, after),
  )
  proved require kept_wording

  kept_events = tx.keeps_rule(
    "every account that's in was given of the same events",
    adds_no_late_event(before, after),
  )
  proved require kept_events

  kept_crew = tx.keeps_rule(
    "only an admin adds crew while an account is in",
    is_by_admin(tx) or adds_no_late_crew(before, after),
  )
  proved require kept_crew
}

pub fn check_debrief_rows(before: State, after: State, edit checks: Checks) {
  checks.guard_rule("nobody is on a crew twice", crews_have_no_repeats(before, after))
  checks.guard_rule("each event has an id of its own", events_have_own_ids(before, after))
}

fn takes_nothing_away(before: State, after: State) -> Bool {
  after.debriefs.all_changes(before.debriefs, (_, was, now) => {
    earlier = was else return true
    later = now else return true
    earlier.stage is :draft or (later.stage is not :draft and keeps_all_of(earlier, later))
  })
}

fn keeps_all_of(earlier: Debrief, later: Debrief) -> Bool {
  earlier.crew.all(id => later.crew.has(id))
    and earlier.events.all(
      was => later.events.any(now => now.id == was.id and now.label == was.label)
    )
}

// If only some authors had been offered an event, what the timeline says of it would be traced to
// them. `takes_nothing_away` keeps the events that there were, so it's enough to count them.
fn adds_no_late_event(before: State, after: State) -> Bool {
  after.debriefs.all_changes(before.debriefs, (id, was, now) => {
    earlier = was else return true
    later = now else return true
    earlier.stage is :draft
      or later.events.size == earlier.events.size
      or later.crew.all(member_id => after.accounts.get((id, member_id))?.is_handed_in != true)
  })
}

// Allies who joined once an account was in could make up the three, and then read it.
fn adds_no_late_crew(before: State, after: State) -> Bool {
  after.debriefs.all_changes(before.debriefs, (id, was, now) => {
    earlier = was else return true
    later = now else return true
    later.crew.all(member_id => earlier.crew.has(member_id))
      or earlier.crew.all(member_id => before.accounts.get((id, member_id))?.is_handed_in != true)
  })
}

fn crews_have_no_repeats(before: State, after: State) -> Bool {
  after.debriefs.all_new_values(before.debriefs, it => it.crew, crew => has_no_repeats(crew))
}

fn has_no_repeats(crew: [Text]) -> Bool {
  claim result == crew.all_distinct(member_id => member_id)

  for at, member_id in crew {
    if crew[..at].has(member_id) { return false }
  }

  true
}

fn events_have_own_ids(before: State, after: State) -> Bool {
  after.debriefs.all_changes(
    before.debriefs,
    (_, _, now) => now is not some(debrief) or has_own_ids(debrief),
  )
}

// Accounts know an event by its id, so it can't be shared, even with an event that's yet to come.
fn has_own_ids(debrief: Debrief) -> Bool {
  claim result
    == (debrief.events.all_distinct(event => event.id)
      and every event in debrief.events { event.id < debrief.next_event_id })

  for at, event in debrief.events {
    if event.id >= debrief.next_event_id
        or debrief.events[..at].any(other => other.id == event.id) {
      return false
    }
  }

  true
}

// ## Accounts

pub fn check_account_change(before: State, after: State, edit tx: Tx) {
  kept_authors = tx.keeps_rule(
    "only its author changes an account, and only while it's open",
    changes_only_own_accounts(before, after, tx),
  )
  proved require kept_authors
}

pub fn check_account_rows(before: State, after: State, edit checks: Checks) {
  checks.guard_rule(
    "a discarded debrief leaves no account behind",
    leaves_no_account(before, after),
  )
  checks.guard_rule(
    "an account is from the crew of a debrief that's been opened",
    accounts_are_from_crews(before, after),
  )
}

// Discarding a debrief deletes its accounts, whoever's they are.
fn changes_only_own_accounts(before: State, after: State, tx: Tx) -> Bool {
  after.accounts.all_changes(before.accounts, (key, _, now) => {
    (id, author_id) = key
    if now is none and not after.debriefs.has(id) { return true }
    debrief = before.debriefs.get(id) else return false
    if now is some(account) and account.recollection.owner != author_id { return false }
    tx.user_id == author_id and debrief.stage is :open and debrief.crew.has(author_id)
  })
}

fn leaves_no_account(before: State, after: State) -> Bool {
  after.debriefs.all_changes(
    before.debriefs,
    (id, _, now) => now is not none or after.accounts.count_under(id) == 0,
  )
}

fn accounts_are_from_crews(before: State, after: State) -> Bool {
  after.accounts.all_changes(before.accounts, (key, _, _) => is_from_crew(after, key.0, key.1))
    and after.debriefs.all_changes(before.debriefs, (id, was, _) => {
      was is not some(debrief) or debrief.crew.all(member_id => is_from_crew(after, id, member_id))
    })
}

pub fn is_from_crew(db: State, id: Str, author_id: Str) -> Bool {
  account = db.accounts.get((id, author_id)) else return true
  debrief = db.debriefs.get(id) else return false
  account.recollection.owner == author_id
    and debrief.stage is not :draft
    and debrief.crew.has(author_id)
}

// ## Closing and the timeline

pub fn check_closing_change(before: State, after: State, edit tx: Tx) {
  kept_closed = tx.keeps_rule(
    "a closed debrief and its timeline never change",
    leaves_closed_alone(before, after),
  )
  proved require kept_closed

  kept_timing = tx.keeps_rule(
    "a timeline is made only at closing, from enough accounts",
    makes_timelines_at_closing(before, after),
  )
  proved require kept_timing

  kept_match = tx.keeps_rule(
    "a timeline has its debrief's events, log times and number of accounts",
    timelines_match_debriefs(before, after),
  )
  proved require kept_match

  kept_the_rest = tx.keeps_rule(
    "closing changes nothing else about a debrief",
    closing_sets_only_stage(before, after),
  )
  proved require kept_the_rest

  // This one is only proved, since fairness.stet never runs. It rests on the rules about all rows.
  if not tx.skips_proof {
    proved require every id: Text {
      if before.is_valid()
          and before.timelines.row(id) is none
          and after.timelines.row(id) is some(made) {
        fairness.is_fair(made, before, id)
      }
    }
  }
}

pub fn check_closing_rows(before: State, after: State, edit checks: Checks) {
  checks.guard_rule(
    "a debrief has a timeline just if it's closed",
    timelines_follow_stages(before, after),
  )
}

fn leaves_closed_alone(before: State, after: State) -> Bool {
  after.debriefs.all_old_rows(before.debriefs, debrief => debrief.stage is not :closed)
    and after.timelines.all_old_rows(before.timelines, _ => false)
}

fn makes_timelines_at_closing(before: State, after: State) -> Bool {
  after.timelines.all_changes(before.timelines, (id, _, now) => {
    before.debriefs.get(id)?.stage == :open
      and after.debriefs.get(id)?.stage == :closed
      and (now?.account_count else 0) >= min_accounts
  })
}

// A timeline has the events in another order, which was drawn by lot.
fn timelines_match_debriefs(before: State, after: State) -> Bool {
  after.timelines.all_changes(before.timelines, (id, _, now) => {
    made = now else return true
    debrief = after.debriefs.get(id) else return false
    made.events.size == debrief.events.size
      and debrief.events.all(event => made.events.has(event))
      and made.account_count == debrief.crew.count(
        member_id => after.accounts.get((id, member_id))?.is_handed_in == true
      )
  })
}

fn closing_sets_only_stage(before: State, after: State) -> Bool {
  after.debriefs.all_changes(before.debriefs, (_, was, now) => {
    now?.stage != :closed or (was is some(open) and now == Debrief { ..open, stage: :closed })
  })
}

fn timelines_follow_stages(before: State, after: State) -> Bool {
  after.debriefs.all_changes(before.debriefs, (id, _, _) => has_timeline_if_closed(after, id))
    and after.timelines.all_changes(
      before.timelines,
      (id, _, _) => has_timeline_if_closed(after, id),
    )
}

pub fn has_timeline_if_closed(db: State, id: Str) -> Bool {
  db.timelines.has(id) == (db.debriefs.get(id)?.stage == :closed)
}

// ## The meeting: lessons, asks and findings

pub fn check_meeting_change(before: State, after: State, edit tx: Tx) {
  // This one's proof rests on the rules about all rows.
  kept_lessons =
    takes_a_facilitator(before.lessons, after.lessons, tx) and lessons_follow_closing(before, after)
  tx.guard_rule("only a facilitator records lessons, and only after closing", kept_lessons)
  if not tx.skips_proof {
    proved require if before.is_valid() { kept_lessons }
  }

  kept_asks = tx.keeps_rule(
    "only its member changes an ask, unless a finding clears it",
    changes_only_own_asks(before, after, tx),
  )
  proved require kept_asks

  kept_findings = tx.keeps_rule(
    "only a facilitator records a finding",
    takes_a_facilitator(before.findings, after.findings, tx),
  )
  proved require kept_findings

  kept_topics = tx.keeps_rule(
    "an ask, a finding or a tied lesson is about a closed debrief's topic",
    stays_on_topic(before, after),
  )
  proved require kept_topics
}

fn lessons_follow_closing(before: State, after: State) -> Bool {
  after.lessons.all_changes(before.lessons, (key, _, _) => after.timelines.has(key.0))
}

fn changes_only_own_asks(before: State, after: State, tx: Tx) -> Bool {
  after.asks.all_changes(before.asks, (key, was, now) => {
    leaves_others_asks(tx.user_id, was, now)
      or (now is none and is_by_facilitator(tx) and after.findings.has(key))
  })
}

fn leaves_others_asks(user_id: Str, was: Set<Text>?, now: Set<Text>?) -> Bool {
  (earlier, later) = (was else Set<Text>(), now else Set<Text>())
  earlier.all(member_id => member_id == user_id or later.has(member_id))
    and later.all(member_id => member_id == user_id or earlier.has(member_id))
}

fn stays_on_topic(before: State, after: State) -> Bool {
  after.asks.all_changes(before.asks, (key, _, _) => before.has_topic(key.0, key.1))
    and after.findings.all_changes(before.findings, (key, _, _) => before.has_topic(key.0, key.1))
    and after.lessons.all_changes(
      before.lessons,
      (key, _, now) => now?.event_id is not some(event_id) or before.has_topic(key.0, event_id),
    )
}

// ## Reminders and their receipts

pub fn check_reminder_change(before: State, after: State, edit tx: Tx) {
  kept_presses = tx.keeps_rule(
    "only a facilitator sends a reminder, and only while it's open",
    reminds_only_open_debriefs(before, after, tx),
  )
  proved require kept_presses

  kept_interval = tx.keeps_rule(
    "a debrief's reminders are 24 hours apart",
    reminds_a_day_later(before, after, tx),
  )
  proved require kept_interval

  kept_receipts = tx.keeps_rule(
    "a press holds a receipt, which only its job lets go",
    holds_each_receipt(before, after, tx),
  )
  proved require kept_receipts
}

fn reminds_only_open_debriefs(before: State, after: State, tx: Tx) -> Bool {
  after.reminders.all_changes(before.reminders, (id, _, now) => {
    now is none or (is_by_facilitator(tx) and before.debriefs.get(id)?.stage == :open)
  })
}

// The time that's saved is the real one, so a reminder can't be backdated to let in the next.
fn reminds_a_day_later(before: State, after: State, tx: Tx) -> Bool {
  after.reminders.all_changes(before.reminders, (id, was, now) => {
    (now == tx.now and (was is not some(earlier) or tx.now - earlier >= 24h))
      or (now is none and not after.debriefs.has(id))
  })
}

// A job has no user, so nobody's call can end the warning that mail isn't going out.
fn holds_each_receipt(before: State, after: State, tx: Tx) -> Bool {
  after.reminders.all_changes(before.reminders, (id, _, now) => after.held_receipts.get(id) == now)
    and after.held_receipts.all_changes(
      before.held_receipts,
      (id, _, now) => now == after.reminders.get(id) or (now is none and tx.user_id == ""),
    )
}
