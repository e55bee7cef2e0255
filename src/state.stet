// What the server saves, and the rules that it follows. Rows are held in memory, and each change is
// synced to a log on disk before the reply is sent.
import server/members
import server/private_rows { Private }
import server/saved_state
import server/store
import ../share/agenda { Finding, Standing }
import ../share/callout { Callout, LessonText, Stage }
import ../share/events { Event, EventId }
import ../share/ranks { Rank }
import ../share/recollection { Recollection }
import ../share/timeline { Timeline }
import ../share/topics { Topic }
import ./fairness
import ./roles { Role }
import ./rules

pub type UserName = Text
  where not it.is_blank() and it.char_count() <= 100, "Enter a name of up to 100 characters."

pub data Debrief {
  callout: Callout,
  stage: Stage = :draft,
  events: List<Event> = [],
  next_event_id: EventId = 1,
  crew: List<Text> = [],  // The ids of the members who attended.
}

// A member's account of a callout. It counts only once it's handed in.
pub data Account { recollection: Private<Recollection>, is_handed_in: Bool }

// A lesson may be tied to a topic of its debrief, by that topic's event.
pub data SavedLesson { text: LessonText, event_id: EventId? = none }

pub SavedLesson is store.Row {
  version = 2

  fn upgrade(take old: LessonText) -> SavedLesson { SavedLesson { text: old } }
}

pub type State {
  // By user id. Show these to others, and not email addresses.
  pub names: store.Table<Text, UserName> = store.Table(),
  pub ranks: store.Table<Text, Rank> = store.Table(),                   // by user id
  pub debriefs: store.Table<Text, Debrief> = store.Table(),             // by id
  pub accounts: store.Table<(Text, Text), Account> = store.Table(),     // by debrief and author
  pub timelines: store.Table<Text, Timeline> = store.Table(),           // by debrief
  pub lessons: store.Table<(Text, Text), SavedLesson> = store.Table(),  // by debrief and id

  // These go by debrief and the topic's event. `asks` has the ids of the members who have asked.
  pub asks: store.Table<(Text, EventId), Set<Text>> = store.Table(),
  pub findings: store.Table<(Text, EventId), Finding> = store.Table(),

  // When each debrief's last reminder was pressed. Whom it went to isn't kept.
  pub reminders: store.Table<Text, Moment> = store.Table(),

  // The same time, for as long as that press's receipt has been neither sent nor dropped.
  pub held_receipts: store.Table<Text, Moment> = store.Table(),

  // The id of whoever last sent each waiting invitation, by the invitee's id. One that an earlier
  // release sent has no row.
  pub inviters: store.Table<Text, Text> = store.Table(),
}

pub State is store.Tables

pub fn State.has_handed_in(self, id: Str, member_id: Str) -> Bool {
  @accounts.get((id, member_id))?.is_handed_in else false
}

pub fn State.handed_in_count(self, id: Str, debrief: Debrief) -> Int {
  debrief.crew.count(member_id => @has_handed_in(id, member_id))
}

// A debrief has none until it's closed.
pub fn State.topics_of(self, id: Str) -> List<Topic> {
  @timelines.read(id, merged => topics.find(merged)) else []
}

pub fn State.has_topic(self, id: Str, event_id: EventId) -> Bool {
  @topics_of(id).any(topic => topic.event.id == event_id)
}

pub fn State.askers(self, id: Str, event_id: EventId) -> Set<Text> {
  @asks.get((id, event_id)) else Set<Text>()
}

pub fn State.standing(self, id: Str, event_id: EventId) -> Standing {
  Standing { finding: @findings.get((id, event_id)), ask_count: @askers(id, event_id).size }
}

pub const database = saved_state.Database<State>.new()

// Users sign in with an email address that they've shown is theirs. Their session is in a cookie.
pub const store_options: saved_state.Options = saved_state.Options {
  members: members.Options {
    token_transport: :cookie,
    names: :confirmed_emails,
    // So that an admin who leaves can be removed by another. Any admin can then demote or disable
    // the rest.
    top_role: Role.admin.rank(),
  },
}

pub State is saved_state.Stored {
  keeps_members = true
  keeps_jobs = true
  staff_role = Role.facilitator.rank()  // The lowest rank for an export that takes `Staff`.

  // This runs after every change, whichever mutation, job or sign-up made it. If a rule is broken,
  // nothing is saved. Each `proved require` shows that no mutation breaks one.
  fn rules(before: State, after: State, edit tx: saved_state.Tx) {
    // A new table won't compile until it's listed here. Give it a rule, or write `name: _`.
    State {
      names,
      ranks,
      debriefs,
      accounts,
      timelines,
      lessons,
      asks,
      findings,
      reminders,
      held_receipts,
      inviters,
    } = after

    only_own_name = names.all_changes(before.names, (member_id, _, _) => member_id == tx.user_id)
    kept_names = tx.keeps_rule(
      "only an admin can set someone else's name",
      only_own_name or tx.role >= Role.admin.rank(),
    )
    proved require kept_names

    same_ranks = ranks.all_changes(before.ranks, (_, _, _) => false)
    kept_ranks = tx.keeps_rule(
      "only a facilitator records a rank",
      same_ranks or tx.role >= Role.facilitator.rank(),
    )
    proved require kept_ranks

    by_facilitator = tx.role >= Role.facilitator.rank()
      or debriefs.all_changes(before.debriefs, (_, _, _) => false)
    kept_by_facilitator = tx.keeps_rule("only a facilitator changes a debrief", by_facilitator)
    proved require kept_by_facilitator

    is_fair = debriefs.all_changes(before.debriefs, (_, was, now) => rules.is_fair_step(was, now))
    kept_is_fair = tx.keeps_rule("an open debrief keeps its wording and its crew", is_fair)
    proved require kept_is_fair

    same_events = debriefs.all_changes(
      before.debriefs,
      (id, was, now) => rules.offers_every_event(after, id, was, now),
    )
    kept_same_events =
      tx.keeps_rule("every account that's in was given of the same events", same_events)
    proved require kept_same_events

    same_crew = debriefs.all_changes(
      before.debriefs,
      (id, was, now) => rules.adds_no_late_crew(before, id, was, now),
    )
    kept_same_crew = tx.keeps_rule(
      "only an admin adds crew while an account is in",
      same_crew or tx.role >= Role.admin.rank(),
    )
    proved require kept_same_crew

    own_accounts = accounts.all_changes(before.accounts, (key, _, now) => {
      rules.is_authors_change(before, tx.user_id, key, now)
        or (now is none and not debriefs.has(key.0))
    })

    kept_own_accounts =
      tx.keeps_rule("only its author changes an account, and only while it's open", own_accounts)
    proved require kept_own_accounts

    stays_closed = debriefs.all_old_rows(before.debriefs, debrief => debrief.stage is not :closed)
      and timelines.all_old_rows(before.timelines, _ => false)
    kept_closed = tx.keeps_rule("a closed debrief and its timeline never change", stays_closed)
    proved require kept_closed

    at_closing = timelines.all_changes(
      before.timelines,
      (id, _, now) => rules.is_made_at_closing(before, after, id, now),
    )
    kept_at_closing =
      tx.keeps_rule("a timeline is made only at closing, from enough accounts", at_closing)
    proved require kept_at_closing

    its_own = timelines.all_changes(
      before.timelines,
      (id, _, now) => now is not some(made) or rules.is_own_timeline(after, id, made),
    )
    kept_its_own = tx.keeps_rule(
      "a timeline has its debrief's events, log times and number of accounts",
      its_own,
    )
    proved require kept_its_own

    only_stage = debriefs.all_changes(before.debriefs, (_, was, now) => {
      now?.stage != :closed or (was is some(open) and now == Debrief { ..open, stage: :closed })
    })

    kept_only_stage = tx.keeps_rule("closing changes nothing else about a debrief", only_stage)
    proved require kept_only_stage

    after_closing = lessons.all_changes(
      before.lessons,
      (key, _, _) => tx.role >= Role.facilitator.rank() and timelines.has(key.0),
    )
    tx.guard_rule("only a facilitator records lessons, and only after closing", after_closing)

    own_asks = asks.all_changes(before.asks, (key, was, now) => {
      rules.is_own_ask(tx.user_id, was, now)
        or (now is none and tx.role >= Role.facilitator.rank() and findings.has(key))
    })

    kept_own_asks =
      tx.keeps_rule("only its member changes an ask, unless a finding clears it", own_asks)
    proved require kept_own_asks

    same_findings = findings.all_changes(before.findings, (_, _, _) => false)
    kept_findings = tx.keeps_rule(
      "only a facilitator records a finding",
      same_findings or tx.role >= Role.facilitator.rank(),
    )
    proved require kept_findings

    on_topic = asks.all_changes(before.asks, (key, _, _) => before.has_topic(key.0, key.1))
      and findings.all_changes(before.findings, (key, _, _) => before.has_topic(key.0, key.1))
      and lessons.all_changes(
        before.lessons,
        (key, _, now) => now?.event_id is not some(event_id) or before.has_topic(key.0, event_id),
      )
    kept_on_topic = tx.keeps_rule(
      "an ask, a finding or a tied lesson is about a closed debrief's topic",
      on_topic,
    )
    proved require kept_on_topic

    by_press = reminders.all_changes(before.reminders, (id, _, now) => {
      now is none
        or (tx.role >= Role.facilitator.rank() and before.debriefs.get(id)?.stage == :open)
    })

    kept_by_press =
      tx.keeps_rule("only a facilitator sends a reminder, and only while it's open", by_press)
    proved require kept_by_press

    once_a_day = reminders.all_changes(
      before.reminders,
      (id, was, now) => rules.is_a_day_later(was, now, tx.now)
        or (now is none and not debriefs.has(id)),
    )
    kept_once_a_day = tx.keeps_rule("a debrief's reminders are 24 hours apart", once_a_day)
    proved require kept_once_a_day

    // A job has no user, so nobody's call can end the warning that mail isn't going out.
    with_receipt = reminders.all_changes(
      before.reminders,
      (id, _, now) => held_receipts.get(id) == now,
    )
      and held_receipts.all_changes(
        before.held_receipts,
        (id, _, now) => now == reminders.get(id) or (now is none and tx.user_id == ""),
      )
    kept_receipt =
      tx.keeps_rule("a press holds a receipt, which only its job lets go", with_receipt)
    proved require kept_receipt

    // These two are only guarded, since they rest on the members, which `is_valid` can't describe.
    true_sender = inviters.all_changes(before.inviters, (id, _, now) => if now is some(sender_id) {
      sender_id == tx.user_id
    } else {
      tx.members.get(id)?.invited != true
    })

    tx.guard_rule("an invitation's last sender is kept while it's waiting", true_sender)

    from_admins = inviters.all().values().all(id => rules.is_serving_admin(tx.members.get(id)))
    tx.guard_rule("a waiting invitation's last sender is still an admin", from_admins)

    // These rest on the invariants. Only state.tests skips their proofs.
    if not tx.skips_proof {
      proved require if before.is_valid() { after_closing }
      proved require if before.is_valid() { after.is_valid() }
      proved require every id: Text {
        if before.is_valid()
            and before.timelines.row(id) is none
            and timelines.row(id) is some(made) {
          fairness.is_fair(made, before, id)
        }
      }
    }
  }

  // These are true of all the rows. A release doesn't start on data that breaks one.
  fn invariants(before: State, after: State, edit checks: saved_state.Checks) {
    State { debriefs, accounts, timelines, .. } = after
    none_left = debriefs.all_changes(
      before.debriefs,
      (id, _, now) => now is not none or accounts.count_under(id) == 0,
    )
    checks.guard_rule("a discarded debrief leaves no account behind", none_left)

    once_each = debriefs.all_new_values(
      before.debriefs,
      debrief => debrief.crew,
      crew => rules.has_no_repeats(crew),
    )
    checks.guard_rule("nobody is on a crew twice", once_each)

    own_ids = debriefs.all_changes(
      before.debriefs,
      (_, _, now) => now is not some(debrief) or rules.has_own_ids(debrief),
    )
    checks.guard_rule("each event has an id of its own", own_ids)

    from_crew = accounts.all_changes(
      before.accounts,
      (key, _, _) => rules.is_from_crew(after, key.0, key.1),
    )
      and debriefs.all_changes(before.debriefs, (id, was, _) => {
        was is not some(debrief)
          or debrief.crew.all(member_id => rules.is_from_crew(after, id, member_id))
      })

    checks.guard_rule("an account is from the crew of a debrief that's been opened", from_crew)

    in_step = debriefs.all_changes(
      before.debriefs,
      (id, _, _) => rules.has_timeline_if_closed(after, id),
    )
      and timelines.all_changes(
        before.timelines,
        (id, _, _) => rules.has_timeline_if_closed(after, id),
      )
    checks.guard_rule("a debrief has a timeline just if it's closed", in_step)

    // At a start every row is new, so each has been tested.
    prove every id: Text {
      if checks.have_passed()
          and before.timelines.row(id) is none
          and timelines.row(id) is not none {
        rules.has_timeline_if_closed(after, id)
      }
    }

    prove every key: (Text, Text) {
      if checks.have_passed()
          and before.accounts.row(key) is none
          and accounts.row(key) is not none {
        rules.is_from_crew(after, key.0, key.1)
      }
    }

    proved require if before.is_valid() and checks.have_passed() { after.is_valid() }
  }
}

// What the invariants add up to, which the proofs about closing rest on.
pub spec fn State.is_valid(self) -> Bool {
  (every id: Text {
    if @debriefs.row(id) is some(debrief) {
      debrief.crew.all_distinct(member_id => member_id)
        and debrief.events.all_distinct(event => event.id)
        and every event in debrief.events { event.id < debrief.next_event_id }
    }
  })
    and (every id: Text {
      (@timelines.row(id) is not none) == (@debriefs.row(id)?.stage == :closed)
    })
    and every key: (Text, Text) {
      if @accounts.row(key) is some(account) {
        account.recollection.owner == key.1
          and @debriefs.row(key.0) is some(debrief)
          and debrief.stage is not :draft
          and debrief.crew.has(key.1)
      }
    }
}

pub proof fn new_state_is_valid() { claim State {}.is_valid() }
