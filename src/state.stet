// What the server saves. Rows are held in memory, and each change is synced to a log on disk before
// the reply is sent. rules.stet has the rules that a change has to pass.
import server/members
import server/private_rows { Private }
import server/saved_state
import server/store
import ../share/agenda { Finding, Standing }
import ../share/callout { Callout, LessonText, Stage }
import ../share/events { Event, EventId }
import ../share/radio_log { RadioLog }
import ../share/ranks { Rank }
import ../share/recollection { Recollection }
import ../share/timeline { Timeline }
import ../share/topics { Topic }
import ./roles { Role }
import ./rules

pub type UserName = Text
  where not it.is_blank() and it.char_count() <= 100, "Enter a name of up to 100 characters."

pub data Debrief {
  callout: Callout,
  stage: Stage = :draft,
  events: List<Event> = [],
  next_event_id: EventId = 1,
  crew: List<Text> = [],  // The ids of the members who attended.
}

pub fn Debrief.log(self) -> RadioLog { RadioLog(@callout.date, @events) }

// A member's account of a callout. It counts only once it's handed in.
pub data Account { recollection: Private<Recollection>, is_handed_in: Bool }

// A lesson may be tied to a topic of its debrief, by that topic's event.
pub data SavedLesson { text: LessonText, event_id: EventId? = none }

pub SavedLesson is store.Row {
  version = 2

  fn upgrade(take old: LessonText) -> SavedLesson { SavedLesson { text: old } }
}

pub type State {
  // By user id. Show these to others, and not email addresses.
  pub names: store.Table<Text, UserName> = store.Table(),
  pub ranks: store.Table<Text, Rank> = store.Table(),                   // by user id
  pub debriefs: store.Table<Text, Debrief> = store.Table(),             // by id
  pub accounts: store.Table<(Text, Text), Account> = store.Table(),     // by debrief and author
  pub timelines: store.Table<Text, Timeline> = store.Table(),           // by debrief
  pub lessons: store.Table<(Text, Text), SavedLesson> = store.Table(),  // by debrief and id

  // These go by debrief and the topic's event. `asks` has the ids of the members who have asked.
  pub asks: store.Table<(Text, EventId), Set<Text>> = store.Table(),
  pub findings: store.Table<(Text, EventId), Finding> = store.Table(),

  // When each debrief's last reminder was pressed. Whom it went to isn't kept.
  pub reminders: store.Table<Text, Moment> = store.Table(),

  // The same time, for as long as that press's receipt has been neither sent nor dropped.
  pub held_receipts: store.Table<Text, Moment> = store.Table(),

  // The id of whoever last sent each waiting invitation, by the invitee's id. One that an earlier
  // release sent has no row.
  pub inviters: store.Table<Text, Text> = store.Table(),
}

pub State is store.Tables

pub fn State.has_handed_in(self, id: Str, member_id: Str) -> Bool {
  @accounts.get((id, member_id))?.is_handed_in else false
}

pub fn State.handed_in_count(self, id: Str, debrief: Debrief) -> Int {
  debrief.crew.count(member_id => @has_handed_in(id, member_id))
}

// A debrief has none until it's closed.
pub fn State.topics_of(self, id: Str) -> List<Topic> {
  @timelines.read(id, merged => topics.find(merged)) else []
}

pub fn State.has_topic(self, id: Str, event_id: EventId) -> Bool {
  @topics_of(id).any(topic => topic.event.id == event_id)
}

pub fn State.askers(self, id: Str, event_id: EventId) -> Set<Text> {
  @asks.get((id, event_id)) else Set<Text>()
}

pub fn State.standing(self, id: Str, event_id: EventId) -> Standing {
  Standing { finding: @findings.get((id, event_id)), ask_count: @askers(id, event_id).size }
}

pub const database = saved_state.Database<State>.new()

// Users sign in with an email address that they've shown is theirs. Their session is in a cookie.
pub const store_options: saved_state.Options = saved_state.Options {
  members: members.Options {
    token_transport: :cookie,
    names: :confirmed_emails,
    // So that an admin who leaves can be removed by another. Any admin can then demote or disable
    // the rest.
    top_role: Role.admin.rank(),
  },
}

pub State is saved_state.Stored {
  keeps_members = true
  keeps_jobs = true
  staff_role = Role.facilitator.rank()  // The lowest rank for an export that takes `Staff`.

  // This runs after every change, whichever mutation or job made it.
  fn rules(before: State, after: State, edit tx: saved_state.Tx) {
    // A new table won't compile until it's listed here. Give it a rule in rules.stet.
    State {
      names: _,
      ranks: _,
      debriefs: _,
      accounts: _,
      timelines: _,
      lessons: _,
      asks: _,
      findings: _,
      reminders: _,
      held_receipts: _,
      inviters: _,
    } = after

    rules.check_people_change(before, after, edit tx)
    rules.check_debrief_change(before, after, edit tx)
    rules.check_account_change(before, after, edit tx)
    rules.check_closing_change(before, after, edit tx)
    rules.check_meeting_change(before, after, edit tx)
    rules.check_reminder_change(before, after, edit tx)
    if not tx.skips_proof {
      proved require if before.is_valid() { after.is_valid() }
    }
  }

  // These are true of all the rows. A release doesn't start on data that breaks one.
  fn invariants(before: State, after: State, edit checks: saved_state.Checks) {
    rules.check_debrief_rows(before, after, edit checks)
    rules.check_account_rows(before, after, edit checks)
    rules.check_closing_rows(before, after, edit checks)

    // At a start every row is new, so each has been tested.
    prove every id: Text {
      if checks.have_passed()
          and before.timelines.row(id) is none
          and after.timelines.row(id) is not none {
        rules.has_timeline_if_closed(after, id)
      }
    }

    prove every key: (Text, Text) {
      if checks.have_passed()
          and before.accounts.row(key) is none
          and after.accounts.row(key) is not none {
        rules.is_from_crew(after, key.0, key.1)
      }
    }

    proved require if before.is_valid() and checks.have_passed() { after.is_valid() }
  }
}

// What the invariants add up to, which the proofs about closing rest on.
pub spec fn State.is_valid(self) -> Bool {
  (every id: Text {
    if @debriefs.row(id) is some(debrief) {
      debrief.crew.all_distinct(member_id => member_id)
        and debrief.events.all_distinct(event => event.id)
        and every event in debrief.events { event.id < debrief.next_event_id }
    }
  })
    and (every id: Text {
      (@timelines.row(id) is not none) == (@debriefs.row(id)?.stage == :closed)
    })
    and every key: (Text, Text) {
      if @accounts.row(key) is some(account) {
        account.recollection.owner == key.1
          and @debriefs.row(key.0) is some(debrief)
          and debrief.stage is not :draft
          and debrief.crew.has(key.1)
      }
    }
}

pub proof fn new_state_is_valid() { claim State {}.is_valid() }
