// Proves that no reply shows what someone else's account says, who has one, or who else has asked
// for a topic. Nothing calls this.
//
// Each proof makes the same call on two sets of data that differ in other people's accounts and
// asks. Add one for each new export, or privacy.tests fails. secrets.tests also covers those that
// are exempt.
import calls { Edit, Seen }
import server/backend { Now, Staff, Tx, User }
import ../share/agenda { Finding, Standing }
import ../share/callout { Callout, LessonText, Stage }
import ../share/events { EventId }
import ../share/log_gaps { Gap }
import ../share/radio_log { RadioLog }
import ../share/ranks { Rank }
import ../share/recollection { Recollection }
import ./account { UserName }
import ./closing
import ./crew
import ./debriefs
import ./event_list { Entry, Listed }
import ./facilitating { Plan }
import ./fairness { is_author }
import ./lessons
import ./meeting
import ./people
import ./recalling
import ./reminding { Press }
import ./roles { Role }
import ./state { State }

// Two sets of data that `user` mustn't be able to tell apart. The user may have any role, and may
// be on any crew. `staff` is the same person or any other.
pub type Twins { user: User, staff: Staff, tx: Tx, first: State, second: State }
  claim @first.is_valid() and @second.is_valid()
  claim look_alike(@first, @second, @user.id)

// Other people's accounts may differ in any way, and may exist in just one of the two, so long as
// each debrief has as many handed in. So may their asks, so long as each topic has as many.
spec fn look_alike(first: State, second: State, viewer_id: Str) -> Bool {
  identical(second, State { ..first, accounts: second.accounts, asks: second.asks })
    and (every key: (Text, EventId) {
      first.askers(key.0, key.1).size == second.askers(key.0, key.1).size
        and first.askers(key.0, key.1).has(viewer_id) == second.askers(key.0, key.1).has(viewer_id)
    })
    and (every id: Text {
      identical(first.accounts.row((id, viewer_id)), second.accounts.row((id, viewer_id)))
    })
    and every id: Text {
      if first.debriefs.row(id) is some(debrief) {
        others_in(first, id, debrief.crew, viewer_id)
          == others_in(second, id, debrief.crew, viewer_id)
      }
    }
}

spec fn others_in(db: State, id: Str, members: [Text], viewer_id: Str) -> Int {
  members.count(member_id => member_id != viewer_id and is_author(member_id, db, id))
}

// The user's own account adds as much to one count as to the other.
proof fn own_part_agrees(twins: Twins, id: Text, members: [Text]) {
  claim members.count(member_id => twins.first.has_handed_in(id, member_id))
      - others_in(twins.first, id, members, twins.user.id)
    == members.count(member_id => twins.second.has_handed_in(id, member_id))
      - others_in(twins.second, id, members, twins.user.id)

  if members.size > 0 { own_part_agrees(twins, id, members[..members.size - 1]) }
}

proof fn counts_agree(twins: Twins, id: Text) {
  claim if twins.first.debriefs.row(id) is some(debrief) {
    twins.first.handed_in_count(id, debrief) == twins.second.handed_in_count(id, debrief)
  }

  if twins.first.debriefs.row(id) is some(debrief) { own_part_agrees(twins, id, debrief.crew) }
}

proof fn topics_agree(twins: Twins, id: Text) {
  claim identical(twins.first.topics_of(id), twins.second.topics_of(id))
  claim every event_id: EventId {
    identical(twins.first.standing(id, event_id), twins.second.standing(id, event_id))
  }
}

spec fn have_same_headway(twins: Twins, id: Text) -> Bool {
  if debriefs.headway_in(twins.first, id) returns one
      and debriefs.headway_in(twins.second, id) returns other {
    identical(one, other)
  }
}

proof fn headways_agree(twins: Twins, id: Text) {
  claim have_same_headway(twins, id)

  topics_agree(twins, id)
}

// Whether the secret was kept.
pub type Kept = ProofOnly<Bool>

// A refusal can give a secret away too.
type Outcome<T, E> = replied(T) | refused(E)

fn outcome<T, E>(call: fn() -> T fails E) -> Outcome<T, E> {
  :replied(call() catch failure { return :refused(failure) })
}

fn Twins.answer_alike<T, E>(self, query: fn(State) -> T fails E) -> Kept fails nothing {
  (one, other) = (outcome(() => query(@first)), outcome(() => query(@second)))
  proof_only(identical(one, other))
}

fn dry_run<T, E>(
  take db: State,
  take tx: Tx,
  mutation: fn(edit State, edit Tx) -> T fails E,
) -> (Outcome<T, E>, State, Tx) {
  reply = outcome(() => mutation(edit db, edit tx))
  (reply, db, tx)
}

// The two still look alike afterward, so no series of the user's calls tells them apart either.
fn Twins.change_alike<T, E>(self, mutation: fn(edit State, edit Tx) -> T fails E) -> Kept
    fails nothing {
  (one, first, _) = dry_run(copy @first, copy @tx, mutation)
  (other, second, _) = dry_run(copy @second, copy @tx, mutation)
  proof_only(identical(one, other) and look_alike(first, second, @user.id))
}

// ## Queries

pub fn my_name(twins: Twins) -> Kept {
  claim result

  twins.answer_alike(db => account.my_name(twins.user, db))
}

pub fn list_debriefs(twins: Twins) -> Kept {
  claim result

  prove every (id, debrief) in twins.first.debriefs.entries() {
    twins.first.handed_in_count(id, debrief) == twins.second.handed_in_count(id, debrief)
      and twins.first.has_handed_in(id, twins.user.id)
        == twins.second.has_handed_in(id, twins.user.id)
      and have_same_headway(twins, id)
  } by {
    counts_agree(twins, id)
    headways_agree(twins, id)
  }

  twins.answer_alike(db => debriefs.list(twins.user, db))
}

pub fn one_debrief(twins: Twins, id: Text) -> Kept {
  claim result

  proof counts_agree(twins, id)
  twins.answer_alike(db => debriefs.one(twins.user, db, id))
}

pub fn list_events(twins: Twins, id: Text) -> Kept {
  claim result

  twins.answer_alike(db => event_list.list(twins.staff, db, id))
}

pub fn list_log(twins: Twins, id: Text) -> Kept {
  claim result

  twins.answer_alike(db => event_list.log(twins.staff, db, id))
}

pub fn list_gaps(twins: Twins, id: Text) -> Kept {
  claim result

  twins.answer_alike(db => event_list.gaps(twins.staff, db, id))
}

pub fn own_account(twins: Twins, id: Text) -> Kept {
  claim result

  twins.answer_alike(db => recalling.mine(twins.user, db, id))
}

pub fn timeline_of(twins: Twins, id: Text) -> Kept {
  claim result

  twins.answer_alike(db => closing.timeline_of(twins.user, db, id))
}

pub fn list_lessons(twins: Twins, id: Text) -> Kept {
  claim result

  twins.answer_alike(db => lessons.list(twins.user, db, id))
}

pub fn agenda_items(twins: Twins, id: Text) -> Kept {
  claim result

  proof topics_agree(twins, id)
  twins.answer_alike(db => meeting.items(twins.user, db, id))
}

pub fn last_reminder(twins: Twins, id: Text) -> Kept {
  claim result

  twins.answer_alike(db => reminding.last_sent(twins.staff, db, id))
}

pub fn is_mail_stuck(twins: Twins, now: Now, id: Text) -> Kept {
  claim result

  twins.answer_alike(db => reminding.is_mail_stuck(twins.staff, db, now, id))
}

// ## Mutations

pub fn arrange(
  twins: Twins,
  id: Text,
  seen: Seen<Recollection>,
  arranged: Recollection,
  unconfirmed: List<Recollection>,
) -> Kept {
  claim result

  twins.change_alike(
    (db, _) => recalling.arrange(twins.user, edit db, id, seen, arranged, unconfirmed: unconfirmed)
  )
}

pub fn hand_in(twins: Twins, id: Text, seen: Seen<Recollection>) -> Kept {
  claim result

  twins.change_alike((db, _) => recalling.hand_in(twins.user, edit db, id, seen))
}

pub fn take_back(twins: Twins, id: Text) -> Kept {
  claim result

  twins.change_alike((db, _) => recalling.take_back(twins.user, edit db, id))
}

pub fn rename(twins: Twins, name: Edit<UserName>) -> Kept {
  claim result

  twins.change_alike((db, _) => account.rename(twins.user, edit db, name))
}

pub fn create(twins: Twins, details: Callout) -> Kept {
  claim result

  twins.change_alike((db, tx) => facilitating.create(twins.staff, edit db, edit tx, details))
}

pub fn correct(twins: Twins, id: Text, change: Edit<Callout>) -> Kept {
  claim result

  twins.change_alike((db, tx) => facilitating.correct(twins.staff, edit db, edit tx, id, change))
}

pub fn open(twins: Twins, id: Text, seen: Seen<Plan>) -> Kept {
  claim result

  twins.change_alike((db, _) => facilitating.open(twins.staff, edit db, id, seen))
}

pub fn discard(twins: Twins, id: Text, seen: Seen<Stage>) -> Kept {
  claim result

  twins.change_alike((db, _) => facilitating.discard(twins.staff, edit db, id, seen))
}

pub fn add_event(twins: Twins, id: Text, entry: Entry) -> Kept {
  claim result

  proof counts_agree(twins, id)
  twins.change_alike((db, _) => event_list.add(twins.staff, edit db, id, entry))
}

pub fn update_event(twins: Twins, id: Text, event_id: Int, change: Edit<Entry>) -> Kept {
  claim result

  twins.change_alike((db, _) => event_list.update(twins.staff, edit db, id, event_id, change))
}

pub fn remove_event(twins: Twins, id: Text, seen: Seen<Listed>) -> Kept {
  claim result

  twins.change_alike((db, _) => event_list.remove(twins.staff, edit db, id, seen))
}

pub fn add_to_crew(twins: Twins, id: Text, member_id: Text) -> Kept {
  claim result

  proof counts_agree(twins, id)
  twins.change_alike((db, tx) => crew.add(twins.staff, edit db, edit tx, id, member_id))
}

pub fn remove_from_crew(twins: Twins, id: Text, member_id: Text) -> Kept {
  claim result

  twins.change_alike((db, _) => crew.remove(twins.staff, edit db, id, member_id))
}

// This is `change_alike`, written out for a step that the prover needs halfway.
pub fn remind(twins: Twins, press: Press) -> Kept {
  claim result

  proof counts_agree(twins, press.id)
  (one, first, _) =
    dry_run(copy twins.first, copy twins.tx, (db, tx) => press.save(twins.staff, edit db, edit tx))
  (other, second, _) =
    dry_run(copy twins.second, copy twins.tx, (db, tx) => press.save(twins.staff, edit db, edit tx))
  prove (one is :replied(_)) == (other is :replied(_))
  proof_only(identical(one, other) and look_alike(first, second, twins.user.id))
}

pub fn add_lesson(twins: Twins, id: Text, text: LessonText, event_id: EventId?) -> Kept {
  claim result

  twins.change_alike(
    (db, tx) => lessons.add(twins.staff, edit db, edit tx, id, text, event_id: event_id)
  )
}

pub fn remove_lesson(twins: Twins, id: Text, lesson_id: Text) -> Kept {
  claim result

  twins.change_alike((db, _) => lessons.remove(twins.staff, edit db, id, lesson_id))
}

pub fn set_ask(twins: Twins, id: Text, event_id: EventId, is_asking: Bool) -> Kept {
  claim result

  twins.change_alike((db, _) => meeting.set_ask(twins.user, edit db, id, event_id, is_asking))
}

pub fn save_finding(
  twins: Twins,
  id: Text,
  event_id: EventId,
  seen: Seen<Standing>,
  finding: Finding,
) -> Kept {
  claim result

  twins.change_alike(
    (db, _) => meeting.save_finding(twins.staff, edit db, id, event_id, seen, finding)
  )
}

pub fn remove_finding(twins: Twins, id: Text, event_id: EventId, seen: Seen<Standing>) -> Kept {
  claim result

  twins.change_alike((db, _) => meeting.remove_finding(twins.staff, edit db, id, event_id, seen))
}

pub fn set_rank(twins: Twins, member_id: Text, rank: Rank) -> Kept {
  claim result

  twins.change_alike((db, _) => people.set_rank(twins.staff, edit db, member_id, rank))
}

pub fn withdraw(twins: Twins, member_id: Text) -> Kept {
  claim result

  twins.change_alike((db, tx) => people.withdraw(twins.staff, edit db, edit tx, member_id))
}

pub fn set_role(twins: Twins, member_id: Text, role: Role) -> Kept {
  claim result

  twins.change_alike((db, tx) => people.set_role(twins.staff, edit db, edit tx, member_id, role))
}

pub fn set_disabled(twins: Twins, member_id: Text, is_disabled: Bool) -> Kept {
  claim result

  twins.change_alike(
    (db, tx) => people.set_disabled(twins.staff, edit db, edit tx, member_id, is_disabled)
  )
}

// Only the reply is compared, since a timeline is meant to depend on what the accounts say.
// `closing.only_what_was_said_matters` shows that it doesn't depend on whose they are.
pub fn close(
  twins: Twins,
  id: Text,
  seen_count: Seen<Int>,
  seen_log: Seen<RadioLog>,
  confirmed: List<Gap>,
) -> Kept {
  claim result

  proof counts_agree(twins, id)
  twins.answer_alike(given => {
    dry_run(
      copy given,
      copy twins.tx,
      (db, tx) => closing.close(
        twins.staff,
        edit db,
        edit tx,
        id,
        seen_count,
        seen_log,
        confirmed: confirmed,
      ),
    ).0
  })
}
