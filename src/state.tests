// These tests break each rule in rules.stet on purpose. The mutations never do, so nothing else
// would notice if a rule were weakened or removed.

import time
import ../share/events { exactly }
import ../share/recollection { lettered }
import ../share/timeline { merged }

fn shed_fire() -> Debrief {
  date = time.Date { year: 2027, month: 2, day: 26 }
  Debrief {
    callout: Callout { title: "Shed fire", date, place: "" },
    stage: :open,
    events: lettered("ab"),
    next_event_id: 200,
    crew: ["ann", "bo", "cy", "di"],
  }
}

const facilitator = Role.facilitator.rank()
const admin = Role.admin.rank()

// A State with one debrief. Unless that's a draft, three of its crew have handed in an account.
fn state_at(stage: Stage) -> State {
  var current = State {}
  current.debriefs.insert("shed", Debrief { ..shed_fire(), stage })
  if stage is :draft { return current }
  for author_id in ["ann", "bo", "cy"] { put_account(edit current, author_id) }
  if stage is :closed { close(edit current, 3) }
  current
}

// Returns the first rule that `user_id` would break by this edit. The tests name the rule, since
// another may stand in for one that has been weakened.
fn broken_from(before: State, user_id: Str, role: Int, make_edit: fn(edit State)) -> Text? {
  var after = copy before, tx = saved_state.fake_tx(user_id, Moment.epoch(), role)
  make_edit(edit after)
  saved_state.run_rules(before, after, edit tx)
  tx.broken_rule.map(rule => "{rule.text()}")
}

fn broken_by(
  user_id: Str,
  role: Int = 0,
  stage: Stage = :open,
  make_edit: fn(edit State),
) -> Text? {
  broken_from(state_at(stage), user_id, role, make_edit)
}

test "only an admin can set someone else's name" {
  expect broken_by("ann", current => current.names.put("ann", "Ann")) is none
  expect broken_by("bo", each(0, facilitator), current => current.names.put("ann", "Ann"))
    == "only an admin can set someone else's name"
  expect broken_by("bo", admin, current => current.names.put("ann", "Ann")) is none
}

test "only a facilitator changes a debrief" {
  rule = "only a facilitator changes a debrief"
  expect broken_by("fay", facilitator, current => current.debriefs.put("new", shed_fire())) is none
  expect broken_by("ann", current => current.debriefs.put("new", shed_fire())) == rule
  expect broken_by("ann", current => current.debriefs.remove("shed")) == rule
}

test "only a facilitator records a rank" {
  expect broken_by("fay", facilitator, current => current.ranks.put("ann", :captain)) is none
  expect broken_by("ann", current => current.ranks.put("ann", :captain))
    == "only a facilitator records a rank"
}

fn broken_by_editing(stage: Stage = :open, make_edit: fn(edit Debrief)) -> Text? {
  broken_by("fay", facilitator, stage, current => {
    _ = current.debriefs.update("shed", make_edit)
  })
}

test "an open debrief keeps its events' wording and its crew" {
  rule = "an open debrief keeps its wording and its crew"
  expect broken_by_editing(debrief => { debrief.events[0].logged_at = exactly(60) }) is none
  expect broken_by("al", admin, add_ed) is none
  expect broken_by_editing(debrief => { debrief.events[0].label = "Reworded" }) == rule
  expect broken_by_editing(debrief => debrief.events.truncate(1)) == rule
  expect broken_by_editing(debrief => debrief.crew.truncate(3)) == rule
  expect broken_by_editing(debrief => { debrief.stage = :draft }) == rule
}

test "an event is added only while no account is in" {
  (stage, is_handed_in) = each((Stage.draft, false), (Stage.open, false), (Stage.open, true))
  var before = state_at(:draft)
  _ = before.debriefs.update("shed", debrief => { debrief.stage = stage })
  if stage is :open {
    before.accounts.put(("shed", "di"), Account { ..account_by("di"), is_handed_in })
  }

  broken = broken_from(before, "fay", facilitator, current => {
    _ = current.debriefs.update("shed", debrief => { debrief.events = lettered("abc") })
  })

  rule: Text = "every account that's in was given of the same events"
  expect broken == if is_handed_in { some(rule) } else { none }
}

fn add_ed(edit current: State) {
  _ = current.debriefs.update("shed", debrief => debrief.crew.push("ed"))
}

test "only an admin adds crew while an account is in" {
  (role, is_handed_in) = (each(facilitator, admin), each(false, true))
  var before = State {}
  before.debriefs.insert("shed", shed_fire())
  before.accounts.put(("shed", "di"), Account { ..account_by("di"), is_handed_in })
  rule: Text = "only an admin adds crew while an account is in"
  expect broken_from(before, "fay", role, add_ed)
    == if is_handed_in and role == facilitator { some(rule) } else { none }
}

test "nobody is on a crew twice" {
  expect broken_by_editing(each(:draft, :open), debrief => debrief.crew.push("bo"))
    == "nobody is on a crew twice"
}

test "each event has an id of its own" {
  rule = "each event has an id of its own"
  expect broken_by_editing(:draft, debrief => { debrief.events = lettered("aba") }) == rule
  expect broken_by_editing(debrief => { debrief.next_event_id = debrief.events[1].id }) == rule
}

// The other rules stop any change from making such an account, so this starts with one.
test "an account is from the crew of a debrief that's been opened" {
  (stage, owner_id) = each((Stage.draft, "ann"), (Stage.open, "bo"))
  var before = state_at(stage)
  before.accounts.put(("shed", "ann"), account_by(owner_id))
  expect broken_from(before, "al", admin, add_ed)
    == "an account is from the crew of a debrief that's been opened"
}

fn account_by(author_id: Str) -> Account {
  Account { recollection: Private(author_id, Recollection {}), is_handed_in: true }
}

fn put_account(edit current: State, author_id: Str) {
  current.accounts.put(("shed", author_id), account_by(author_id))
}

const only_its_author = "only its author changes an account, and only while it's open"

test "only its author changes an account, and only if they were on the crew" {
  expect broken_by("di", current => put_account(edit current, "di")) is none
  for broken in [
    broken_by("ed", current => put_account(edit current, "ed")),
    broken_by("di", current => current.accounts.put(("shed", "di"), account_by("bo"))),
    broken_by("di", stage: :draft, current => put_account(edit current, "di")),
    broken_by("bo", admin, current => put_account(edit current, "di")),
    broken_by("bo", admin, current => current.accounts.remove(("shed", "ann"))),
  ] {
    expect broken == only_its_author
  }
}

fn put_timeline(edit current: State, account_count: Int) {
  current.timelines.put("shed", Timeline { ..timeline.merge(lettered("ab"), []), account_count })
}

fn close(edit current: State, account_count: Int) {
  current.debriefs.put("shed", Debrief { ..shed_fire(), stage: :closed })
  put_timeline(edit current, account_count)
}

test "a timeline is made only at closing, from enough accounts" {
  rule = "a timeline is made only at closing, from enough accounts"
  expect broken_by("fay", admin, current => close(edit current, 3)) is none
  expect broken_by("fay", admin, current => close(edit current, 2)) == rule
  expect broken_by("fay", admin, current => put_timeline(edit current, 3)) == rule
  expect broken_by("fay", admin, :draft, current => close(edit current, 3)) == rule
}

test "a debrief doesn't close without a timeline" {
  expect broken_by_editing(each(:draft, :open), debrief => { debrief.stage = :closed })
    == "a debrief has a timeline just if it's closed"
}

fn broken_by_closing_with(tamper: fn(edit Timeline)) -> Text? {
  broken_by("fay", admin, current => {
    close(edit current, 3)
    _ = current.timelines.update("shed", tamper)
  })
}

test "a timeline has its debrief's events, log times and number of accounts" {
  for broken in [
    broken_by_closing_with(made => { made.events = lettered("a") }),
    broken_by_closing_with(made => { made.events = lettered("aa") }),
    broken_by_closing_with(made => { made.events = lettered("abc") }),
    broken_by_closing_with(made => { made.events[0].label = "Reworded" }),
    broken_by_closing_with(made => { made.events[0].logged_at = exactly(60) }),
    broken_by_closing_with(made => { made.account_count = 4 }),
  ] {
    expect broken == "a timeline has its debrief's events, log times and number of accounts"
  }

  expect broken_by_closing_with(made => made.events.reverse()) is none
}

test "closing changes nothing else about a debrief" {
  retimed = broken_by("fay", admin, current => {
    close(edit current, 3)
    _ = current.debriefs.update("shed", debrief => { debrief.events[0].logged_at = exactly(60) })
    _ = current.timelines.update("shed", made => { made.events[0].logged_at = exactly(60) })
  })

  expect retimed == "closing changes nothing else about a debrief"
}

fn discard(edit current: State) {
  current.debriefs.remove("shed")
  for author_id in ["ann", "bo", "cy"] { current.accounts.remove(("shed", author_id)) }
}

test "a closed debrief, its accounts and its timeline never change" {
  rule = "a closed debrief and its timeline never change"
  expect broken_by("di", admin, :closed, current => put_account(edit current, "di"))
    == only_its_author
  expect broken_by("di", admin, :closed, current => current.debriefs.put("shed", shed_fire()))
    == rule
  expect broken_by("di", admin, :closed, discard) == rule
  expect broken_by("di", admin, :closed, current => put_timeline(edit current, 4)) == rule
}

fn add_lesson(edit current: State) {
  current.lessons.put(("shed", "1"), SavedLesson { text: "Check the power." })
}

test "only a facilitator records lessons, and only after closing" {
  rule = "only a facilitator records lessons, and only after closing"
  expect broken_by("fay", facilitator, :closed, add_lesson) is none
  expect broken_by("fay", facilitator, :open, add_lesson) == rule
  expect broken_by("ann", Role.member.rank(), :closed, add_lesson) == rule
}

const event_a: EventId = 'a'
const event_b: EventId = 'b'

// A closed debrief whose one topic is event a's, which Ann has asked for.
fn state_with_topic() -> State {
  var current = state_at(:closed)
  current.timelines.put("shed", merged("ab", ["ab", "ab", "ba"]))
  put_asks(edit current, ["ann"])
  current
}

fn put_asks(edit current: State, member_ids: [Text], event_id: EventId = event_a) {
  current.asks.put(("shed", event_id), Set.of(member_ids))
}

fn broken_in_meeting(user_id: Str, role: Int = 0, make_edit: fn(edit State)) -> Text? {
  broken_from(state_with_topic(), user_id, role, make_edit)
}

test "only its member changes an ask, unless a finding clears it" {
  expect broken_in_meeting("ed", current => put_asks(edit current, ["ann", "ed"])) is none
  expect broken_in_meeting("ann", current => put_asks(edit current, [])) is none
  for broken in [
    broken_in_meeting("ed", admin, current => put_asks(edit current, ["ann", "bo"])),
    broken_in_meeting("ed", admin, current => put_asks(edit current, ["ed"])),
    broken_in_meeting("ed", admin, current => current.asks.remove(("shed", event_a))),
  ] {
    expect broken == "only its member changes an ask, unless a finding clears it"
  }
}

test "an ask, a finding or a tied lesson is about a closed debrief's topic" {
  rule = "an ask, a finding or a tied lesson is about a closed debrief's topic"
  expect broken_by("ann", current => put_asks(edit current, ["ann"])) == rule
  expect broken_in_meeting("ann", current => put_asks(edit current, ["ann"], event_b)) == rule
  expect broken_by("fay", facilitator, current => put_finding(edit current)) == rule
  expect broken_in_meeting("fay", facilitator, current => put_finding(edit current, event_b))
    == rule
  expect broken_in_meeting("fay", facilitator, current => tie_lesson(edit current, event_a)) is none
  expect broken_in_meeting("fay", facilitator, current => tie_lesson(edit current, event_b)) == rule
}

fn tie_lesson(edit current: State, event_id: EventId) {
  current.lessons.put(("shed", "1"), SavedLesson { text: "Check the power.", event_id })
}

fn put_finding(edit current: State, event_id: EventId = event_a) {
  current.findings.put(("shed", event_id), Finding { outcome: :stands })
}

test "only a facilitator records a finding, or clears asks by one" {
  expect broken_in_meeting("bo", current => put_finding(edit current))
    == "only a facilitator records a finding"
  role = each(0, facilitator)
  broken = broken_in_meeting("bo", role, current => {
    put_finding(edit current)
    current.asks.remove(("shed", event_a))
  })

  rule: Text = "only its member changes an ask, unless a finding clears it"
  expect broken == if role == facilitator { none } else { some(rule) }
}

test "a discarded debrief leaves no account behind" {
  expect broken_by("fay", facilitator, current => current.debriefs.remove("shed"))
    == "a discarded debrief leaves no account behind"
  expect broken_by("fay", facilitator, discard) is none
}

fn press(edit current: State) {
  current.reminders.put("shed", Moment.epoch())
  current.held_receipts.put("shed", Moment.epoch())
}

test "a press holds a receipt, which only its job lets go" {
  var pressed = state_at(:open)
  press(edit pressed)
  expect broken_from(pressed, "", 0, current => current.held_receipts.remove("shed")) is none
  for broken in [
    broken_by("fay", facilitator, current => current.reminders.put("shed", Moment.epoch())),
    broken_by("", current => current.held_receipts.put("shed", Moment.epoch())),
    broken_from(pressed, "al", admin, current => current.held_receipts.remove("shed")),
  ] {
    expect broken == "a press holds a receipt, which only its job lets go"
  }
}

test "only a facilitator sends a reminder, and only while it's open" {
  rule: Text = "only a facilitator sends a reminder, and only while it's open"
  (role, stage) = (each(0, facilitator), each(Stage.draft, Stage.open, Stage.closed))
  broken = broken_by("fay", role, stage, current => press(edit current))
  expect broken == if role == facilitator and stage is :open { none } else { some(rule) }
}

fn broken_after_reminder(age: Duration, make_edit: fn(edit State)) -> Text? {
  var before = state_at(:open)
  before.reminders.put("shed", Moment.epoch() - age)
  broken_from(before, "fay", facilitator, make_edit)
}

test "a debrief's reminders are 24 hours apart" {
  now = Moment.epoch()
  expect broken_after_reminder(24h, current => press(edit current)) is none
  for broken in [
    broken_after_reminder(24h - 1ms, current => current.reminders.put("shed", now)),
    broken_after_reminder(48h, current => current.reminders.put("shed", now - 24h)),
    broken_after_reminder(1h, current => current.reminders.remove("shed")),
  ] {
    expect broken == "a debrief's reminders are 24 hours apart"
  }
}

// A test's Tx has no members, so here nobody is an admin.
test "a waiting invitation has its true sender, who is still an admin" {
  expect broken_by("al", admin, current => current.inviters.put("zed", "bea"))
    == "an invitation's last sender is kept while it's waiting"
  var before = State {}
  before.inviters.put("zed", "al")
  expect broken_from(before, "bea", admin, _ => {})
    == "a waiting invitation's last sender is still an admin"
  expect broken_from(before, "bea", admin, current => current.inviters.remove("zed")) is none
}
