// These tests break each rule in `State.rules` on purpose. The mutations never do, so nothing else
// would notice if a rule were weakened or removed. The same works for a rule that you add.

import time
import ../share/recollection { lettered }

fn shed_fire() -> Debrief {
  date = time.Date { year: 2027, month: 2, day: 26 }
  Debrief {
    callout: Callout { title: "Shed fire", date, place: "" },
    stage: :open,
    events: lettered("ab"),
    crew: ["ann", "bo", "cy", "di"],
  }
}

// Returns whether the rules let `user_id` make this edit, starting from a State with one
// debrief.
fn is_allowed(
  user_id: Str,
  role: Int = 0,
  stage: Stage = :open,
  make_edit: fn(edit State),
) -> Bool {
  var before = State {}
  before.debriefs.insert("shed", Debrief { ..shed_fire(), stage })
  if stage is :closed { close(edit before, 3) }
  for author_id in ["ann", "bo", "cy"] { put_account(edit before, author_id) }
  var after = copy before, tx = saved_state.fake_tx(user_id, Moment.epoch(), role)
  make_edit(edit after)
  saved_state.run_rules(before, after, edit tx)
  tx.broken_rule is none  // It's an Error, whose text() is the rule's message, or else its name.
}

test "only a facilitator can set someone else's name" {
  expect is_allowed("ann", current => current.names.put("ann", "Ann"))
  expect not is_allowed("bo", current => current.names.put("ann", "Ann"))
  expect is_allowed("bo", Role.facilitator.rank(), current => current.names.put("ann", "Ann"))
}

test "only a facilitator changes a debrief" {
  expect is_allowed(
    "fay",
    Role.facilitator.rank(),
    current => current.debriefs.put("new", shed_fire()),
  )
  expect not is_allowed("ann", current => current.debriefs.put("new", shed_fire()))
  expect not is_allowed("ann", current => current.debriefs.remove("shed"))
}

test "only a facilitator records a rank" {
  expect is_allowed("fay", Role.facilitator.rank(), current => current.ranks.put("ann", :captain))
  expect not is_allowed("ann", current => current.ranks.put("ann", :captain))
}

fn may_edit_debrief(make_edit: fn(edit Debrief)) -> Bool {
  is_allowed("fay", Role.facilitator.rank(), current => {
    _ = current.debriefs.update("shed", make_edit)
  })
}

test "an open debrief keeps its events' wording and its crew" {
  expect may_edit_debrief(debrief => { debrief.events = lettered("abc") })
  expect may_edit_debrief(debrief => { debrief.events[0].logged_at = 60 })
  expect may_edit_debrief(debrief => debrief.crew.push("ed"))
  expect not may_edit_debrief(debrief => { debrief.events[0].label = "Reworded" })
  expect not may_edit_debrief(debrief => debrief.events.truncate(1))
  expect not may_edit_debrief(debrief => debrief.crew.truncate(3))
  expect not may_edit_debrief(debrief => { debrief.stage = :draft })
}

fn account_by(author_id: Str) -> Account {
  Account { recollection: Private(author_id, Recollection {}), is_handed_in: true }
}

fn put_account(edit current: State, author_id: Str) {
  current.accounts.put(("shed", author_id), account_by(author_id))
}

test "only its author changes an account, and only if they were on the crew" {
  expect is_allowed("di", current => put_account(edit current, "di"))
  expect not is_allowed("ed", current => put_account(edit current, "ed"))
  expect not is_allowed("di", current => current.accounts.put(("shed", "di"), account_by("bo")))
  expect not is_allowed("bo", Role.admin.rank(), current => put_account(edit current, "di"))
  expect not is_allowed(
    "bo",
    Role.admin.rank(),
    current => current.accounts.remove(("shed", "ann")),
  )
}

fn put_timeline(edit current: State, account_count: Int) {
  current.timelines.put("shed", Timeline { ..timeline.merge(lettered("ab"), []), account_count })
}

fn close(edit current: State, account_count: Int) {
  current.debriefs.put("shed", Debrief { ..shed_fire(), stage: :closed })
  put_timeline(edit current, account_count)
}

test "a timeline is made only at closing, from enough accounts" {
  admin = Role.admin.rank()
  expect is_allowed("fay", admin, current => close(edit current, 3))
  expect not is_allowed("fay", admin, current => close(edit current, 2))
  expect not is_allowed("fay", admin, current => put_timeline(edit current, 3))
  expect not is_allowed("fay", admin, :draft, current => close(edit current, 3))
}

fn discard(edit current: State) {
  current.debriefs.remove("shed")
  for author_id in ["ann", "bo", "cy"] { current.accounts.remove(("shed", author_id)) }
}

test "a closed debrief, its accounts and its timeline never change" {
  admin = Role.admin.rank()
  expect not is_allowed("di", admin, :closed, current => put_account(edit current, "di"))
  expect not is_allowed("di", admin, :closed, current => current.debriefs.put("shed", shed_fire()))
  expect not is_allowed("di", admin, :closed, discard)
  expect not is_allowed("di", admin, :closed, current => put_timeline(edit current, 4))
}

fn add_lesson(edit current: State) { current.lessons.put(("shed", "1"), "Check the power.") }

test "only a facilitator records lessons, and only after closing" {
  facilitator = Role.facilitator.rank()
  expect is_allowed("fay", facilitator, :closed, add_lesson)
  expect not is_allowed("fay", facilitator, :open, add_lesson)
  expect not is_allowed("ann", Role.member.rank(), :closed, add_lesson)
}

test "a discarded debrief leaves no account behind" {
  facilitator = Role.facilitator.rank()
  expect not is_allowed("fay", facilitator, current => current.debriefs.remove("shed"))
  expect is_allowed("fay", facilitator, discard)
}
