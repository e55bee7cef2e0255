// The brigade and the callout that most scenes use, and the steps from a draft to a timeline.
import calls { Edit, ExportCall, Seen }
import time
import server/scenarios { TestClient, wait }
import ../share/callout { Callout }
import ../share/events { Day, EventId }
import ../share/radio_log { RadioLog }
import ../share/recollection { Recollection, Sequence }
import ../share/timeline { Timeline }
import ./account { signed_in }
import ./closing
import ./crew
import ./debriefs
import ./event_list { Entry }
import ./facilitating { Plan }
import ./people { id_of, invited }
import ./recalling

pub const shed_fire = Callout {
  title: "Shed fire",
  date: time.Date { year: 2027, month: 2, day: 26 },
  place: "Mill Road",
}

// The events' ids, which go by the order in which they're listed.
pub const paged = 1
pub const on_scene = 2
pub const power_off = 3
pub const water_on = 4
pub const roof_falls = 5

pub const entries: List<Entry> = [
  Entry { label: "Paged", clock: "23:58" },
  Entry { label: "On scene", clock: "00:06", day: 1 },
  Entry { label: "Power off" },
  Entry { label: "Water on" },
  Entry { label: "Roof falls" },
]

// The second is on the wrong day, which leaves a long gap.
pub const past_midnight: List<Entry> = [
  Entry { label: "Pagers", clock: "23:58" },
  Entry { label: "Water on", clock: "00:20" },
]

// Fay facilitates the debrief that has this id, and the other three are its crew.
pub data Brigade { id: Text, fay: TestClient, ann: TestClient, bo: TestClient, cy: TestClient }

pub fn with_draft(callout: Callout = shed_fire, listed: [Entry] = entries) -> Brigade {
  (fay, _) = invited("fay", :facilitator)
  ((ann, ann_id), (bo, bo_id), (cy, cy_id)) = (invited("ann"), invited("bo"), invited("cy"))
  id = draft(fay, callout, listed, [cy_id, ann_id, bo_id])
  Brigade { id, fay, ann, bo, cy }
}

pub fn with_open_debrief() -> Brigade {
  brigade = with_draft()
  open(brigade.fay, brigade.id)
  brigade
}

pub fn draft(facilitator: TestClient, callout: Callout, listed: [Entry], crew_ids: [Text]) -> Text {
  id = facilitator.send(Server.facilitating.create(callout))
  for entry in listed { facilitator.send(Server.event_list.add(id, entry)) }
  for member_id in crew_ids { facilitator.send(Server.crew.add(id, member_id)) }
  id
}

// Opens a second debrief of the shed fire, with the same crew as the first, and returns its id.
pub fn open_another(facilitator: TestClient, id: Str) -> Text {
  other_id = draft(facilitator, shed_fire, entries, crew_of(facilitator, id))
  open(facilitator, other_id)
  other_id
}

pub fn crew_of(member: TestClient, id: Str) -> List<Text> {
  member.send(Server.debriefs.one(id)).crew.map(it => it.id)
}

pub fn plan_of(facilitator: TestClient, id: Str) -> Seen<Plan> {
  labels = facilitator.send(Server.event_list.list(id)).map(listed => Text(listed.entry.label))
  Seen.of(Plan { labels: Set.of(labels), crew: Set.of(crew_of(facilitator, id)) })
}

pub fn open(facilitator: TestClient, id: Str) {
  facilitator.send(Server.facilitating.open(id, plan_of(facilitator, id)))
}

// Invites someone, and adds them to the crew.
pub fn latecomer(facilitator: TestClient, id: Str, name: Str) -> TestClient {
  (member, member_id) = invited(name)
  facilitator.send(Server.crew.add(id, member_id))
  member
}

// Adds someone to the crew who has been invited, but hasn't accepted.
pub fn add_invitee(facilitator: TestClient, id: Str, name: Str) {
  signed_in("admin").send(Server.people.invite(name, "{name}@example.com", :member))
  facilitator.send(Server.crew.add(id, id_of(facilitator, name)))
  wait(5s)  // for the invitation's own mail
}

// The shed fire, with Di as the fourth of its crew.
pub fn with_crew_of_four() -> (Brigade, TestClient) {
  shed = with_open_debrief()
  di = latecomer(shed.fay, shed.id, "di")
  (shed, di)
}

pub fn seen_account(member: TestClient, id: Str) -> Seen<Recollection> {
  Seen.of(member.send(Server.recalling.mine(id)).recollection)
}

pub fn arrange(member: TestClient, id: Str, sequences: List<Sequence>) {
  member.send(Server.recalling.arrange(id, seen_account(member, id), Recollection { sequences }))
}

pub fn hand_in(member: TestClient, id: Str, sequences: List<Sequence>) {
  arrange(member, id, sequences)
  member.send(Server.recalling.hand_in(id, seen_account(member, id)))
}

pub fn hand_in_all(members: [TestClient], id: Str) {
  for member in members { hand_in(member, id, [[paged, water_on]]) }
}

// Ann has the water on before the power was off, which the other two outweigh. Cy has the roof down
// before the page, which would put it before the water, by way of the log. No tie matters.
pub fn with_three_accounts() -> Brigade {
  brigade = with_open_debrief()
  hand_in(brigade.ann, brigade.id, [[on_scene, water_on, power_off, roof_falls]])
  hand_in(brigade.bo, brigade.id, [[on_scene, power_off, water_on, roof_falls]])
  hand_in(brigade.cy, brigade.id, [[on_scene, power_off, water_on], [roof_falls, paged]])
  brigade
}

// The open debrief of a callout on 1 December.
pub fn in_december(listed: [Entry] = entries) -> Brigade {
  date = time.Date { year: 2026, month: 12, day: 1 }
  brigade = with_draft(Callout { ..shed_fire, date }, listed)
  open(brigade.fay, brigade.id)
  brigade
}

// The same, once its crew have handed in one sequence each.
pub fn with_log(listed: [Entry], said: [Sequence]) -> Brigade {
  brigade = in_december(listed)
  for at, member in [copy brigade.ann, copy brigade.bo, copy brigade.cy] {
    hand_in(member, brigade.id, [said[at]])
  }

  brigade
}

pub fn lettered(letters: Str) -> List<Entry> {
  letters.bytes.map(letter => Entry { label: "{Char(letter)}" })
}

// The ids of those events, where "BA" is B and then A.
pub fn sequence_of(letters: Str) -> Sequence { letters.bytes.map(letter => Int(letter) - 'A' + 1) }

// This is `with_log`, for sequences that are written as letters.
pub fn with_accounts(listed: [Entry], said: [Str]) -> Brigade {
  with_log(listed, said.map(sequence_of))
}

// The call that gives an event another log time, or with a blank clock takes its time away.
pub fn retiming(
  facilitator: TestClient,
  id: Str,
  event_id: EventId,
  clock: Str,
  day: Day = 0,
) -> ExportCall<Entry> {
  was = facilitator.send(Server.event_list.list(id)).first_where(it => it.id == event_id)?.entry
    else panic("it's listed")
  Server.event_list.update(id, event_id, Edit.of(was, Entry { ..was, clock, day }))
}

pub fn retime(facilitator: TestClient, id: Str, event_id: EventId, clock: Str, day: Day = 0) {
  _ = facilitator.send(retiming(facilitator, id, event_id, clock, day: day))
}

pub fn correct(facilitator: TestClient, id: Str, make_edit: fn(edit Callout)) {
  was = facilitator.send(Server.debriefs.one(id)).summary.callout
  var corrected = copy was
  make_edit(edit corrected)
  _ = facilitator.send(Server.facilitating.correct(id, Edit.of(was, corrected)))
}

pub fn seen_log(facilitator: TestClient, id: Str) -> Seen<RadioLog> {
  Seen.of(facilitator.send(Server.event_list.log(id)))
}

// This confirms any long gaps in the log.
pub fn close(facilitator: TestClient, id: Str) {
  count = facilitator.send(Server.debriefs.one(id)).summary.account_count
  gaps = facilitator.send(Server.event_list.gaps(id))
  facilitator.send(
    Server.closing.close(id, Seen.of(count), seen_log(facilitator, id), confirmed: gaps)
  )
}

pub fn timeline_for(member: TestClient, id: Str) -> Timeline {
  member.send(Server.closing.timeline_of(id)) else panic("it's closed")
}
