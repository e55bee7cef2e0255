// The brigade and the callout that most scenes use.
import calls { Seen }
import time
import server/scenarios { TestClient }
import ../share/callout { Callout }
import ../share/radio_log { RadioLog }
import ../share/recollection { Recollection, Sequence }
import ./closing
import ./crew
import ./debriefs
import ./event_list { Entry }
import ./facilitating { Plan, shed_fire }
import ./people { invited }
import ./recalling

// The events' ids, which go by the order in which they're listed.
pub const paged = 1
pub const on_scene = 2
pub const power_off = 3
pub const water_on = 4
pub const roof_falls = 5

pub const entries: List<Entry> = [
  Entry { label: "Paged", clock: "23:58" },
  Entry { label: "On scene", clock: "00:06", day: 1 },
  Entry { label: "Power off" },
  Entry { label: "Water on" },
  Entry { label: "Roof falls" },
]

// Fay facilitates the debrief that has this id, and the other three are its crew.
pub data Brigade { id: Text, fay: TestClient, ann: TestClient, bo: TestClient, cy: TestClient }

pub fn with_draft(callout: Callout = shed_fire, listed: [Entry] = entries) -> Brigade {
  (fay, _) = invited("fay", :facilitator)
  ((ann, ann_id), (bo, bo_id), (cy, cy_id)) = (invited("ann"), invited("bo"), invited("cy"))
  id = draft(fay, callout, listed, [cy_id, ann_id, bo_id])
  Brigade { id, fay, ann, bo, cy }
}

pub fn with_open_debrief() -> Brigade {
  brigade = with_draft()
  open(brigade.fay, brigade.id)
  brigade
}

pub fn draft(facilitator: TestClient, callout: Callout, listed: [Entry], crew_ids: [Text]) -> Text {
  id = facilitator.send(Server.facilitating.create(callout))
  for entry in listed { facilitator.send(Server.event_list.add(id, entry)) }
  for member_id in crew_ids { facilitator.send(Server.crew.add(id, member_id)) }
  id
}

pub fn plan_of(facilitator: TestClient, id: Str) -> Seen<Plan> {
  labels = facilitator.send(Server.event_list.list(id)).map(listed => Text(listed.entry.label))
  crew_ids = facilitator.send(Server.debriefs.one(id)).crew.map(member => member.id)
  Seen.of(Plan { labels: Set.of(labels), crew: Set.of(crew_ids) })
}

pub fn open(facilitator: TestClient, id: Str) {
  facilitator.send(Server.facilitating.open(id, plan_of(facilitator, id)))
}

// Invites someone, and adds them to the crew.
pub fn latecomer(facilitator: TestClient, id: Str, name: Str) -> TestClient {
  (member, member_id) = invited(name)
  facilitator.send(Server.crew.add(id, member_id))
  member
}

pub fn seen_account(member: TestClient, id: Str) -> Seen<Recollection> {
  Seen.of(member.send(Server.recalling.mine(id)).recollection)
}

pub fn arrange(member: TestClient, id: Str, sequences: List<Sequence>) {
  member.send(Server.recalling.arrange(id, seen_account(member, id), Recollection { sequences }))
}

pub fn hand_in(member: TestClient, id: Str, sequences: List<Sequence>) {
  arrange(member, id, sequences)
  member.send(Server.recalling.hand_in(id, seen_account(member, id)))
}

// Ann has the water on before the power was off, which the other two outweigh. Cy has the roof down
// before the page, which would put it before the water, by way of the log. No tie matters.
pub fn with_three_accounts() -> Brigade {
  brigade = with_open_debrief()
  hand_in(brigade.ann, brigade.id, [[on_scene, water_on, power_off, roof_falls]])
  hand_in(brigade.bo, brigade.id, [[on_scene, power_off, water_on, roof_falls]])
  hand_in(brigade.cy, brigade.id, [[on_scene, power_off, water_on], [roof_falls, paged]])
  brigade
}

// The open debrief of a callout on 1 December.
pub fn in_december(listed: [Entry] = entries) -> Brigade {
  date = time.Date { year: 2026, month: 12, day: 1 }
  brigade = with_draft(Callout { ..shed_fire, date }, listed)
  open(brigade.fay, brigade.id)
  brigade
}

// The same, once its crew have handed in one sequence each.
pub fn with_log(listed: [Entry], said: [Sequence]) -> Brigade {
  brigade = in_december(listed)
  for at, member in [copy brigade.ann, copy brigade.bo, copy brigade.cy] {
    hand_in(member, brigade.id, [said[at]])
  }

  brigade
}

pub fn seen_log(facilitator: TestClient, id: Str) -> Seen<RadioLog> {
  Seen.of(facilitator.send(Server.event_list.log(id)))
}

// This confirms any long gaps in the log.
pub fn close(facilitator: TestClient, id: Str) {
  count = facilitator.send(Server.debriefs.one(id)).summary.account_count
  gaps = facilitator.send(Server.event_list.gaps(id))
  facilitator.send(
    Server.closing.close(id, Seen.of(count), seen_log(facilitator, id), confirmed: gaps)
  )
}
