// "The barn" is the debrief that most scenes about the agenda use.
import calls { Seen }
import test_tabs { BrowserTab, css }
import server/scenarios { TestClient }
import ../share/agenda { Finding, Outcome, Standing }
import ../share/events { EventId }
import ./brigade { Brigade, lettered, sequence_of, shed_fire }
import ./meeting

// The events that have topics, and one that doesn't.
pub const event_a = 1
pub const event_c = 3
pub const event_e = 5
pub const event_g = 7

pub fn with_barn() -> Brigade {
  Brigade { id, fay, ann, bo, cy } = brigade.with_draft(shed_fire, lettered("ABCDEFGH"))
  (di, hal) = (brigade.latecomer(fay, id, "di"), brigade.latecomer(fay, id, "hal"))
  brigade.open(fay, id)
  said: [Str] = ["ABCDEFGH", "ABCDEFHG", "ABCDEFHG", "AEBCDFGH", "BACDFGH"]
  for at, member in [copy ann, copy bo, copy cy, di, hal] {
    brigade.hand_in(member, id, [sequence_of(said[at])])
  }

  brigade.close(fay, id)
  Brigade { id, fay, ann, bo, cy }
}

pub fn ask(member: TestClient, id: Str, event_id: EventId, is_asking: Bool = true) {
  member.send(Server.meeting.set_ask(id, event_id, is_asking))
}

pub fn seen(member: TestClient, id: Str, event_id: EventId) -> Seen<Standing> {
  items = member.send(Server.meeting.items(id))
  Seen.of(items.first_where(item => item.topic.event.id == event_id)?.standing else Standing {})
}

pub fn conclude(member: TestClient, id: Str, event_id: EventId, outcome: Outcome) {
  member.send(Server.meeting.save_finding(id, event_id, seen(member, id, event_id), Finding {
    outcome,
  }))
}

pub fn remove_finding(member: TestClient, id: Str, event_id: EventId) {
  member.send(Server.meeting.remove_finding(id, event_id, seen(member, id, event_id)))
}

// The topics in order, each with its count of asks, as in "E2 A1 G0".
pub fn agenda_for(member: TestClient, id: Str) -> Text {
  items = member.send(Server.meeting.items(id))
  items.map(item => "{item.topic.event.label}{item.standing.ask_count}").join(" ")
}

pub fn agenda_on(tab: BrowserTab) -> Text { tab.texts(css(".topic > h3 .label")).join("") }

// The statements whose cards are showing, where "HG" is "H before G".
pub fn cards_on(tab: BrowserTab) -> List<Text> {
  tab.texts(css(".claimed .label")).chunks(2).map(pair => pair.join(""))
}

pub fn heading_of(label: Str) -> Text { css(".topic > h3 .label", text: label) }

pub fn unfold_all(tab: BrowserTab) {
  for label in tab.texts(css(".topic > h3 .label")) { tab.click(heading_of(label)) }
}
