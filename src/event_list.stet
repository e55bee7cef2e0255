// A debrief's events and their radio log times, as a facilitator lists them.
import calls { Edit, Seen }
import unicode
import server/backend { Staff }
import ../share/events { Day, Event, EventId, Label, max_events }
import ../share/log_gaps { Gap }
import ../share/radio_log { RadioLog }
import ./access
import ./state { Debrief, State }

// An event as it's typed. `clock` is blank if the log doesn't have it.
pub data Entry { label: Label, clock: Text = "", day: Day = 0 }

pub data Listed { key id: EventId, entry: Entry }

fn Listed.new(event: Event) -> Listed {
  var entry = Entry { label: event.label }
  if event.logged_at is some(time) {
    (entry.clock, entry.day) = (events.clock_of(time), events.day_of(time))
  }

  Listed { id: event.id, entry }
}

export query list(staff: Staff, db: State, id: Text) -> List<Listed> {
  access.debrief_to(:read, db, staff, id).events.map(event => Listed(event))
}

export query log(staff: Staff, db: State, id: Text) -> RadioLog {
  access.debrief_to(:read, db, staff, id).log()
}

export query gaps(staff: Staff, db: State, id: Text) -> List<Gap> {
  log_gaps.find(access.debrief_to(:read, db, staff, id).log())
}

export mutation add(staff: Staff, edit db: State, id: Text, entry: Entry) {
  var debrief = access.debrief_to(:amend, db, staff, id)
  if db.handed_in_count(id, debrief) > 0 { fail calls.invalid(events.too_late_to_add) }
  if debrief.events.size >= max_events {
    fail calls.invalid("A debrief can have up to {max_events} events.")
  }

  debrief.events.push(checked_event(debrief, debrief.next_event_id, entry))
  debrief.next_event_id += 1
  db.debriefs.put(id, debrief)
}

export mutation update(
  staff: Staff,
  edit db: State,
  id: Text,
  event_id: EventId,
  change: Edit<Entry>,
) -> Entry {
  var debrief = access.debrief_to(:amend, db, staff, id)
  at = position_of(debrief, event_id)
  event = checked_event(debrief, event_id, change.over(Listed(debrief.events[at]).entry))
  if event.label != debrief.events[at].label { access.check_stage(:rework, debrief) }
  debrief.events[at] = event
  db.debriefs.put(id, debrief)
  Listed(event).entry
}

export mutation remove(staff: Staff, edit db: State, id: Text, seen: Seen<Listed>) {
  var debrief = access.debrief_to(:rework, db, staff, id)
  at = position_of(debrief, seen.value.id)
  seen.check_unchanged(Listed(debrief.events[at]))
  _ = debrief.events.remove(at)
  db.debriefs.put(id, debrief)
}

fn position_of(debrief: Debrief, event_id: EventId) -> Size {
  debrief.events.find_where(event => event.id == event_id)
    else fail calls.not_found("That event has been removed.")
}

fn checked_event(debrief: Debrief, id: EventId, entry: Entry) -> Event {
  keeps_its_label = debrief.events.any(event => event.id == id and event.label == entry.label)
  wording = as_read(entry.label)
  if not keeps_its_label
      and debrief.events.any(other => other.id != id and as_read(other.label) == wording) {
    fail calls.invalid("That event is already listed.", field: "label")
  }

  if entry.clock.is_blank() { return Event { id, label: entry.label } }
  time = events.parse_time(entry.day, entry.clock)
    else fail calls.invalid("Enter a 24-hour time, such as 23:14 or 23:14:05.", field: "clock")
  Event { id, label: entry.label, logged_at: time }
}

// Labels read the same if they differ only in case, in spacing, or in characters that aren't drawn.
fn as_read(label: Str) -> Text {
  var drawn = ""
  for char in label.chars {
    if not unicode.is_default_ignorable(char) { drawn.push_char(char) }
  }

  unicode.name_key(unicode.words(drawn).join(" "))
}
