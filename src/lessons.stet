// What the brigade takes from a debrief, once it has talked the timeline through.
import server/backend { Staff, Tx, User }
import ../share/callout { LessonText }
import ../share/events { EventId }
import ./access
import ./state { SavedLesson, State }

// `event_id` is the event of the topic that it's tied to, if any.
pub data Lesson { key id: Text, text: LessonText, event_id: EventId? }

export query list(user: User, db: State, id: Text) -> List<Lesson> {
  _ = access.debrief(db, user, id)
  db.lessons.all()
    .under(id)
    .map(row => Lesson { id: row.key().1, text: row.value().text, event_id: row.value().event_id })
}

export mutation add(
  staff: Staff,
  edit db: State,
  edit tx: Tx,
  id: Text,
  text: LessonText,
  event_id: EventId? = none,
) {
  debrief = access.debrief_to(:draw_lessons, db, staff, id)
  if event_id is some(tied_id) { _ = access.topic(db, debrief, id, tied_id) }
  db.lessons.insert((id, tx.new_id()), SavedLesson { text, event_id })
}

// A lesson is never edited, so it can't have changed since it was shown.
export mutation remove(staff: Staff, edit db: State, id: Text, lesson_id: Text) {
  _ = access.debrief_to(:draw_lessons, db, staff, id)
  db.lessons.remove((id, lesson_id))
}
