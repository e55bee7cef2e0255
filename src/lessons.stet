// What the brigade takes from a debrief, once it has talked the timeline through.
import server/backend { Staff, Tx, User }
import ../share/callout { LessonText }
import ./access
import ./state { State }

pub data Lesson { key id: Text, text: LessonText }

export query list(user: User, db: State, id: Text) -> List<Lesson> {
  _ = access.debrief(db, user, id)
  db.lessons.all().under(id).map(row => Lesson { id: row.key().1, text: row.value() })
}

export mutation add(staff: Staff, edit db: State, edit tx: Tx, id: Text, text: LessonText) {
  _ = access.debrief_to(:draw_lessons, db, staff, id)
  db.lessons.insert((id, tx.new_id()), text)
}

// A lesson is never edited, so it can't have changed since it was shown.
export mutation remove(staff: Staff, edit db: State, id: Text, lesson_id: Text) {
  _ = access.debrief_to(:draw_lessons, db, staff, id)
  db.lessons.remove((id, lesson_id))
}
