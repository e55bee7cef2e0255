// The lessons that are noted under a timeline.
import icons { Icon }
import widgets/dialog
import ../../share/topics { Topic }
import ../../src/lessons { Lesson }

pub view LessonList(id: Text, noted: List<Lesson>, topics: List<Topic>, may_edit: Bool) {
  <div class="card stack">
    <hgroup>
      <h2>"Lessons for next time"</h2>
      if noted.is_empty() {
        <p>"A facilitator notes them here, once the brigade has talked it through."</p>
      }
    </hgroup>
    if not noted.is_empty() {
      <ul class="list lessons">
        for lesson in noted {
          <LessonRow
            id={id}
            lesson={lesson}
            topic={topics.first_where(it => it.event.id == lesson.event_id)?.event.label}
            may_edit={may_edit}
          />
        }
      </ul>
    }
    if may_edit {
      <form
        class="row screen-only"
        on.submit={
          await Server.lessons.add(id, form)
          form.reset()
        }
      >
        <div>
          <input
            name="text"
            aria-label="New lesson"
            placeholder="What will we do differently?"
            required
            autocomplete="off"
          />
        </div>
        if not topics.is_empty() {
          <select name="event_id" aria-label="Topic of the new lesson" value="">
            <option value="">"No topic"</option>
            for topic in topics.sorted_by(it => it.position) key topic.event.id {
              <option value="{topic.event.id}">{topic.event.label}</option>
            }
          </select>
        }
        <button>"Add lesson"</button>
      </form>
    }
  </div>
}

// The lessons that are tied to one topic.
pub view TiedLessons(tied: List<Lesson>) {
  for lesson in tied {
    <p class="tied-lesson">
      <Icon name={icons.lightbulb}/><span class="label">{lesson.text}</span>
    </p>
  }
}

view LessonRow(id: Text, lesson: Lesson, topic: Str?, may_edit: Bool) {
  <li>
    <Icon name={icons.lightbulb}/>
    <div class="label">
      <span>{lesson.text}</span>
      if topic is some(label) { <small>"Topic: {label}"</small> }
    </div>
    if may_edit {
      <button
        class="ghost icon small screen-only"
        aria-label="Remove {lesson.text}"
        on.click={
          if await dialog.confirm("Remove this lesson?", lesson.text, accept: "Remove") {
            await Server.lessons.remove(id, lesson.id)
          }
        }
      >
        <Icon name={icons.x}/>
      </button>
    }
  </li>
}
