// The lessons that are noted under a timeline.
import icons { Icon }
import widgets/dialog
import ../../src/lessons { Lesson }

pub view LessonList(id: Text, noted: List<Lesson>, may_edit: Bool) {
  <div class="card stack">
    <hgroup>
      <h2>"Lessons for next time"</h2>
      if noted.is_empty() {
        <p>"A facilitator notes them here, once the brigade has talked it through."</p>
      }
    </hgroup>
    if not noted.is_empty() {
      <ul class="list lessons">
        for lesson in noted {
          <LessonRow id={id} lesson={lesson} may_edit={may_edit}/>
        }
      </ul>
    }
    if may_edit {
      <form
        class="row screen-only"
        on.submit={
          await Server.lessons.add(id, form)
          form.reset()
        }
      >
        <div>
          <input
            name="text"
            aria-label="New lesson"
            placeholder="What will we do differently?"
            required
            autocomplete="off"
          />
        </div>
        <button>"Add lesson"</button>
      </form>
    }
  </div>
}

view LessonRow(id: Text, lesson: Lesson, may_edit: Bool) {
  <li>
    <Icon name={icons.lightbulb}/>
    <div class="label">{lesson.text}</div>
    if may_edit {
      <button
        class="ghost icon small screen-only"
        aria-label="Remove {lesson.text}"
        on.click={
          if await dialog.confirm("Remove this lesson?", lesson.text, accept: "Remove") {
            await Server.lessons.remove(id, lesson.id)
          }
        }
      >
        <Icon name={icons.x}/>
      </button>
    }
  </li>
}
