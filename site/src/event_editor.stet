// The facilitator's list of events, and its forms.
import calls
import editing { Draft }
import icons { Icon }
import time
import widgets/dialog
import ../../share/events { Day, max_days, too_late_to_add }
import ../../share/log_gaps { Gap }
import ../../src/debriefs { Summary }
import ../../src/event_list { Entry, Listed }
import ./layout { Field }
import ./log_time { GapWarnings, LoggedAt, day_name }

pub view EventEditor(summary: Summary, events: List<Listed>, gaps: List<Gap>) {
  <hgroup>
    <h2>"Events"</h2>
    <p>
      "Word each one without blame or hints such as “then”. Each of the crew gets them in a different order, without the times."
    </p>
  </hgroup>
  if events.is_empty() {
    <p class="empty">"List what happened, such as “First water on the fire”."</p>
  }
  <ul class="list events">
    for listed in events { <EventRow summary={summary} listed={listed}/> }
  </ul>
  <GapWarnings gaps={gaps}/>
  if summary.account_count == 0 {
    <NewEventForm summary={summary}/>
  } else {
    <p class="muted">{too_late_to_add}</p>
  }
}

view EventRow(summary: Summary, listed: Listed) {
  live entry = listed.entry
  live decision = calls.deciding_on(listed)
  var is_editing = false

  <li>
    <div class="label">{@entry.label}</div>
    if not @entry.clock.is_empty() {
      <LoggedAt clock={@entry.clock} day={@entry.day} callout_date={summary.callout.date}/>
    }
    <button class="ghost icon small" aria-label="Edit {@entry.label}" on.click={@is_editing = true}>
      <Icon name={icons.pencil}/>
    </button>
    if summary.stage is :draft {
      <button
        class="ghost icon small"
        aria-label="Remove {@entry.label}"
        on.click={await Server.event_list.remove(summary.id, @decision.seen)}
      >
        <Icon name={icons.x}/>
      </button>
    }
    if @is_editing {
      <EditEventDialog summary={summary} listed={listed} on.close={@is_editing = false}/>
    }
  </li>
}

view NewEventForm(summary: Summary) {
  var last_day: Day = 0
  var draft = Draft<Entry>.blank().preset((edit entry) => entry.day.set(@last_day))

  <form
    class="card"
    edits={edit @draft}
    key={summary.id}
    on.submit={
      await Server.event_list.add(summary.id, form)
      @last_day = @draft.day.value() else @last_day
      form.reset()
      Window.focus("new-event")
    }
  >
    <Field
      id="new-event"
      label="What happened"
      value={edit @draft.label}
      required
      autocomplete="off"
    />
    <TimeFields entry={edit @draft} callout_date={summary.callout.date}/>
    <footer><button><Icon name={icons.plus}/>"Add event"</button></footer>
  </form>
}

view EditEventDialog(summary: Summary, listed: Listed, on.close) {
  var draft = Draft.of(listed.entry)

  <dialog.Dialog aria-label="Event" on.close={on.close()}>
    <form
      edits={edit @draft}
      key={listed.id}
      on.submit={
        await Server.event_list.update(summary.id, listed.id, form)
        on.close()
      }
    >
      <h2>{listed.entry.label}</h2>
      if summary.stage is :draft {
        <Field label="What happened" value={edit @draft.label} required/>
      }
      <TimeFields entry={edit @draft} callout_date={summary.callout.date}/>
      <footer>
        <button type="button" on.click={on.close()}>"Cancel"</button>
        <button class="primary">"Save"</button>
      </footer>
    </form>
  </dialog.Dialog>
}

view TimeFields(edit entry: Draft<Entry>, callout_date: time.Date) {
  <div class="time-fields">
    <Field
      class="clock"
      label="Log time"
      value={edit @entry.clock}
      placeholder="HH:MM"
      autocomplete="off"
    />
    <label>
      "Day"
      <select value={edit @entry.day}>
        for day in 0..max_days {
          <option value="{day}">{day_name(callout_date, day)}</option>
        }
      </select>
    </label>
    <small class="muted">
      "Leave the time blank unless the radio log has it, since no memory can overrule it. A time without seconds stands for its whole minute."
    </small>
  </div>
}
