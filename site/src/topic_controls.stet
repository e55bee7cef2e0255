// What a member can do about a topic, and what a facilitator can.
import calls
import icons { Icon }
import widgets/dialog
import ../../share/agenda { Finding, Item, Outcome }
import ../../src/meeting

pub view TopicControls(id: Text, item: Item, may_facilitate: Bool) {
  var is_writing = false
  live label = item.topic.event.label
  live asking = if item.has_asked { "Take back my ask" } else { "Ask to talk" }
  live writing = if item.standing.finding is none { "Record finding" } else { "Change finding" }

  <div class="row screen-only">
    <button
      class="small"
      aria-label="{@asking} about {@label}"
      on.click={await Server.meeting.set_ask(id, item.topic.event.id, not item.has_asked)}
    >
      <Icon name={icons.hand}/>{@asking}
    </button>
    if item.has_asked {
      <small class="muted">"Only your screen shows that you asked."</small>
    }
    if may_facilitate and not @is_writing {
      <button
        class="ghost small end"
        aria-label="{@writing} for {@label}"
        on.click={@is_writing = true}
      >
        <Icon name={icons.pencil}/>{@writing}
      </button>
      if item.standing.finding is not none { <RemoveFinding id={id} item={item}/> }
    }
  </div>
  if may_facilitate and @is_writing {
    <FindingForm id={id} item={item} on.close={@is_writing = false}/>
  }
}

view RemoveFinding(id: Text, item: Item) {
  live decision = calls.deciding_on(item.standing)

  <button
    class="ghost small"
    aria-label="Remove finding for {item.topic.event.label}"
    on.click={
      if await dialog.confirm("Remove this finding?", item.topic.event.label, accept: "Remove") {
        await Server.meeting.remove_finding(id, item.topic.event.id, @decision.seen)
      }
    }
  >
    <Icon name={icons.x}/>"Remove finding"
  </button>
}

// This isn't a dialog, so that the topic's asks and its saved finding stay in view above it.
view FindingForm(id: Text, item: Item, on.close) {
  // The fields don't follow the saved finding, which would change what's being written.
  var began = item.standing.finding
  live decision = calls.deciding_on(item.standing)

  <form
    class="screen-only"
    aria-label="Finding for {item.topic.event.label}"
    on.submit={
      await Server.meeting.save_finding(id, item.topic.event.id, @decision.seen, form)
      on.close()
    }
  >
    <fieldset name="outcome">
      <legend>"What did we conclude?"</legend>
      for outcome in Outcome.all if outcome.refusal(item.topic) is none {
        <label>
          <input
            type="radio"
            name="outcome"
            value={outcome.name}
            checked={@began?.outcome == outcome}
            required
          />
          {outcome.label}
        </label>
      }
    </fieldset>
    <div>
      <label>
        "Note (optional)" <textarea name="note" value={@began?.note else ""}></textarea>
      </label>
    </div>
    <footer>
      if item.standing.ask_count > 0 {
        <small class="muted">
          "Saving clears {item.standing.ask_count.with_noun("ask", "asks")}."
        </small>
      }
      <button type="button" on.click={on.close()}>"Cancel"</button>
      <button class="primary">"Save finding"</button>
    </footer>
  </form>
}
