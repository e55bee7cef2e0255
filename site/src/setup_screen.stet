// Where a facilitator prepares a debrief.
import calls
import icons { Icon }
import router
import widgets/dialog
import ../../src/debriefs { Summary }
import ../../src/event_list
import ../../src/facilitating
import ./callout_forms { EditCalloutDialog }
import ./event_editor { EventEditor }

pub view Setup(summary: Summary) {
  live events = Server.event_list.list(summary.id)

  if @events is some(events) {
    <section class="stack"><EventEditor summary={summary} events={events}/></section>
  }
  <Housekeeping summary={summary}/>
}

view Housekeeping(summary: Summary) {
  live decision = calls.deciding_on(summary.stage)
  var is_editing = false

  action discard() {
    skip if running

    detail = "Its events, and any accounts of it, are deleted for good."
    if await dialog.confirm(
      "Discard this debrief?",
      detail,
      accept: "Discard",
      is_destructive: true,
    ) {
      await Server.facilitating.discard(summary.id, @decision.seen)
      router.push("/")
    }
  }

  <div class="row">
    <button class="ghost" on.click={@is_editing = true}>
      <Icon name={icons.pencil}/>"Edit details"
    </button>
    <button class="ghost" on.click={discard()}>
      <Icon name={icons.trash_2}/>"Discard debrief"
    </button>
  </div>
  if @is_editing {
    <EditCalloutDialog id={summary.id} saved={summary.callout} on.close={@is_editing = false}/>
  }
}
