// Where a facilitator prepares a debrief.
import calls
import icons { Icon }
import router
import widgets/dialog
import ../../share/callout { min_accounts }
import ../../src/account
import ../../src/crew
import ../../src/debriefs { Overview, Summary }
import ../../src/event_list { Listed }
import ../../src/facilitating { Plan }
import ./callout_forms { EditCalloutDialog }
import ./crew_views { CrewPicker }
import ./debrief_frame { DebriefFrame }
import ./event_editor { EventEditor }

view SetupScreen(id: Text) at "/debriefs/{id}/setup" in DebriefFrame {
  live overview = await Server.debriefs.one(id)
  live events = await Server.event_list.list(id)
  live gaps = await Server.event_list.gaps(id)
  live candidates = await Server.crew.candidates()
  live is_admin = await Server.account.is_admin()
  live stage = @overview.summary.stage

  if @stage is :closed {
    <p class="empty">"This debrief has been closed, so it can't be changed."</p>
  } else {
    <div class="with-sidebar">
      <div class="stack">
        <EventEditor summary={@overview.summary} events={@events} gaps={@gaps}/>
      </div>
      <div class="stack">
        <CrewPicker overview={@overview} candidates={@candidates} is_admin={@is_admin}/>
        if @stage is :draft { <Opening overview={@overview} events={@events}/> }
        <Housekeeping summary={@overview.summary}/>
      </div>
    </div>
  }
}

view Opening(overview: Overview, events: List<Listed>) {
  live id = overview.summary.id
  live decision = calls.deciding_on(Plan {
    labels: Set.of(events.map(listed => Text(listed.entry.label))),
    crew: Set.of(overview.crew.map(member => member.id)),
  })

  <div class="card stack">
    <h2>"Ready?"</h2>
    <p class="muted">
      "You need two events and a crew of {min_accounts}. Once it's open, you can correct times, but you can't reword or remove anything. You can add events and crew until the first account is in, and after that only an admin can add crew."
    </p>
    <button
      class="primary"
      on.click={
        await Server.facilitating.open(@id, @decision.seen)
        router.push("/debriefs/{@id}")
      }
    >
      "Open for accounts"
    </button>
  </div>
}

view Housekeeping(summary: Summary) {
  live decision = calls.deciding_on(summary.stage)
  var is_editing = false

  action discard() {
    skip if running

    detail = "Its events, and any accounts of it, are deleted for good."
    if await dialog.confirm(
      "Discard this debrief?",
      detail,
      accept: "Discard",
      is_destructive: true,
    ) {
      await Server.facilitating.discard(summary.id, @decision.seen)
      router.push("/")
    }
  }

  <div class="row">
    <button class="ghost" on.click={@is_editing = true}>
      <Icon name={icons.pencil}/>"Edit details"
    </button>
    <button class="ghost" on.click={discard()}>
      <Icon name={icons.trash_2}/>"Discard debrief"
    </button>
  </div>
  if @is_editing {
    <EditCalloutDialog id={summary.id} saved={summary.callout} on.close={@is_editing = false}/>
  }
}
