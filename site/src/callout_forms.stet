// The dialogs that say what a debrief is about.
import editing { Draft }
import router
import widgets/dialog
import ../../share/callout { Callout }
import ../../src/facilitating
import ./layout { Field }

pub view NewDebriefDialog(on.close) {
  var draft = Draft<Callout>.blank()

  <dialog.Dialog aria-label="Start a debrief" on.close={on.close()}>
    <form
      edits={edit @draft}
      key={1}
      on.submit={
        id = await Server.facilitating.create(form)
        router.push("/debriefs/{id}/setup")
      }
    >
      <h2>"Start a debrief"</h2>
      <CalloutFields callout={edit @draft}/>
      <footer>
        <button type="button" on.click={on.close()}>"Cancel"</button>
        <button class="primary">"Create draft"</button>
      </footer>
    </form>
  </dialog.Dialog>
}

pub view EditCalloutDialog(id: Text, saved: Callout, on.close) {
  var draft = Draft.of(saved)

  <dialog.Dialog aria-label="Details" on.close={on.close()}>
    <form
      edits={edit @draft}
      key={id}
      on.submit={
        await Server.facilitating.correct(id, form)
        on.close()
      }
    >
      <h2>"Details"</h2>
      <CalloutFields callout={edit @draft}/>
      <footer>
        <button type="button" on.click={on.close()}>"Cancel"</button>
        <button class="primary">"Save"</button>
      </footer>
    </form>
  </dialog.Dialog>
}

view CalloutFields(edit callout: Draft<Callout>) {
  <Field
    label="Callout"
    value={edit @callout.title}
    placeholder="Such as: Machinery shed fire"
    required
  />
  <Field label="Date" type="date" value={edit @callout.date} required/>
  <Field label="Place" value={edit @callout.place}/>
}
