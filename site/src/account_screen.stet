// A member's own account of a callout.
import icons { Icon }
import locale
import time
import ../../share/events { Event, EventId }
import ../../share/story { Story }
import ../../share/timeline { Timeline }
import ../../src/closing
import ../../src/debriefs
import ../../src/recalling { OwnAccount }
import ./account_editor { AccountEditor }
import ./debrief_frame { DebriefFrame }
import ./dispute_card { DisputeCard }

view AccountScreen(id: Text) at "/debriefs/{id}/account" in DebriefFrame {
  live overview = await Server.debriefs.one(id)
  live account = await Server.recalling.mine(id)
  live merged = await Server.closing.timeline_of(id)

  match (@overview.summary.stage, @account.is_handed_in) {
    (:draft, _) => <p class="empty">"This debrief isn't open for accounts yet."</p>
    (:open, false) => <AccountEditor id={id} account={@account}/>
    (:open, true) => {
      <Notice
        title="Your account is in"
        detail="Nobody else is shown it. You can take it back until the debrief closes, and it then counts only if you hand it in again."
      >
        <button on.click={await Server.recalling.take_back(id)}>"Take it back"</button>
      </Notice>
      <SavedAccount account={@account}/>
    }
    (:closed, true) => {
      <Notice
        title="Your account was counted"
        detail="Only you can see this tab, so keep it off a shared screen."
      />
      <SavedAccount account={@account}/>
      if @merged is some(merged) {
        <OwnDisputes account={@account} merged={merged} date={@overview.summary.callout.date}/>
      }
    }
    (:closed, false) => {
      <Notice
        title="You didn't hand in an account"
        detail="The debrief has closed, and the timeline was made without one from you."
      />
      if not @account.recollection.is_empty() { <SavedAccount account={@account}/> }
    }
  }
}

pub view Notice(title: Str, detail: Str, children: view()) {
  <div class="notice">
    <Icon name={icons.lock_keyhole}/>
    <hgroup><h2>{title}</h2><p>{detail}</p></hgroup>
    children()
  </div>
}

pub fn with_ids(events: [Event], ids: [EventId]) -> List<Event> {
  ids.flat_map(id => events.filter(event => event.id == id))
}

view SavedAccount(account: OwnAccount) {
  live sequences = account.recollection.sequences.filter(sequence => sequence.size > 1)
  live left_out = account.events.filter(event => not @sequences.any(it => it.has(event.id)))

  <div class="columns">
    for at, sequence in @sequences key at {
      <div class="card stack">
        <h3>"Sequence {at + 1}"</h3>
        <ol class="list recalled">
          for position, event in with_ids(account.events, sequence) {
            <li><span class="pin">"{position + 1}"</span><div class="label">{event.label}</div></li>
          }
        </ol>
      </div>
    }
  </div>
  if not @left_out.is_empty() {
    <p class="muted">"You left out {locale.list(@left_out.map(event => "“{event.label}”"))}."</p>
  }
}

// This is kept off the timeline's own tab, which may be on a projector.
view OwnDisputes(account: OwnAccount, merged: Timeline, date: time.Date) {
  live own = Story(merged).disputes
    .filter(dispute => account.recollection.says(dispute.end().event.id, dispute.start().event.id))

  <hgroup>
    <h2>"Where yours differs"</h2>
    <p>
      if @own.is_empty() {
        "The timeline agrees with everything that you said."
      } else {
        "You may have seen something that the others missed. Whether you say so is up to you."
      }
    </p>
  </hgroup>
  for dispute in @own {
    <DisputeCard dispute={dispute} date={date}/>
  }
}
