// One rejected statement, beside the chain that it contradicts.
import time
import ../../share/story { Dispute, Stop }
import ./timeline_view { EventName, Pin, Step }

pub view DisputeCard(dispute: Dispute, date: time.Date, ...article) {
  <article class="dispute" tabindex="0" ...>
    <div class="claimed">
      <h3>"Rejected"</h3>
      <p><Pin stop={dispute.end()}/><span class="label">{dispute.end().event.label}</span></p>
      <div class="between"><small class="muted">"came before"</small></div>
      <p><Pin stop={dispute.start()}/><span class="label">{dispute.start().event.label}</span></p>
      <small class="counts">{counts(dispute)}</small>
    </div>
    <div class="chain">
      <h3>{dispute.verdict.label}</h3>
      for stop in dispute.chain {
        <p><Pin stop={stop}/><EventName happening={stop.event} date={date}/></p>
        if stop.onward is some(evidence) { <div class="between"><Step evidence={evidence}/></div> }
      }
    </div>
  </article>
}

fn counts(dispute: Dispute) -> Text {
  making = dispute.support.with_noun("account says", "accounts say")
  opposing = dispute.opposite.with_noun("says", "say")
  "{making} this, {opposing} the opposite, {dispute.neither.with_noun("says", "say")} neither"
}
