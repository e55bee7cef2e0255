// One topic on the agenda, which unfolds to show its statements.
import icons { Icon }
import time
import ../../share/agenda { Item, Standing }
import ../../share/story { Dispute, Stop }
import ./dispute_card { DisputeCard }
import ./timeline_view { Pin }

// `disputes` are the topic's own, and `picked` is the number of the event that's picked, if any.
pub view TopicCard(
  item: Item,
  disputes: List<Dispute>,
  date: time.Date,
  picked: Int?,
  edit traced: Dispute?,
  children: view(),
) {
  var is_unfolded = false
  live event_id = item.topic.event.id
  live is_shown = disputes.any(dispute => dispute.fits(picked))

  task unfold_for_a_pick {
    restart on picked

    if picked is not none and @is_shown { @is_unfolded = true }
  }

  <div class="topic card stack" class.put-away={not @is_shown}>
    <h3>
      <button class="plain" aria-expanded={@is_unfolded} on.click={@is_unfolded = not @is_unfolded}>
        <Pin stop={disputes[0].ends_from(@event_id).0}/>
        <span class="heading">
          <span class="label">{item.topic.event.label}</span>
          <Badges standing={item.standing}/>
        </span>
        <Icon name={if @is_unfolded { icons.chevron_up } else { icons.chevron_down }}/>
      </button>
    </h3>
    <Recalled
      words="Recalled before"
      event_id={@event_id}
      disputes={disputes.filter(dispute => dispute.end().event.id == @event_id)}
      picked={picked}
    />
    <Recalled
      words="Recalled after"
      event_id={@event_id}
      disputes={disputes.filter(dispute => dispute.start().event.id == @event_id)}
      picked={picked}
    />
    for dispute in disputes {
      <DisputeCard
        dispute={dispute}
        date={date}
        class.put-away={not @is_unfolded or not dispute.fits(picked)}
        on.pointerenter={@traced = dispute}
        on.pointerleave={@traced = none}
        on.focus={@traced = dispute}
        on.blur={@traced = none}
      />
    }
    if item.standing.finding is some(finding) {
      <div class="finding">
        <strong>{finding.outcome.label}</strong>
        if not finding.note.is_blank() { <p class="label">{finding.note}</p> }
      </div>
    }
    children()
  </div>
}

view Badges(standing: Standing) {
  if standing.is_talked_through() { <span class="badge success">"Talked through"</span> }
  if standing.ask_count > 0 {
    <span class="asked">
      if standing.is_raised_again() { <span class="badge warning">"Raised again"</span> }
      <span class="badge primary">{standing.ask_count.with_noun("ask", "asks")}</span>
    </span>
  }
}

// The other event of each of these statements, in the merged order.
view Recalled(words: Str, event_id: Int, disputes: List<Dispute>, picked: Int?) {
  if not disputes.is_empty() {
    <p class="others" class.put-away={not disputes.any(dispute => dispute.fits(picked))}>
      <span class="muted">{words}</span>
      for dispute in disputes.sorted_by(it => it.ends_from(event_id).1.number) {
        other = dispute.ends_from(event_id).1
        <span class="other" class.put-away={not dispute.fits(picked)}>
          <Pin stop={other}/><span class="label">{other.event.label}</span>
        </span>
      }
    </p>
  }
}
