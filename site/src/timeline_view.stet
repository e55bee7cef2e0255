// The merged order as a line of events, with an arc for each rejected statement.
import time
import ../../share/agenda { Item }
import ../../share/events { Event, clock_of, day_of }
import ../../share/story { Dispute, Evidence, Stop }
import ./log_time { LoggedAt }

pub view TimelineView(
  stops: List<Stop>,
  disputes: List<Dispute>,
  items: List<Item>,
  traced: Dispute?,
  date: time.Date,
  edit picked: Int?,
) {
  <ol class="timeline" aria-label="Timeline">
    for stop in stops {
      is_traced = traced is some(dispute) and dispute.chain.any(it => it.number == stop.number)
      <li
        class="stop"
        class.traced={is_traced}
        class.unsettled={stop.onward == :unsettled}
        class.last={stop.onward is none}
        style.grid-row-start="{stop.number}"
      >
        <Pin stop={stop}/>
        <div>
          <button
            class="plain"
            aria-pressed={@picked == stop.number}
            on.click={@picked = if @picked == stop.number { none } else { stop.number }}
          >
            <EventName happening={stop.event} date={date}/>
          </button>
          if stop.lowest < stop.highest {
            <span class="badge">{stop.leeway()}</span>
          }
          if items.first_where(item => item.topic.event.id == stop.event.id)?.standing.finding
                is some(finding)
              and finding.outcome.is_doubt {
            <span class="badge warning doubt">{finding.outcome.label}</span>
          }
          if stop.onward is some(evidence) { <Step evidence={evidence}/> }
        </div>
      </li>
    }
    for dispute in disputes {
      (from, to) = (dispute.start().number, dispute.end().number)
      <li
        class="arc"
        class.put-away={not dispute.fits(@picked)}
        class.traced={traced?.index == dispute.index}
        aria-hidden="true"
        style.grid-row-start="{from}"
        style.grid-row-end="{to}"
        style.width="{100 * (to - from) / (to - from + 2)}%"
      ></li>
    }
  </ol>
}

pub view Pin(stop: Stop) {
  <span class="pin" class.logged={stop.event.logged_at is not none}>"{stop.number}"</span>
}

pub view EventName(happening: Event, date: time.Date) {
  <span class="event-name">
    <span class="label">{happening.label}</span>
    if happening.logged_at is some(at) {
      <LoggedAt clock={clock_of(at)} day={day_of(at)} callout_date={date}/>
    }
  </span>
}

pub view Step(evidence: Evidence) { <small class="step">{describe(evidence)}</small> }

fn describe(evidence: Evidence) -> Text {
  match evidence {
    :logged(0) => "then, by the radio log"
    :logged(against) => "then, by the radio log ({against} against)"
    :recalled(support, 0) => "then, by {accounts(support)}"
    :recalled(support, against) => "then, by {accounts(support)} ({against} against)"
    :unsettled => "nothing settles which came first"
  }
}

fn accounts(count: Int) -> Text { count.with_noun("account", "accounts") }
