// A timeline as it's read: its events numbered in order, with the evidence for each step.
import ./events { Event, EventId, is_all_before }
import ./precedence { Link, Statement, leads, rests_on, strength }
import ./recollection { Recollection }
import ./timeline { Conflict, Placing, Timeline }

// Why one event is shown before another. `against` counts the accounts that say the opposite.
pub type Evidence = logged(against: Int) | recalled(support: Int, against: Int) | unsettled

// An event's `number` could be anything from `lowest` to `highest`, for all that's settled.
// `onward` is about the step to the next stop in the same list, if there is one.
pub data Stop { key number: Int, event: Event, lowest: Int, highest: Int, onward: Evidence? }

// `support` accounts put the last event of `chain` before its first, `opposite` put it after, and
// `neither` don't say. `index` is its place among the timeline's rejected statements.
pub data Dispute {
  key index: Int,
  support: Int,
  opposite: Int,
  neither: Int,
  chain: List<Stop>,
  verdict: Verdict,
}

pub table Verdict | label: Str {
  logged          | "The radio log says otherwise"
  outweighed      | "Outweighed"
  toss_up         | "Toss-up, settled by lot"
}

// Neither the log nor any account ties an `unplaced` event to another.
pub data Story { stops: List<Stop>, unplaced: List<Event>, disputes: List<Dispute> }

pub fn Story.new(merged: Timeline) -> Story {
  // Each rejected statement is shown once, with its support and the verdict on it.
  claim result.disputes.size == merged.rejected.size
  claim every conflict in merged.rejected {
    any dispute in result.disputes { shows(dispute, conflict, merged.events) }
  }

  placed = merged.order.filter(placing => not is_unplaced(merged, placing))
  unplaced = merged.order.filter(placing => is_unplaced(merged, placing))
  Story {
    stops: stops_along(merged, placed, placed.map(placing => placing.event)),
    unplaced: unplaced.map(placing => merged.events[placing.event]),
    disputes: disputes_in(merged, placed),
  }
}

fn is_unplaced(merged: Timeline, placing: Placing) -> Bool {
  placing.earliest == 0 and placing.latest == merged.order.size - 1
}

fn stops_along(merged: Timeline, placed: [Placing], path: [Int]) -> List<Stop> {
  claim result.size == path.size
  claim every step, stop in result { stop.event == merged.events[path[step]] }

  unplaced_count = merged.order.size - placed.size
  List.filled_by(path.size, step => {
    at = placed.find_where(placing => placing.event == path[step])
      else panic("it's linked to another")
    Stop {
      number: at + 1,
      event: merged.events[path[step]],
      lowest: placed[at].earliest + 1,
      highest: placed[at].latest + 1 - unplaced_count,
      onward: path.get(step + 1).map(next => evidence(merged, path[step], next)),
    }
  })
}

fn evidence(merged: Timeline, earlier: Int, later: Int) -> Evidence {
  claim if merged.has_whole_minutes {
    (result is :logged(_)) == is_against_the_log(merged.events, later, earlier)
  }

  opposite: read Conflict? = merged.rejected.first_where(
    it => it.statement.earlier == later and it.statement.later == earlier
  )
  against = opposite?.statement.support else 0
  if merged.is_settled_by_log(earlier, later) { return :logged(against) }
  statement = merged.accepted.first_where(it => it.earlier == earlier and it.later == later)
    else return :unsettled
  :recalled(statement.support, against)
}

// The best supported come first, since they most need talking through.
fn disputes_in(merged: Timeline, placed: [Placing]) -> List<Dispute> {
  var disputes = List<Dispute>()
  for index, conflict in merged.rejected {
    var path = conflict.chain.map(link => link.earlier)
    path.push(conflict.statement.earlier)
    chain = stops_along(merged, placed, path)
    (support, opposite) = (conflict.statement.support, support_against(merged, conflict.statement))
    disputes.push(Dispute {
      index,
      support,
      opposite,
      neither: merged.account_count - support - opposite,  // No account that's in says both.
      chain,
      verdict: verdict_on(conflict),
    })
  }

  disputes.sorted_by(dispute => (-dispute.support, dispute.start().number, dispute.end().number))
}

// The opposite of a rejected statement agrees with its chain, so it was accepted if anyone made it.
fn support_against(merged: Timeline, lost: Statement) -> Int {
  merged.accepted.first_where(it => it.earlier == lost.later and it.later == lost.earlier)?.support
    else 0
}

pub fn verdict_on(conflict: Conflict) -> Verdict {
  if conflict.chain.all(link => link.basis is :radio_log) { return :logged }
  if strength(conflict.chain) > conflict.statement.support { :outweighed } else { :toss_up }
}

pub fn Dispute.start(self) -> Stop { @chain[0] }
pub fn Dispute.end(self) -> Stop { @chain[@chain.size - 1] }

// Whether it's about the event whose number is picked. They all fit while none is.
pub fn Dispute.fits(self, picked: Int?) -> Bool {
  picked is not some(number) or @start().number == number or @end().number == number
}

// Its two events, beginning with this one.
pub fn Dispute.ends_from(self, event_id: EventId) -> (Stop, Stop) {
  if @start().event.id == event_id { (@start(), @end()) } else { (@end(), @start()) }
}

pub fn Stop.leeway(self) -> Text {
  word = if @highest == @lowest + 1 { "or" } else { "to" }
  "{ordinal(@lowest)} {word} {ordinal(@highest)}"
}

fn ordinal(number: Int) -> Text {
  ending = match number % 10 {
    _ if 11 <= number <= 13 => "th"
    1 => "st"
    2 => "nd"
    3 => "rd"
    else => "th"
  }

  "{number}{ending}"
}

// ## What a verdict means

// The dispute has the conflict's chain, event for event.
spec fn shows(dispute: Dispute, conflict: Conflict, events: [Event]) -> Bool {
  dispute.support == conflict.statement.support
    and dispute.verdict == verdict_on(conflict)
    and dispute.chain.size == conflict.chain.size + 1
    and events.get(conflict.statement.earlier) == dispute.chain[conflict.chain.size].event
    and every step, link in conflict.chain { events.get(link.earlier) == dispute.chain[step].event }
}

// Neither of these looks at the chain that's shown.
spec fn is_against_the_log(events: [Event], earlier: Int, later: Int) -> Bool {
  events[later].logged_at is some(first)
    and events[earlier].logged_at is some(second)
    and is_all_before(first, second)
}

spec fn loses_without_a_tie(merged: Timeline, lost: Statement) -> Bool {
  any chain: List<Link> {
    merged.opposes(chain, lost) and every link in chain {
      if link.basis is :memory(support) { support > lost.support }
    }
  }
}

// Any other rejected statement is "Outweighed". A saved timeline meets the `require`
// (src/fairness.stet).
pub proof fn verdicts_are_right(
  merged: Timeline,
  recollections: [Recollection],
  conflict: Conflict,
) {
  require merged.is_consistent() and merged.counts(recollections) and merged.rejected.has(conflict)

  spec events = merged.events
  spec lost = conflict.statement
  claim (verdict_on(conflict) is :logged) == is_against_the_log(events, lost.earlier, lost.later)
  claim (verdict_on(conflict) is :toss_up) == not loses_without_a_tie(merged, lost)

  prove merged.justifies(conflict) and merged.has_no_stronger_chain(conflict)
  prove every statement in merged.accepted { statement.support <= recollections.size }
  if conflict.chain.all(link => link.basis is :radio_log) {
    times_rise(conflict.chain, lost.later, lost.earlier, merged)
  }

  // Only a chain that's all from the log is as strong as one link from it.
  if is_against_the_log(events, lost.earlier, lost.later) {
    direct: List<Link> = [Link { earlier: lost.later, later: lost.earlier, basis: :radio_log }]
    prove merged.opposes(direct, lost) and strength(direct) == Int.max_value()
  }
}

proof fn times_rise(chain: [Link], from: Int, to: Int, merged: Timeline) {
  require chain.size > 0 and chain.all(link => link.basis is :radio_log)
  require leads(chain, from, to) and rests_on(chain, merged.events, merged.accepted)
  claim is_against_the_log(merged.events, to, from)

  if chain.size > 1 {
    times_rise(chain[..chain.size - 1], from, chain[chain.size - 1].earlier, merged)
  }
}
