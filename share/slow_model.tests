// Compares the merge, and how its timeline reads, with a search of every order of five events. The
// model has no chains, and calls none of the code that it checks. It's given the times as typed.
import random
import ./events { Event, parse_time }
import ./precedence { Statement }
import ./recollection { Recollection, max_sequences }
import ./story { Evidence, Stop, Story, Verdict }
import ./timeline { Timeline, merge }
import ./topics

type Index = Int where 0 <= it < 5

// A time as it's typed, and the first and last seconds after 23:14:00 that it could mean.
table Typed    | clock: Str | first: Int | last: Int {
  one_minute   | "23:14"    | 0          | 59
  its_start    | "23:14:00" | 0          | 0
  its_middle   | "23:14:30" | 30         | 30
  its_end      | "23:14:59" | 59         | 59
  next_minute  | "23:15"    | 60         | 119
  next_start   | "23:15:00" | 60         | 60
  third_minute | "2316"     | 120        | 179
}

// One account's sequences, before their repeats are dropped.
type Picks = List<List<Index>> where it.size <= max_sequences

test "the merge matches a search of every order" (times: [Typed?; 5], picks: List<Picks>) {
  compare(times, picks.map(recalled))
}

// Generated lists are mostly too short to make a long chain or a close vote.
test "the merge matches a search of every order, for a crew who disagree" (seed: u32) {
  var rng = random.new(seed)
  times = List.filled_by(5, _ => Typed.all.get(rng.below(14)))
  var accounts = List<Recollection>()
  for _ in 0..3 + rng.below(7) {
    sequences = List.filled_by(1 + rng.below(3), _ => rng.sample([0, 1, 2, 3, 4], 2 + rng.below(3)))
    accounts.push(Recollection { sequences })
  }

  compare(times, accounts)
}

test "an account contradicts itself just if no order has all that it says" (picks: Picks) {
  account = recalled(picks)
  said = statements_in([account])
  could_be_true =
    every_order(5).any(order => said.all(it => has_in_order(order, it.earlier, it.later)))
  circle = account.circle(five_events([:one_minute, :next_minute, :third_minute, none, none]))
  expect (circle is none) == could_be_true
  if circle is some(around) {
    expect around.size > 2 and around.first() == around.last()
    for at in 1..around.size {
      expect support([account], around[at - 1].id, around[at].id) == 1
    }
  }
}

fn recalled(picks: Picks) -> Recollection {
  Recollection { sequences: picks.map(picked => without_repeats(picked)) }
}

fn without_repeats(indexes: [Index]) -> List<Int> {
  var sequence = List<Int>()
  for index in indexes {
    if not sequence.has(index) { sequence.push(index) }
  }

  sequence
}

// An event's id is its index.
fn five_events(times: [Typed?]) -> List<Event> {
  List.filled_by(5, id => Event {
    id,
    label: "e",
    logged_at: parse_time(0, times[id]?.clock else ""),
  })
}

// ## The model

// `logged` has the orders that the log allows, and `possible` those that are left at the end.
data Model {
  logged: List<List<Int>>,
  possible: List<List<Int>>,
  accepted: List<Statement> = [],
  rejected: List<Statement> = [],
}

// A statement is accepted if an order that's still possible has it.
fn Model.new(times: [Typed?], accounts: [Recollection]) -> Model {
  logged = every_order(5).filter(order => could_happen_in_turn(order.filter_map(id => times[id])))
  var model = Model { logged, possible: logged }
  for statement in statements_in(accounts).sorted_by(it => -it.support) {
    agreeing = model.possible.filter(it => has_in_order(it, statement.earlier, statement.later))
    if agreeing.is_empty() {
      model.rejected.push(statement)
    } else {
      model.accepted.push(statement)
      model.possible = agreeing
    }
  }

  model
}

// Whether a clock that never goes back could have been within each of these times in turn.
fn could_happen_in_turn(times: [Typed]) -> Bool {
  var now = 0
  for time in times {
    now = max(now, time.first)
    if now > time.last { return false }
  }

  true
}

fn statements_in(accounts: [Recollection]) -> List<Statement> {
  pairs = List.filled_by(25, n => (n / 5, n % 5))
  pairs
    .map(((earlier, later)) => Statement {
      earlier,
      later,
      support: support(accounts, earlier, later),
    })
    .filter(statement => statement.support > 0)
}

fn support(accounts: [Recollection], earlier: Int, later: Int) -> Int {
  accounts.count(account => account.sequences.any(it => has_in_order(it, earlier, later)))
}

// A statement lost by lot if it would have been accepted had it come first among its equals.
fn Model.verdict_on(self, lost: Statement) -> Verdict {
  agreeing = @logged.filter(order => has_in_order(order, lost.earlier, lost.later))
  if agreeing.is_empty() { return :logged }
  stronger = @accepted.filter(it => it.support > lost.support)
  could_have_won =
    agreeing.any(order => stronger.all(it => has_in_order(order, it.earlier, it.later)))
  if could_have_won { :toss_up } else { :outweighed }
}

fn Model.is_placed(self, id: Int) -> Bool {
  [0, 1, 2, 3, 4].any(other => all_have(@possible, id, other) or all_have(@possible, other, id))
}

fn every_order(size: Int) -> List<List<Int>> {
  if size == 0 { return [[]] }
  every_order(size - 1)
    .flat_map(shorter => List.filled_by(size, at => shorter[..at] + [size - 1] + shorter[at..]))
}

fn has_in_order(order: [Int], earlier: Int, later: Int) -> Bool {
  order.find(earlier) is some(i) and order.find(later) is some(j) and i < j
}

fn all_have(orders: [List<Int>], earlier: Int, later: Int) -> Bool {
  orders.all(order => has_in_order(order, earlier, later))
}

fn positions_of(id: Int, orders: [List<Int>]) -> List<Int> {
  orders.filter_map(order => order.find(id).map(at => Int(at)))
}

// ## The comparison

fn compare(times: [Typed?], accounts: [Recollection]) {
  (model, merged) = (Model(times, accounts), merge(five_events(times), accounts))
  compare_timeline(model, merged)
  told = Story(merged)
  compare_stops(model, told)
  compare_steps(model, accounts, told.stops)
  compare_disputes(model, accounts, told)
  compare_topics(model, merged)

  // It makes no difference whose account comes first.
  expect merge(five_events(times), accounts.reversed()) == merged
}

fn compare_timeline(model: Model, merged: Timeline) {
  expect merged.accepted == model.accepted
  expect merged.rejected.map(it => it.statement) == model.rejected
  expect model.possible.has(merged.order.map(placing => placing.event))
  for placing in merged.order {
    positions = positions_of(placing.event, model.possible)
    expect positions.min() == placing.earliest and positions.max() == placing.latest
  }
}

fn compare_stops(model: Model, told: Story) {
  unplaced = [0, 1, 2, 3, 4].filter(id => not model.is_placed(id))
  expect told.unplaced.map(event => event.id).sorted() == unplaced
  orders = model.possible.map(order => order.filter(id => not unplaced.has(id)))
  expect orders.has(told.stops.map(stop => stop.event.id))
  for at, stop in told.stops {
    positions = positions_of(stop.event.id, orders)
    expect stop.number == at + 1
    expect positions.min() == stop.lowest - 1 and positions.max() == stop.highest - 1
  }
}

fn compare_steps(model: Model, accounts: [Recollection], stops: [Stop]) {
  expect stops.last()?.onward is none
  for at in 1..stops.size {
    (earlier, later) = (stops[at - 1].event.id, stops[at].event.id)
    against = support(accounts, later, earlier)
    expected: Evidence = if all_have(model.logged, earlier, later) {
      :logged(against)
    } else if all_have(model.possible, earlier, later) {
      :recalled(support(accounts, earlier, later), against)
    } else {
      :unsettled
    }

    expect stops[at - 1].onward == expected
  }
}

fn compare_disputes(model: Model, accounts: [Recollection], told: Story) {
  expect told.disputes.map(it => it.index).sorted() == List.filled_by(model.rejected.size, n => n)
  expect told.disputes.map(it => it.support) == model.rejected.map(it => it.support)
  for dispute in told.disputes {
    lost = model.rejected[dispute.index]
    expect (dispute.end().event.id, dispute.start().event.id) == (lost.earlier, lost.later)
    expect dispute.support == lost.support and dispute.verdict == model.verdict_on(lost)
    expect dispute.opposite == support(accounts, lost.later, lost.earlier)

    // A generated account may say both, but one like that can't be handed in.
    said = accounts.map(
      it => support([it], lost.earlier, lost.later) + support([it], lost.later, lost.earlier)
    )
    if not said.has(2) { expect dispute.neither == said.count(it => it == 0) }
    expect dispute.chain.all(stop => told.stops[stop.number - 1].event == stop.event)
    compare_steps(model, accounts, dispute.chain)

    // Without the statements that are as weak as the chain's weakest, nothing would stand against
    // it.
    supports = dispute.chain.filter_map(stop => recalled_by(stop))
    weakest = supports.min() else continue
    expect weakest >= lost.support
    expect model.verdict_on(Statement { ..lost, support: weakest }) is :toss_up
  }
}

// Each topic in turn is of the first event that no other beats, among the statements that are left.
fn compare_topics(model: Model, merged: Timeline) {
  order = merged.order.map(placing => placing.event)
  var left = model.rejected
  for topic in topics.find(merged) {
    naming = order.map(id => left.filter(it => it.earlier == id or it.later == id))
    at = naming.find_where(mine => naming.all(other => other.size <= mine.size))
      else panic("one is")
    expect topic.position == at and topic.event.id == order[at] and not naming[at].is_empty()
    expect topic.statements.map(index => model.rejected[index]) == naming[at]
    expect topic.support == naming[at].map(it => it.support).max()
    expect topic.against_log_count == naming[at].count(it => model.verdict_on(it) is :logged)
    left.retain(it => not naming[at].has(it))
  }

  expect left.is_empty()
}

fn recalled_by(stop: Stop) -> Int? {
  if stop.onward is some(:recalled(count, _)) { count } else { none }
}
