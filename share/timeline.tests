import ./recollection { lettered, recalling }

// `log` has the events that have a time, in order.
pub fn merged(letters: Str, accounts: [Str], log: Str = "") -> Timeline {
  var events = lettered(letters)
  for edit event in events {
    if log.find(u8(event.id)) is some(at) { event.logged_at = at * 60 }
  }

  merge(events, accounts.map(recalling))
}

fn Timeline.spelled(self, indexes: [Int]) -> Text {
  indexes.map(index => @events[index].label).join("")
}

fn Timeline.spelled_order(self) -> Text { @spelled(@order.map(placing => placing.event)) }

fn Timeline.spelled_conflicts(self) -> List<Text> {
  @rejected.map(conflict => {
    Statement { earlier, later, .. } = conflict.statement
    "{@spelled([earlier, later])} against {@spelled([later])}{@spelled(conflict.chain.map(link => link.later))}"
  })
}

test "two memories outweigh one" {
  timeline = merged(each("ab", "ba"), ["ab", "ba", "ba"])
  expect timeline.spelled_order() == "ba" and timeline.spelled_conflicts() == ["ab against ba"]
}

test "the whole crew doesn't outweigh the log" {
  timeline = merged("ab", ["ba", "ba", "ba"], log: "ab")
  expect timeline.spelled_order() == "ab" and timeline.accepted.is_empty()
}

test "memories can't get round the log by way of an event that has no time" {
  timeline = merged("abx", ["bx", "bx", "xa"], log: "ab")
  expect timeline.spelled_order() == "abx" and timeline.spelled_conflicts() == ["xa against abx"]
}

test "a circle is broken at its least supported statement, which nobody opposed directly" {
  timeline = merged(each("abc", "cba"), ["ca", "bc", "bc", "ab", "ab", "ab"])
  expect timeline.spelled_order() == "abc" and timeline.spelled_conflicts() == ["ca against abc"]
}

test "a tie goes by the order in which the events are given" {
  drawn = each("ab", "ba")
  expect merged(drawn, ["ab", "ba"]).spelled_order() == drawn
}

test "an event that's loosely tied down has a range of positions" {
  timeline = merged("xabcd", ["abcd", "axd"])
  expect timeline.spelled_order() == "abxcd"
  expect timeline.order.map(placing => (placing.earliest, placing.latest))
    == [(0, 0), (1, 2), (1, 3), (2, 3), (4, 4)]
}

test "there may be nothing to merge" {
  expect merged("", []).order.is_empty()
  expect merged("ba", [], log: "ab").spelled_order() == "ab"
}

// ## Against a slow model

type Index = Int where 0 <= it < 5
type Minute = Int where 0 <= it < 3

fn every_order(size: Int) -> List<List<Int>> {
  if size == 0 { return [[]] }
  every_order(size - 1)
    .flat_map(shorter => List.filled_by(size, at => shorter[..at] + [size - 1] + shorter[at..]))
}

fn has_in_order(order: [Int], earlier: Int, later: Int) -> Bool {
  order.find(earlier) is some(i) and order.find(later) is some(j) and i < j
}

fn without_repeats(indexes: [Index]) -> List<Int> {
  var sequence = List<Int>()
  for index in indexes {
    if not sequence.has(index) { sequence.push(index) }
  }

  sequence
}

// The model keeps every order that's still possible, and accepts a statement if one of them has it.
test "the merge matches a search of every order" (times: [Minute?; 5], picks: List<List<Index>>) {
  events = List.filled_by(5, id => Event {
    id,
    label: "e",
    logged_at: times[id].map(minute => minute * 60),
  })

  sequences = picks.map(picked => without_repeats(picked))
  var possible = every_order(5).filter(order => {
    logged = order.filter_map(id => times[id])
    logged == logged.sorted()
  })

  var accepted = List<Statement>(), rejected = List<Statement>()
  var statements = List.filled_by(25, n => {
    (earlier, later) = (n / 5, n % 5)
    Statement { earlier, later, support: sequences.count(it => has_in_order(it, earlier, later)) }
  })

  statements.retain(statement => statement.support > 0)
  for statement in statements.sorted_by(it => -it.support) {
    agreeing = possible.filter(order => has_in_order(order, statement.earlier, statement.later))
    if agreeing.is_empty() {
      rejected.push(statement)
    } else {
      accepted.push(statement)
      possible = agreeing
    }
  }

  recollections = sequences.map(sequence => Recollection { sequences: [sequence] })
  timeline = merge(events, recollections)
  expect timeline.accepted == accepted and timeline.rejected.map(it => it.statement) == rejected
  expect possible.has(timeline.order.map(placing => placing.event))
  for placing in timeline.order {
    positions = possible.filter_map(order => order.find(placing.event).map(at => Int(at)))
    expect positions.min() == placing.earliest and positions.max() == placing.latest
  }

  // It makes no difference whose account comes first.
  expect merge(events, recollections.reversed()) == timeline
}
