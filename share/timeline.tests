import ./events { exactly }
import ./recollection { lettered, recalling }

// `log` has the events that have a time, in order.
pub fn merged(letters: Str, accounts: [Str], log: Str = "") -> Timeline {
  var events = lettered(letters)
  for edit event in events {
    if log.find(u8(event.id)) is some(at) { event.logged_at = exactly(at * 60) }
  }

  merge(events, accounts.map(recalling))
}

fn Timeline.spelled(self, indexes: [Int]) -> Text {
  indexes.map(index => @events[index].label).join("")
}

fn Timeline.spelled_order(self) -> Text { @spelled(@order.map(placing => placing.event)) }

fn Timeline.spelled_conflicts(self) -> List<Text> {
  @rejected.map(conflict => {
    Statement { earlier, later, .. } = conflict.statement
    "{@spelled([earlier, later])} against {@spelled([later])}{@spelled(conflict.chain.map(link => link.later))}"
  })
}

test "two memories outweigh one" {
  timeline = merged(each("ab", "ba"), ["ab", "ba", "ba"])
  expect timeline.spelled_order() == "ba" and timeline.spelled_conflicts() == ["ab against ba"]
}

test "the whole crew doesn't outweigh the log" {
  timeline = merged("ab", ["ba", "ba", "ba"], log: "ab")
  expect timeline.spelled_order() == "ab" and timeline.accepted.is_empty()
}

test "memories can't get round the log by way of an event that has no time" {
  timeline = merged("abx", ["bx", "bx", "xa"], log: "ab")
  expect timeline.spelled_order() == "abx" and timeline.spelled_conflicts() == ["xa against abx"]
}

test "a circle is broken at its least supported statement, which nobody opposed directly" {
  timeline = merged(each("abc", "cba"), ["ca", "bc", "bc", "ab", "ab", "ab"])
  expect timeline.spelled_order() == "abc" and timeline.spelled_conflicts() == ["ca against abc"]
}

test "a tie goes by the order in which the events are given" {
  drawn = each("ab", "ba")
  expect merged(drawn, ["ab", "ba"]).spelled_order() == drawn
}

test "an event that's loosely tied down has a range of positions" {
  timeline = merged("xabcd", ["abcd", "axd"])
  expect timeline.spelled_order() == "abxcd"
  expect timeline.order.map(placing => (placing.earliest, placing.latest))
    == [(0, 0), (1, 2), (1, 3), (2, 3), (4, 4)]
}

test "there may be nothing to merge" {
  expect merged("", []).order.is_empty()
  expect merged("ba", [], log: "ab").spelled_order() == "ab"
}
