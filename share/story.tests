import ./events { clock_of, parse_time }
import ./timeline { merged }

fn spelled(stops: [Stop]) -> Text { stops.map(stop => stop.event.label).join("") }

test "each step says what it rests on, and how many had it the other way" {
  story = Story(merged("abcd", ["bacd", "bcd", "bdc"], log: "ab"))
  expect spelled(story.stops) == "abcd"
  expect story.stops.filter_map(stop => stop.onward)
    == [:logged(1), :recalled(3, 0), :recalled(2, 1)]
  expect story.disputes.map(dispute => dispute.verdict) == [:logged, :outweighed]
}

test "an event that nobody placed gets no number, and widens no other's range" {
  story = Story(merged("zabcd", ["abd", "acd"]))
  expect story.unplaced.map(event => event.label) == ["z"]
  expect story.stops.map(stop => (stop.lowest, stop.highest)) == [(1, 1), (2, 3), (2, 3), (4, 4)]
  expect story.stops[1].onward == :unsettled
}

test "a statement is a toss-up if the chain's weakest link is no better supported" {
  story = Story(merged("abc", ["ab", "ab", "bc", "ca"]))
  expect story.disputes.map(dispute => (spelled(dispute.chain), dispute.verdict))
    == [("abc", :toss_up)]
}

test "a tie isn't a toss-up if a stronger chain had already settled it" {
  story = Story(merged(each("abc", "cba"), ["ab", "ab", "bc", "bc", "ac", "ca"]))
  expect story.disputes.map(dispute => (spelled(dispute.chain), dispute.verdict))
    == [("abc", :outweighed)]
}

test "the best supported dispute comes first" {
  story = Story(merged("abc", ["ba", "cb", "cb"], log: "abc"))
  expect story.disputes.map(dispute => dispute.support) == [2, 1]
}

// test/earlier_data.py shows that such a timeline is read as this one is written.
test "a timeline that took 23:14 for 23:14:00 still reads as it did" {
  var saved = Timeline { ..merged("ab", ["ba", "ba", "ba"], log: "ab"), has_whole_minutes: false }
  saved.events[0].logged_at = parse_time(0, "23:14")
  saved.events[1].logged_at = parse_time(0, "23:14:30")
  story = Story(saved)
  expect spelled(story.stops) == "ab" and story.stops[0].onward == :logged(3)
  expect story.stops.filter_map(stop => stop.event.logged_at).map(clock_of) == ["23:14", "23:14:30"]
  expect story.disputes.map(dispute => (spelled(dispute.chain), dispute.verdict))
    == [("ab", :logged)]
  expect story.disputes[0].chain[0].onward == :logged(3)
}

test "a range of positions is put in words" {
  stop = copy Story(merged("ab", ["ab"])).stops[0]
  expect Stop { ..stop, lowest: 1, highest: 2 }.leeway() == "1st or 2nd"
  expect Stop { ..stop, lowest: 12, highest: 23 }.leeway() == "12th to 23rd"
}
