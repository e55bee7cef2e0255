import ./timeline { merged }

// Each topic is written as its event and then its statements, where "hg" is "h before g".
fn spelled(timeline: Timeline) -> List<Text> {
  find(timeline).map(topic => {
    said = topic.statements.map(index => timeline.rejected[index].statement)
    pairs = said.map(it => timeline.events[it.earlier].label + timeline.events[it.later].label)
    "{topic.event.label}: {pairs.sorted().join(" ")}"
  })
}

test "the most named event goes first, whichever way the lot fell" {
  barn = merged(each("abcdefgh", "hgfedcba"), [
    "abcdefgh", "abcdefhg", "abcdefhg", "aebcdfgh", "bacdfgh",
  ])
  expect spelled(barn) == ["e: eb ec ed", "a: ba", "g: hg"]
  expect find(barn).map(topic => (topic.position, topic.support)) == [(4, 1), (0, 1), (6, 2)]
}

test "a tie goes to the earliest in the merged order" {
  expect spelled(merged(each("abc", "cba", "bca"), ["abc", "abc", "cba"])) == ["a: ba ca", "b: cb"]
}

test "an event isn't named by being in a chain" {
  timeline = merged("abcde", ["ac cd", "ac cd", "bc ce", "bc ce", "da", "eb"])
  expect spelled(timeline) == ["a: da", "b: eb"]
}

test "there's no topic if nothing was rejected" {
  expect find(merged("abc", ["abc", "abc", "abc"])).is_empty()
}

test "a topic counts its statements that are against the log" {
  timeline = merged("abc", ["abc", "abc", "cab"], log: "ac")
  expect spelled(timeline) == ["c: ca cb"] and find(timeline)[0].against_log_count == 1
}
