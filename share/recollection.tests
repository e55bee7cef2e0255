import ./events { exactly }

// Events whose ids are their letters, so that a sequence can be written as "abc".
pub fn lettered(letters: Str) -> List<Event> {
  letters.bytes.map(letter => Event { id: letter, label: "{Char(letter)}" })
}

// Reads sequences such as "abc de".
pub fn recalling(sequences: Str) -> Recollection {
  Recollection {
    sequences: sequences.split(' ').list().map(word => word.bytes.map(letter => Int(letter))),
  }
}

fn tallied(accounts: [Str]) -> List<Text> {
  events = lettered("abcd")
  tally(events, accounts.map(recalling)).map(statement => {
    "{events[statement.earlier].label}{events[statement.later].label}{statement.support}"
  })
}

test "a sequence puts each of its events before all the later ones" {
  expect tallied(["abc", "ac", "ca"]) == ["ab1", "ac2", "bc1", "ca1"]
}

test "nothing is said about events that share no sequence" {
  expect tallied(["ab bc d"]) == ["ab1", "bc1"]
}

test "saying something twice adds no support" { expect tallied(["ab ab ab"]) == ["ab1"] }

test "sequences that go round in a circle are found" {
  events = lettered("abcd")
  expect recalling("ab bc ca").circle(events) == lettered("cabc")
  expect recalling("ab ba").circle(events) == lettered("bab")
  expect recalling(each("", "abcd", "abc ad dc ab")).circle(events) is none
}

test "a memory that differs from the log doesn't contradict itself" {
  var events = lettered("ab")
  (events[0].logged_at, events[1].logged_at) = (some(exactly(1)), some(exactly(2)))
  expect recalling("ba").circle(events) is none
}

test "a sequence has only the debrief's events, once each" {
  expect recalling("ab ba").fits(lettered("abc"))
  expect not recalling(each("aba", "ab az")).fits(lettered("abc"))
}
