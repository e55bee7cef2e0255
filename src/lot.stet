// The order in which a facilitator lists events is likely to be their own version of the callout.
// Shuffling keeps it from steering the crew or settling a tie.
import sha256
import ../share/events { Event }

// The same seed gives the same order, and an event that's added doesn't disturb the others.
pub fn shuffled(events: [Event], seed: Str) -> List<Event> {
  claim is_permutation(result, events)

  events.sorted_by(
    event => sha256.sha256("{seed} {event.id}").be64(0) else panic("a hash has 32 bytes")
  )
}

test "each of three events comes first about as often as the others" {
  listed = List.filled_by(3, id => Event { id, label: "Event" })
  firsts = List.filled_by(900, seed => shuffled(listed, "{seed}")[0].id)
  for id in 0..3 { expect 250 < firsts.count(first => first == id) < 350 }
}
