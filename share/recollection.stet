// What one member remembers. It has no name or rank in it, and is all that the merge is given.
import ./events { Event, EventId, max_events }
import ./precedence { Precedence, Statement }

pub const max_sequences = 12

// Events that the member can put in order, earliest first.
pub type Sequence = List<EventId>

// Someone who saw two things going on, and can't say how they interleaved, gives two sequences.
pub data Recollection { sequences: List<Sequence> = [[]] }
  where sequences.size <= max_sequences and sequences.all(sequence => sequence.size <= max_events)

pub fn Recollection.says(self, earlier: EventId, later: EventId) -> Bool {
  claim result == any sequence in @sequences {
    any j in 0..sequence.size {
      sequence[j] == later and any i in 0..j { sequence[i] == earlier }
    }
  }

  @sequences.any(sequence => sequence.find(earlier) is some(at) and sequence[at + 1..].has(later))
}

pub fn Recollection.is_empty(self) -> Bool { @sequences.all(sequence => sequence.size < 2) }

// Whether it has only these events, and none of them twice in a sequence.
pub fn Recollection.fits(self, events: [Event]) -> Bool {
  @sequences.all(sequence => {
    Set.of(sequence).size == sequence.size
      and sequence.all(id => events.any(event => event.id == id))
  })
}

// If the sequences can't all be true, returns events that they put in a circle. The first of those
// is also the last. The sequences have to fit `events`.
pub fn Recollection.circle(self, events: [Event]) -> List<Event>? {
  // The log is left out, since a memory may differ from it, and this mustn't give its times away.
  var known = Precedence(events.map(event => Event { ..event, logged_at: none }))
  for sequence in @sequences {
    indexes = sequence.map(
      id => events.find_where(event => event.id == id) else panic("it fits the events")
    )
    for at in 1..indexes.size {
      (earlier, later) = (indexes[at - 1], indexes[at])
      if known.chain(later, earlier) is some(chain) {
        around: List<Int> = [earlier, later]
        return (around + chain.map(link => link.later)).map(index => known.events[index])
      }

      known.accept(Statement { earlier, later, support: 1 })
    }
  }

  none
}

pub spec fn support_for(recollections: [Recollection], earlier: Event, later: Event) -> Int {
  recollections.count(recollection => recollection.says(earlier.id, later.id))
}

// Every statement that someone made, with the number of people who made it.
pub fn tally(events: [Event], recollections: [Recollection]) -> List<Statement> {
  claim every statement in result {
    statement.is_about(events)
      and statement.support > 0
      and statement.support
        == support_for(recollections, events[statement.earlier], events[statement.later])
  }

  claim every earlier, first in events {
    every later, second in events {
      support = support_for(recollections, first, second)
      earlier == later or support == 0 or result.has(Statement { earlier, later, support })
    }
  }

  statements_in(supports(events, recollections))
}

// `result[a][b]` accounts put event a before event b.
fn supports(events: [Event], recollections: [Recollection]) -> List<List<Int>> {
  events.map(first => events.map(second => {
    Int(recollections.count(recollection => recollection.says(first.id, second.id)))
  }))
}

fn statements_in(counted: [List<Int>]) -> List<Statement> {
  var statements = List<Statement>()
  for earlier, row in counted {
    for later, support in row {
      if earlier != later and support > 0 { statements.push(Statement { earlier, later, support }) }
    }
  }

  statements
}
