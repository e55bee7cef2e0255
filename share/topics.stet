// Groups a timeline's rejected statements by the events that they're about. Topics aren't saved,
// but asks, findings and lessons are saved under their events' ids. So a later release has to
// find the same topics in a timeline that has already closed.
import ./events { Event }
import ./story
import ./timeline { Timeline }

// `position` is the event's place in the merged order, and `statements` are indexes of the
// timeline's rejected ones. `support` is the highest that any of them has.
pub data Topic {
  event: Event,
  position: Int,
  statements: List<Int>,
  support: Int,
  against_log_count: Int,
}

pub fn find(merged: Timeline) -> List<Topic> {
  // Every rejected statement is in exactly one topic, whose event it names.
  claim every index in 0..merged.rejected.size {
    result.count(topic => topic.statements.has(index)) == 1
  }

  claim every topic in result { is_about_its_event(topic, merged) }

  var topics = List<Topic>(), left = List.filled_by(merged.rejected.size, index => index)
  while not left.is_empty() {
    invariant every index in left { 0 <= index < merged.rejected.size }
    invariant every index in 0..merged.rejected.size {
      topics.count(topic => topic.statements.has(index)) == Int(not left.has(index))
    }

    position = most_named(merged, left)
    event = merged.order[position].event
    topics.push(Topic(merged, position, left.filter(index => names(merged, index, event))))
    left = left.filter(index => not names(merged, index, event))
  }

  topics
}

// The position of the event that the most of these statements name, and the earliest on a tie.
fn most_named(merged: Timeline, statements: [Int]) -> Int {
  var counts = List.filled(merged.events.size, 0)
  for index in statements {
    counts[merged.rejected[index].statement.earlier] += 1
    counts[merged.rejected[index].statement.later] += 1
  }

  most = counts.max() else panic("a statement is about two events")
  merged.order.find_where(placing => counts[placing.event] == most)
    else panic("the order has every event")
}

fn names(merged: Timeline, index: Int, event: Int) -> Bool {
  statement = merged.rejected[index].statement
  statement.earlier == event or statement.later == event
}

fn Topic.new(merged: Timeline, position: Int, statements: [Int]) -> Topic {
  Topic {
    event: merged.events[merged.order[position].event],
    position,
    statements,
    support: statements.map(index => merged.rejected[index].statement.support).max()
      else panic("a statement names its event"),
    against_log_count: statements.count(
      index => story.verdict_on(merged.rejected[index]) is :logged
    ),
  }
}

spec fn is_about_its_event(topic: Topic, merged: Timeline) -> Bool {
  topic.statements.size > 0 and every index in topic.statements {
    merged.rejected.get(index) is some(conflict)
      and (merged.events.get(conflict.statement.earlier) == topic.event
        or merged.events.get(conflict.statement.later) == topic.event)
  }
}
