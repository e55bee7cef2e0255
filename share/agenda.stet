// Where each of a debrief's topics stands, and the order in which a meeting takes them.
import json { Json }
import ./topics { Topic }

pub table Outcome | label: Str              | is_doubt: Bool {
  stands          | "The timeline stands"   | false
  unsure          | "Still unsure"          | false
  doubt_timeline  | "We doubt the timeline" | true
  doubt_log       | "We doubt a log time"   | true
}

pub type Note = Text where it.char_count() <= 500, "Keep the note to 500 characters."

pub data Finding { outcome: Outcome, note: Note = "" }

// Every member is sent all of this, and a facilitator sets all of it.
pub Finding is Json

// Why the outcome can't be this topic's, or none if it can.
pub fn Outcome.refusal(self, topic: Topic) -> Str? {
  match self {
    :doubt_timeline if topic.against_log_count == topic.statements.size =>
      "The radio log settles all of this topic, so only a log time can be in doubt."
    :doubt_log if topic.against_log_count == 0 =>
      "Nothing in this topic goes against the radio log."
    else => none
  }
}

// This is the same for everyone who looks.
pub data Standing { finding: Finding? = none, ask_count: Int = 0 }

pub fn Standing.is_talked_through(self) -> Bool { @finding is not none and @ask_count == 0 }
pub fn Standing.is_raised_again(self) -> Bool { @finding is not none and @ask_count > 0 }

// How far a meeting has got.
pub data Headway { talked_through: Int, topic_count: Int }

pub fn Headway.new(standings: [Standing]) -> Headway {
  Headway {
    talked_through: standings.count(it => it.is_talked_through()),
    topic_count: standings.size,
  }
}

pub fn Headway.label(self) -> Text {
  if @topic_count == 0 { return "Nothing to talk through" }
  "{@talked_through} of {@topic_count} talked through"
}

// `has_asked` is about the member who is looking.
pub data Item { topic: Topic, standing: Standing = Standing {}, has_asked: Bool = false }

pub fn in_order(items: [Item]) -> List<Item> {
  claim is_permutation(result, items)
  claim is_in_order(result)

  items.sorted_by(
    item => (
      item.standing.is_talked_through(),
      -item.standing.ask_count,
      -item.topic.support,
      item.topic.position,
    )
  )
}

pub spec fn is_in_order(items: [Item]) -> Bool {
  every j, later in items {
    every i in 0..j { not goes_before(later, items[i]) }
  }
}

spec fn goes_before(one: Item, other: Item) -> Bool {
  (asks, other_asks) = (one.standing.ask_count, other.standing.ask_count)
  is_left = one.standing.finding is none or asks != 0
  if is_left != (other.standing.finding is none or other_asks != 0) { return is_left }
  if asks != other_asks { return asks > other_asks }
  if one.topic.support != other.topic.support { return one.topic.support > other.topic.support }
  one.topic.position < other.topic.position
}
