// Where each of a debrief's topics stands, and the order in which a meeting takes them.
import ./topics { Topic }

// This is the same for everyone who looks.
pub data Standing { ask_count: Int = 0 }

// `has_asked` is about the member who is looking.
pub data Item { topic: Topic, standing: Standing = Standing {}, has_asked: Bool = false }

pub fn in_order(items: [Item]) -> List<Item> {
  items.sorted_by(item => (-item.standing.ask_count, -item.topic.support, item.topic.position))
}
