// The order in which a meeting takes a debrief's topics.
import ./topics { Topic }

pub data Item { topic: Topic }

pub fn in_order(items: [Item]) -> List<Item> {
  items.sorted_by(item => (-item.topic.support, item.topic.position))
}
