// The meeting about a closed debrief.
import server/backend { User }
import ../share/agenda { Item, in_order }
import ./access
import ./state { State }

// It's empty until the debrief is closed.
export query items(user: User, db: State, id: Text) -> List<Item> {
  _ = access.debrief(db, user, id)
  in_order(db.topics_of(id).map(topic => Item { topic }))
}
