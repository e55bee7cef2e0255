// The brigade's debriefs, as any member may see them.
import server/backend { User }
import ../share/callout { Callout, Stage }
import ./access
import ./state { Debrief, State }

pub data Summary { key id: Text, callout: Callout, stage: Stage }

fn summarize(id: Str, debrief: Debrief) -> Summary {
  Summary { id, callout: debrief.callout, stage: debrief.stage }
}

export query list(user: User, db: State) -> List<Summary> {
  access.debriefs(db, user).map(((id, debrief)) => summarize(id, debrief))
}

export query one(user: User, db: State, id: Text) -> Summary {
  summarize(id, access.debrief(db, user, id))
}
