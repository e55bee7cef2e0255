// The brigade's debriefs.
import server/backend { User }
import ../share/callout { Callout, Stage }
import ./access
import ./state { State }

pub data Summary { key id: Text, callout: Callout, stage: Stage }

export query list(user: User, db: State) -> List<Summary> {
  access.debriefs(db, user)
    .map(((id, debrief)) => Summary { id, callout: debrief.callout, stage: debrief.stage })
}
