// The brigade's debriefs, as any member may see them.
import server/backend { User }
import ../share/callout { Callout, Stage }
import ./access
import ./crew { Member }
import ./state { Debrief, State }

pub data Summary { key id: Text, callout: Callout, stage: Stage }

fn summarize(id: Str, debrief: Debrief) -> Summary {
  Summary { id, callout: debrief.callout, stage: debrief.stage }
}

export query list(user: User, db: State) -> List<Summary> {
  access.debriefs(db, user).map(((id, debrief)) => summarize(id, debrief))
}

pub data Overview { summary: Summary, crew: List<Member>, may_facilitate: Bool }

export query one(user: User, db: State, id: Text) -> Overview {
  debrief = access.debrief(db, user, id)
  Overview {
    summary: summarize(id, debrief),
    crew: crew.named(db, debrief.crew),
    may_facilitate: access.is_facilitator(user),
  }
}
