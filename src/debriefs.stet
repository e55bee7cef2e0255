// The brigade's debriefs, as any member may see them.
import server/backend { User }
import ../share/agenda { Headway }
import ../share/callout { Callout, Stage }
import ./access
import ./crew { Member }
import ./state { Debrief, State }

// The asking member's own part in a debrief.
pub type Part = not_on_crew | not_handed_in | handed_in

// This says how many accounts are in, but not whose. `headway` is none until the debrief is closed.
pub data Summary {
  key id: Text,
  callout: Callout,
  stage: Stage,
  crew_size: Int,
  account_count: Int,
  own_part: Part,
  headway: Headway?,
}

fn summarize(db: State, user: User, id: Str, debrief: Debrief) -> Summary {
  Summary {
    id,
    callout: debrief.callout,
    stage: debrief.stage,
    crew_size: debrief.crew.size,
    account_count: db.handed_in_count(id, debrief),
    own_part: part_for(access.is_on_crew(user, debrief), db.has_handed_in(id, user.id)),
    headway: if debrief.stage is :closed { headway_in(db, id) } else { none },
  }
}

pub fn headway_in(db: State, id: Str) -> Headway {
  Headway(db.topics_of(id).map(topic => db.standing(id, topic.event.id)))
}

table part_for(is_on_crew: Bool, has_handed_in: Bool) -> Part {
  false | _     => :not_on_crew
  true  | false => :not_handed_in
  true  | true  => :handed_in
}

export query list(user: User, db: State) -> List<Summary> {
  access.debriefs(db, user).map(((id, debrief)) => summarize(db, user, id, debrief))
}

// `crew` is empty once the debrief has closed, so that no names are shown beside a timeline.
pub data Overview { summary: Summary, crew: List<Member>, may_facilitate: Bool }

export query one(user: User, db: State, id: Text) -> Overview {
  debrief = access.debrief(db, user, id)
  Overview {
    summary: summarize(db, user, id, debrief),
    crew: if debrief.stage is :closed { [] } else { crew.named(db, debrief.crew) },
    may_facilitate: access.is_facilitator(user),
  }
}
