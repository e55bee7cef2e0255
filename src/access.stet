// Who may see and do what. Queries and mutations get their rows from these functions, and don't
// test the user themselves.
import server/backend { User }
import ./roles { Role }
import ./state { Debrief, State }

fn may_see(user: User, debrief: Debrief) -> Bool {
  debrief.stage is not :draft or user.role >= Role.facilitator.rank()
}

// The debriefs that the user may see, each with its id.
pub fn debriefs(db: State, user: User) -> List<(Text, Debrief)> {
  db.debriefs.all().to_list().filter(((_, debrief)) => may_see(user, debrief))
}
