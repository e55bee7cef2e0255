// What the server saves, and the rules that it follows. Rows are held in memory, and each change is
// synced to a log on disk before the reply is sent.
import server/members
import server/saved_state
import server/store
import ../share/callout { Callout, Stage }
import ../share/events { Event, EventId }
import ../share/ranks { Rank }
import ./roles { Role }

// A form shows the message that follows each `where`.
pub type UserName = Text
  where not it.is_blank() and it.char_count() <= 100, "Enter a name of up to 100 characters."

pub data Debrief {
  callout: Callout,
  stage: Stage = :draft,
  events: List<Event> = [],
  next_event_id: EventId = 1,
  crew: List<Text> = [],  // The ids of the members who attended.
}

fn Debrief.extends(self, earlier: Debrief) -> Bool {
  @stage is not :draft
    and earlier.crew.all(id => @crew.has(id))
    and earlier.events.all(was => @events.any(now => now.id == was.id and now.label == was.label))
}

pub type State {
  // By user id. Show these to others, and not email addresses.
  pub names: store.Table<Text, UserName> = store.Table(),
  pub ranks: store.Table<Text, Rank> = store.Table(),        // by user id
  pub debriefs: store.Table<Text, Debrief> = store.Table(),  // by id
}

pub State is store.Tables

pub const database = saved_state.Database<State>.new()

// Users sign in with an email address that they've shown is theirs. Their session is in a cookie.
pub const store_options: saved_state.Options = saved_state.Options {
  members: members.Options {
    token_transport: :cookie,
    names: :confirmed_emails,
    // So that an admin who leaves can be removed by another. Any admin can then demote or disable
    // the rest, so say that in your README.
    top_role: Role.admin.rank(),
  },
}

pub State is saved_state.Stored {
  keeps_members = true
  keeps_jobs = true
  staff_role = Role.facilitator.rank()  // The lowest rank for an export that takes `Staff`.

  // This runs after every change, whichever mutation, job or sign-up made it. If a rule is broken,
  // nothing is saved. To add a rule, copy one of these, and test it in state.tests.
  fn rules(before: State, after: State, edit tx: saved_state.Tx) {
    // A new table won't compile until it's listed here. Give it a rule, or write `name: _`.
    State { names, ranks, debriefs } = after

    only_own_name = names.all_changes(before.names, (member_id, _, _) => member_id == tx.user_id)
    tx.guard_rule(
      "only a facilitator can set someone else's name",
      only_own_name or tx.role >= Role.facilitator.rank(),
    )

    same_ranks = ranks.all_changes(before.ranks, (_, _, _) => false)
    tx.guard_rule(
      "only a facilitator records a rank",
      same_ranks or tx.role >= Role.facilitator.rank(),
    )

    by_facilitator = tx.role >= Role.facilitator.rank()
      or debriefs.all_changes(before.debriefs, (_, _, _) => false)
    kept_by_facilitator = tx.keeps_rule("only a facilitator changes a debrief", by_facilitator)
    proved require kept_by_facilitator

    only_grows = debriefs.all_changes(before.debriefs, (_, was, now) => {
      if was is some(opened) and opened.stage is :open and now is some(changed) {
        changed.extends(opened)
      } else {
        true
      }
    })

    tx.guard_rule("an open debrief keeps its events' wording and its crew", only_grows)
  }
}
