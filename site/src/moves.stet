// Keeps a member's moves until they're saved or refused, however long the connection is down. They
// are only in memory, and the page reloads when anyone else signs in.
import calls { CallError, Seen }
import ../../share/recollection { Recollection }
import ../../src/recalling

// `made_on` is the saved account that the moves began from. `is_held` is set once a try has failed.
data Unsaved { made_on: Recollection, latest: Recollection, is_held: Bool = false }

var by_debrief = Map<Text, Unsaved>()

// The account as its member has made it, or none if that's saved.
pub fn unsaved(id: Str) -> Recollection? { @by_debrief.get(id)?.latest }

pub fn make(id: Text, made_on: Recollection, arranged: Recollection) {
  @by_debrief.get_or_insert(id, Unsaved { made_on, latest: arranged }).latest = arranged
  save(id)
}

// Waits for the server's answer to the moves so far. It gives up, and returns false, if they're
// held or another is made.
pub fn settle(id: Text) -> Bool {
  so_far = unsaved(id) else return true
  await until unsaved(id) != so_far or @by_debrief.get(id)?.is_held == true
  unsaved(id) is none
}

// One call goes at a time, so it replaces only what this screen has read or may itself have saved.
// That also makes it safe to send again after a lost reply.
action save(id: Text) {
  skip if running for id

  var in_doubt = List<Recollection>()
  while @by_debrief.get(id) is some(found) {
    Unsaved { made_on, latest, .. } = copy found

    // allow(unchecked-edit): `made_on` is what the screen showed before these moves.
    await Server.recalling.arrange(
      id,
      Seen.of(made_on),
      latest,
      unconfirmed: in_doubt,
    ) catch error {
      if not may_pass(error) {
        _ = @by_debrief.swap_remove(id)
        fail error
      }

      if error.kind is :uncertain and not in_doubt.has(latest) { in_doubt.push(latest) }
      if edit @by_debrief.get(id) is some(moves) { moves.is_held = true }
      await sleep(5s)
      await until not Server.session_ended
      continue
    }

    in_doubt.clear()
    if unsaved(id) is some(newer) and newer != latest {
      @by_debrief[id] = Unsaved { made_on: latest, latest: newer }
    } else {
      _ = @by_debrief.swap_remove(id)
    }
  }
}

// A session may end in a long outage, and its member can sign in again without leaving the screen.
fn may_pass(error: CallError) -> Bool {
  error.kind is :unreachable | :uncertain | :signed_out and error.fault is none
}
