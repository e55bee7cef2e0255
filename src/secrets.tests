// Each of these plays a scene twice, changing only a secret, and fails if any route then sends an
// outsider something different.
import calls { Edit, Seen }
import server/scenarios { Reply, TestClient }
import server/two_worlds
import ../share/recollection { Sequence }
import ./account { signed_in }
import ./brigade { Brigade, paged, on_scene, power_off, seen_account, water_on, with_open_debrief }
import ./event_list { Entry }
import ./main { play }
import ./recalling

fn give(member: TestClient, id: Str, sequence: Sequence) -> Reply {
  brigade.arrange(member, id, [sequence])
  member.post_call(Server.recalling.hand_in(id, seen_account(member, id)))
}

test "nobody else can tell what an account says, or who handed it in" with scenarios {
  set_time_limit(5m)
  two_worlds.run(play, worlds => {
    Brigade { id, ann, bo, cy, .. } = with_open_debrief()
    _ = worlds.secretly_either(
      owner: ann,
      outsiders: [cy, signed_in("admin")],
      () => give(ann, id, [power_off, water_on]),
      () => give(bo, id, [water_on, power_off]),
    )
  })
}

test "after closing, nobody else can tell which of two members gave which account" with scenarios {
  set_time_limit(5m)
  two_worlds.run(play, worlds => {
    Brigade { id, ann, bo, cy, .. } = with_open_debrief()
    admin = signed_in("admin")
    _ = give(cy, id, [power_off, water_on])
    _ = worlds.secretly_either(
      owner: ann,
      outsiders: [cy, copy admin],
      () => {
        _ = give(bo, id, [water_on, power_off])
        give(ann, id, [power_off, water_on])
      },
      () => {
        _ = give(bo, id, [power_off, water_on])
        give(ann, id, [water_on, power_off])
      },
    )
    brigade.close(admin, id)
  })
}

test "until closing, a member can't tell what the radio log says" with scenarios {
  set_time_limit(5m)
  two_worlds.run(play, worlds => {
    Brigade { id, fay, ann, .. } = with_open_debrief()
    was = brigade.entries[0]
    _ = worlds.secretly(owner: fay, outsiders: [copy ann], () => {
      fay.post_call(Server.event_list.update(id, paged, Edit.of(was, Entry { ..was, day: 1 })))
    })

    _ = give(ann, id, [paged, on_scene])
  })
}
