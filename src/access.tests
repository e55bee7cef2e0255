import server/access_test { Customer }
import server/scenarios { anonymous }
import server/two_worlds
import ./account { signed_in }
import ./brigade { paged, shed_fire, water_on }
import ./lessons
import ./main { play }
import ./people { invited }
import ./recalling
import ./secrets

// This fails if a member can see or change what's another's, or use what's only for facilitators.
// It finds each export by itself. What the whole brigade is meant to see is listed here.
test "each route keeps users apart" with scenarios {
  set_time_limit(5m)
  access_test.run(play, set_up_users, [
    :shared("/_calls/account/join"),
    :shared("/_calls/reset/*"),
    :shared("/_calls/debriefs/*"),
    :shared("/_calls/lessons/list"),
    :shared("/_calls/closing/timeline_of"),
    :shared("/_calls/meeting/items"),
    :shared("/_calls/meeting/set_ask"),
  ])
}

// The test above lets a `:shared` route send anything. This one plays a scene twice, changing only
// a secret, and fails if any route then sends an outsider something different. secrets.tests has
// more like it.
test "only facilitators can tell what a member's email address is" with scenarios {
  set_time_limit(5m)
  two_worlds.run(play, worlds => {
    (admin, (bo, _)) = (signed_in("admin"), invited("bo"))
    _ = worlds.secretly_either(
      owner: admin,
      outsiders: [copy bo, anonymous()],
      () => admin.post_call(Server.people.invite("Ann", "ann@example.com", :member)),
      () => admin.post_call(Server.people.invite("Ann", "amy@example.com", :member)),
    )
    secrets.try_facilitating(bo, "none")
  })
}

// What a facilitator may use follows `except`, so a new route is taken to be for admins.
const only_for_admins = "/_calls/people/* except /_calls/people/list /_calls/people/set_rank"

// This is called for each of two users, on one server. If the test can't make an export work, it
// prints a line to add here, and a release waits for that.
fn set_up_users(name: Str) -> Customer {
  ((user, user_id), (signed_out, _)) = (invited(name), invited("old-{name}"))
  admin = signed_in("admin")
  expect signed_out.post("/_calls/sign_out", "").status() == 204
  ((clerk, clerk_id), (leaver, leaver_id)) =
    (invited("clerk-{name}", :facilitator), invited("left-{name}", :facilitator))
  id = brigade.draft(admin, shed_fire, brigade.entries, [user_id, clerk_id, leaver_id])
  brigade.open(admin, id)
  brigade.hand_in(user, id, [[paged, water_on]])
  user.send(Server.recalling.take_back(id))
  closed_id = brigade.open_another(admin, id)
  brigade.hand_in_all([copy clerk, copy leaver], closed_id)
  brigade.hand_in(user, closed_id, [[water_on, paged]])  // so that there's a topic
  brigade.close(admin, closed_id)
  admin.send(Server.lessons.add(closed_id, "Do a lap", event_id: paged))
  brigade.retime(admin, id, paged, "23:57")
  Customer {
    people: [user],
    staff: [copy admin, copy clerk],  // secrets.tests shows what even they can't see.
    staff_only: [
      "/_calls/people/*", "/_calls/facilitating/*", "/_calls/event_list/*", "/_calls/crew/*",
      "/_calls/closing/close", "/_calls/lessons/add", "/_calls/lessons/remove",
      "/_calls/meeting/save_finding", "/_calls/meeting/remove_finding", "/_calls/reminding/*",
    ],
    refused: [(signed_out, "/_calls/account/my_name"), (clerk, only_for_admins)],
    leavers: [(leaver, admin.new_call(Server.people.set_disabled(leaver_id, true)))],
  }
}
