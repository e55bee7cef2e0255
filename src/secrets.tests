// Each of these plays a scene twice, changing only a secret, and fails if any route then sends an
// outsider something different.
import calls { Edit, Seen }
import server/scenarios { Reply, TestClient }
import server/two_worlds
import ../share/agenda { Finding, Standing }
import ../share/radio_log { RadioLog }
import ../share/recollection { Recollection, Sequence }
import ./account { signed_in }
import ./barn { event_e, event_g, with_barn }
import ./brigade {
  Brigade, crew_of, on_scene, paged, power_off, retiming, seen_account, shed_fire, water_on,
  with_open_debrief,
}
import ./closing
import ./crew
import ./event_list { Entry }
import ./lessons
import ./main { play }
import ./meeting
import ./people { id_of, invited }
import ./recalling
import ./reminding

fn give(member: TestClient, id: Str, sequence: Sequence) -> Reply {
  brigade.arrange(member, id, [sequence])
  member.post_call(Server.recalling.hand_in(id, seen_account(member, id)))
}

// Gus is the one whom a junior would most fear: an admin and so a facilitator, who was on the crew.
fn captain_on_crew(facilitator: TestClient, id: Str) -> TestClient {
  (gus, gus_id) = invited("gus", :admin)
  facilitator.send(Server.crew.add(id, gus_id))
  facilitator.send(Server.people.set_rank(gus_id, :captain))
  gus
}

// two_worlds can't make up arguments for these writes, but compares their replies and refusals.
fn try_other_writes(outsider: TestClient, id: Str) {
  name = outsider.send(Server.account.my_name())
  _ = outsider.send(Server.account.rename(Edit.of(name, "ann")))
  _ = outsider.post_call(Server.recalling.take_back(id))
  try_asking(outsider, id, power_off)
  if not outsider.send(Server.account.is_facilitator()) { return try_facilitating(outsider, id) }

  // These times contradict some of the secret accounts, and agree with others.
  for (event_id, clock) in [(power_off, "00:10"), (water_on, "00:20")] {
    _ = outsider.post_call(retiming(outsider, id, event_id, clock, day: 1))
  }

  listed = outsider.send(Server.event_list.list(id))
  _ = outsider.post_call(Server.event_list.add(id, Entry { label: "Tanker {listed.size} leaves" }))
  for count in 0..3 {
    _ = outsider.post_call(Server.closing.close(id, Seen.of(count), brigade.seen_log(outsider, id)))
  }

  _ = outsider.post_call(Server.reminding.send(id))
  try_lessons(outsider, id)
  try_findings(outsider, id, power_off)
  outsider.send(Server.people.invite("Ed", "ed@example.com", :member))
  for person in outsider.send(Server.people.list()).filter(it => it.name == "Ed") {
    outsider.send(Server.people.withdraw(person.id))
  }
}

fn try_asking(member: TestClient, id: Str, event_id: Int) {
  for is_asking in [true, false, true] {
    _ = member.post_call(Server.meeting.set_ask(id, event_id, is_asking))
    _ = member.post_call(Server.meeting.items(id))
  }
}

fn try_findings(facilitator: TestClient, id: Str, event_id: Int) {
  finding = Finding { outcome: :unsure }
  for shown in [Seen.of(Standing {}), barn.seen(facilitator, id, event_id)] {
    _ = facilitator.post_call(Server.meeting.save_finding(id, event_id, shown, finding))
  }

  _ = facilitator.post_call(Server.meeting.remove_finding(id, event_id, Seen.of(Standing {
    finding,
  })))
}

pub fn try_facilitating(member: TestClient, id: Str) {
  (first, blank) = (brigade.entries[0], Seen.of(Standing {}))
  for reply in [
    member.post_call(Server.event_list.add(id, first)),
    member.post_call(Server.event_list.update(id, paged, Edit.of(first, first))),
    member.post_call(Server.closing.close(id, Seen.of(3), Seen.of(RadioLog(shed_fire.date, [])))),
    member.post_call(Server.reminding.send(id)),
    member.post_call(Server.lessons.add(id, "Power off first")),
    member.post_call(Server.lessons.remove(id, "none")),
    member.post_call(Server.meeting.save_finding(id, paged, blank, Finding { outcome: :stands })),
    member.post_call(Server.meeting.remove_finding(id, paged, blank)),
  ] {
    expect reply.status() == 403
  }
}

fn try_lessons(facilitator: TestClient, id: Str) {
  _ = facilitator.post_call(Server.lessons.add(id, "Power off first"))
  _ = facilitator.post_call(Server.lessons.add(id, "Call it on the radio", event_id: power_off))
  lesson_id = facilitator.send(Server.lessons.list(id)).first()?.id else "none"
  _ = facilitator.post_call(Server.lessons.remove(id, lesson_id))
}

// While the secret's debrief is open, closing and the meeting can only succeed on another one.
fn close_another(facilitator: TestClient, id: Str, members: [TestClient]) {
  other_id = brigade.draft(facilitator, shed_fire, brigade.entries, crew_of(facilitator, id))
  last = copy facilitator.send(Server.event_list.list(other_id))[4]
  facilitator.send(Server.event_list.remove(other_id, Seen.of(last)))
  brigade.open(facilitator, other_id)
  _ = facilitator.send(Server.reminding.send(other_id))
  for at, member in members {
    sequence: Sequence = if at == 0 { [water_on, power_off] } else { [power_off, water_on] }
    brigade.hand_in(member, other_id, [sequence])
  }

  brigade.close(facilitator, other_id)
  try_lessons(facilitator, other_id)
  for member in [copy facilitator, copy members[0]] { try_asking(member, other_id, power_off) }
  try_findings(facilitator, other_id, power_off)
}

test "nobody else can tell what an account says, or who handed it in" with scenarios {
  set_time_limit(5m)
  two_worlds.run(play, worlds => {
    Brigade { id, fay, ann, bo, cy } = with_open_debrief()
    outsiders = [copy cy, signed_in("admin"), captain_on_crew(fay, id)]
    _ = worlds.secretly_either(
      owner: ann,
      outsiders: outsiders,
      () => give(ann, id, [power_off, water_on]),
      () => give(bo, id, [water_on, power_off]),
    )
    for outsider in outsiders { try_other_writes(outsider, id) }
    for facilitator in outsiders[1..] { close_another(facilitator, id, [ann, bo, cy]) }
  })
}

// In one world the reminder mails Cy, and in the other it mails nobody.
test "a reminder doesn't tell whether someone who is out of reach had handed in" with scenarios {
  set_time_limit(20m)
  two_worlds.run(play, worlds => {
    Brigade { id, fay, ann, bo, cy } = with_open_debrief()
    admin = signed_in("admin")
    _ = give(ann, id, [power_off, water_on])
    _ = worlds.secretly_either(
      owner: cy,
      outsiders: [copy fay, copy admin],
      () => give(bo, id, [water_on, power_off]),
      () => give(cy, id, [water_on, power_off]),
    )
    bo_id = id_of(admin, "bo")
    _ = admin.send(Server.people.set_disabled(bo_id, true))
    expect fay.send(Server.reminding.send(id)) == ["bo"]
    try_other_writes(admin, id)
    _ = admin.send(Server.people.set_disabled(bo_id, false))
    close_another(fay, id, [ann, signed_in("bo"), cy])
  })
}

test "after closing, nobody else can tell which of two members gave which account" with scenarios {
  set_time_limit(5m)
  two_worlds.run(play, worlds => {
    Brigade { id, fay, ann, bo, cy } = with_open_debrief()
    outsiders = [copy cy, signed_in("admin"), captain_on_crew(fay, id)]
    _ = worlds.secretly_either(
      owner: ann,
      outsiders: outsiders,
      () => {
        _ = give(bo, id, [water_on, power_off])
        give(ann, id, [power_off, water_on])
      },
      () => {
        _ = give(bo, id, [power_off, water_on])
        give(ann, id, [water_on, power_off])
      },
    )
    for outsider in outsiders { try_other_writes(outsider, id) }
    _ = give(cy, id, [power_off, water_on])
    brigade.close(outsiders[1], id)
    for outsider in outsiders { try_other_writes(outsider, id) }
  })
}

test "nobody else can tell of an account that was never handed in, or was taken back"
    with scenarios {
  set_time_limit(5m)
  withhold_accounts(is_closed: false)
}

test "closing doesn't tell of an account that was never handed in, or was taken back"
    with scenarios {
  set_time_limit(5m)
  withhold_accounts(is_closed: true)
}

// Ann never hands hers in, and Bo takes his back. In the other world, neither has begun one.
fn withhold_accounts(is_closed: Bool) {
  two_worlds.run(play, worlds => {
    Brigade { id, fay, ann, bo, cy } = with_open_debrief()
    ((di, di_id), gus) = (invited("di"), captain_on_crew(fay, id))
    fay.send(Server.crew.add(id, di_id))
    outsiders = [cy, copy gus]
    _ = worlds.secretly(owner: ann, outsiders: outsiders, () => {
      brigade.arrange(ann, id, [[water_on, power_off]])
      brigade.hand_in(bo, id, [[water_on, paged]])
      bo.post_call(Server.recalling.take_back(id))
    })

    for outsider in outsiders { try_other_writes(outsider, id) }
    if not is_closed { return close_another(gus, id, [ann, bo, di]) }
    for member in outsiders { brigade.hand_in(member, id, [[power_off, water_on]]) }
    brigade.hand_in(di, id, [[water_on, power_off]])  // so that there's a topic
    brigade.close(gus, id)
    for outsider in outsiders { try_other_writes(outsider, id) }
  })
}

test "nobody else can confirm an exact guess at an account" with scenarios {
  set_time_limit(5m)
  two_worlds.run(play, worlds => {
    Brigade { id, fay, ann, bo, .. } = with_open_debrief()
    outsiders = [bo, captain_on_crew(fay, id)]
    (blank, guess) = (Seen.of(Recollection {}), Recollection { sequences: [[water_on, power_off]] })
    other = Recollection { sequences: [[power_off, water_on]] }
    _ = worlds.secretly_either(
      owner: ann,
      outsiders: outsiders,
      () => ann.post_call(Server.recalling.arrange(id, blank, guess)),
      () => ann.post_call(Server.recalling.arrange(id, blank, other)),
    )
    for outsider in outsiders {
      _ = outsider.post_call(Server.recalling.hand_in(id, Seen.of(guess)))
      _ = outsider.post_call(Server.recalling.arrange(id, Seen.of(guess), guess))
      _ = outsider.post_call(Server.recalling.arrange(id, blank, guess, unconfirmed: [guess]))
      _ = outsider.post_call(Server.recalling.hand_in(id, Seen.of(guess)))
      try_other_writes(outsider, id)
    }

    close_another(outsiders[1], id, [ann, outsiders[0], outsiders[1]])
  })
}

test "with three accounts in, only closing shows a facilitator any of the timeline" with scenarios {
  set_time_limit(5m)
  two_worlds.run(play, except: ["POST /_calls/closing/close"], worlds => {
    Brigade { id, fay, ann, bo, cy } = with_open_debrief()
    admin = signed_in("admin")
    _ = give(cy, id, [power_off, water_on])
    _ = give(bo, id, [water_on, power_off])
    _ = worlds.secretly_either(
      owner: ann,
      outsiders: [copy fay, copy admin],
      () => give(ann, id, [power_off, water_on]),
      () => give(ann, id, [water_on, power_off]),
    )
    try_other_writes(admin, id)
    close_another(fay, id, [ann, bo, cy])
  })
}

test "until closing, a member can't tell what the radio log says" with scenarios {
  set_time_limit(5m)
  two_worlds.run(play, worlds => {
    Brigade { id, fay, ann, bo, cy } = with_open_debrief()
    to_next_day = retiming(fay, id, paged, "23:58", day: 1)
    _ = worlds.secretly(owner: fay, outsiders: [copy ann], () => fay.post_call(to_next_day))
    _ = give(ann, id, [paged, on_scene])
    try_other_writes(ann, id)
    _ = give(ann, id, [paged, on_scene])
    close_another(fay, id, [ann, bo, cy])
  })
}

// A finding then clears one of them, and the other is still there when the scene ends.
fn ask_for_two(member: TestClient, id: Str) -> Reply {
  barn.ask(member, id, event_g)
  member.post_call(Server.meeting.set_ask(id, event_e, true))
}

test "nobody else can tell who asked for a topic" with scenarios {
  set_time_limit(5m)
  two_worlds.run(play, worlds => {
    Brigade { id, fay, ann, bo, cy } = with_barn()
    outsiders = [bo, copy fay, signed_in("admin")]
    _ = worlds.secretly_either(
      owner: ann,
      outsiders: outsiders,
      () => ask_for_two(ann, id),
      () => ask_for_two(cy, id),
    )
    for outsider in outsiders { try_asking(outsider, id, event_e) }
    for outsider in [copy outsiders[0], copy outsiders[2]] { try_other_writes(outsider, id) }
    try_findings(fay, id, event_g)
  })
}
