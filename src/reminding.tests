import calls { Seen }
import tasks
import server/scenarios { TestClient, anonymous, checkpoint, kill, start, wait }
import ../share/callout { Callout }
import ./account { signed_in }
import ./brigade {
  Brigade, add_invitee, hand_in_all, shed_fire, water_on, with_crew_of_four, with_draft,
  with_open_debrief,
}
import ./debriefs
import ./facilitating
import ./inbox { mail_to, mailed }
import ./main { play }
import ./people { disable, id_of, invited }
import ./recalling

// Why the press was refused, or none if it wasn't.
pub fn refusal_of(presser: TestClient, id: Str) -> Text? {
  _ = presser.send(Server.reminding.send(id)) catch refused { return Text(refused.message) }
  none
}

test "a reminder mails those whose account is half made, taken back or not begun" with scenarios {
  play(() => {
    (Brigade { id, fay, ann, bo, cy }, di) = with_crew_of_four()
    _ = invited("gus", :facilitator)
    hand_in_all([copy ann, copy cy], id)
    cy.send(Server.recalling.take_back(id))
    brigade.arrange(bo, id, [[water_on]])
    members = [ann, bo, cy, di]
    (accounts, since) = (members.map(it => it.send(Server.recalling.mine(id))), checkpoint())

    expect fay.send(Server.reminding.send(id)).is_empty()
    expect mailed(since) == ["bo", "cy", "di", "fay"]
    for name in ["bo", "cy", "di"] {
      lines = mail_to(name, since).lines().map(line => Text(line))
      expect lines.has("Shed fire") and lines.has("Feb 26, 2027")
      expect lines.has("https://app.example/debriefs/{id}/account")
    }

    expect members.map(it => it.send(Server.recalling.mine(id))) == accounts
    summary = fay.send(Server.debriefs.one(id)).summary
    expect (summary.account_count, summary.crew_size) == (1, 4)
  })
}

test "those out of reach are skipped and named, whether or not they've handed in" with scenarios {
  play(() => {
    (Brigade { id, fay, .. }, di) = with_crew_of_four()
    add_invitee(fay, id, "ed")
    (has_handed_in, is_withdrawn) = each((false, false), (true, false), (false, true))
    if has_handed_in { hand_in_all([di], id) }
    if is_withdrawn {
      signed_in("admin").send(Server.people.withdraw(id_of(fay, "ed")))
    }

    disable("di")
    since = checkpoint()
    expect fay.send(Server.reminding.send(id))
      == ["di", if is_withdrawn { "Former member" } else { "ed" }]
    expect mailed(since) == ["ann", "bo", "cy", "fay"]
  })
}

test "a press that reaches nobody is answered like any other" with scenarios {
  play(() => {
    (Brigade { id, fay, ann, bo, cy }, _) = with_crew_of_four()
    hand_in_all([ann, bo, cy], id)
    disable("di")
    since = checkpoint()
    expect fay.send(Server.reminding.send(id)) == ["di"] and mailed(since) == ["fay"]
  })
}

test "a press is refused while every account is in" with scenarios {
  play(() => {
    (Brigade { id, fay, ann, bo, cy }, di) = with_crew_of_four()
    hand_in_all([ann, copy bo, cy, di], id)
    since = checkpoint()
    expect refusal_of(fay, id) == "Every account is in, so there's nobody to remind."
    wait(1m)
    bo.send(Server.recalling.take_back(id))
    expect refusal_of(fay, id) is none and mailed(since) == ["bo", "fay"]
  })
}

test "only a facilitator sends a reminder, and only for an open debrief" with scenarios {
  play(() => {
    Brigade { id, fay, ann, bo, cy } = with_draft()
    _ = brigade.latecomer(fay, id, "di")
    since = checkpoint()
    expect refusal_of(fay, id) == "Only an open debrief can send a reminder."
    brigade.open(fay, id)
    expect ann.send(Server.reminding.send(id)) fails e and e.kind is :forbidden
    expect anonymous().send(Server.reminding.send(id)) fails e and e.kind is :signed_out
    expect fay.send(Server.reminding.send("none")) fails e and e.kind is :not_found
    hand_in_all([ann, bo, cy], id)
    brigade.close(fay, id)
    expect refusal_of(fay, id) == "Only an open debrief can send a reminder."
    expect mailed(since).is_empty() and fay.send(Server.reminding.last_sent(id)) is none
    expect ann.send(Server.reminding.last_sent(id)) fails e and e.kind is :forbidden
    expect ann.send(Server.reminding.is_mail_stuck(id)) fails e and e.kind is :forbidden
  })
}

test "a site that can't send email refuses a press, and sends nothing once it can" with scenarios {
  play(() => {
    Brigade { id, fay, .. } = with_open_debrief()
    since = checkpoint()
    start(["MAIL_FROM="])
    expect refusal_of(fay, id) == "This site can't send email yet."
    start(["MAIL_FROM=app@example.com"])
    expect mailed(since).is_empty()
    expect refusal_of(fay, id) is none and mailed(since) == ["ann", "bo", "cy", "fay"]
  })
}

test "any title can be mailed" with scenarios {
  play(() => {
    (title, shown) = each(
      ("Shed\tfire\r\nBcc: fay@example.com\u{7f}", "Shed fire  Bcc: fay@example.com "),
      ("Grange brûlée \u{1f692}", "Grange brûlée \u{1f692}"),
    )
    Brigade { id, fay, .. } = with_draft(Callout { ..shed_fire, title: Text(title) })
    brigade.open(fay, id)
    since = checkpoint()
    expect refusal_of(fay, id) is none and mailed(since) == ["ann", "bo", "cy", "fay"]
    for name in ["ann", "fay"] { expect mail_to(name, since).contains(shown) }
  })
}

pub const too_soon = "A reminder was sent less than 24 hours ago, so it's too soon for another."

fn wait_until(moment: Moment) { wait(Duration.from_ms(moment.ms() - checkpoint().at)) }

test "a debrief's next reminder is allowed 24 hours later, whoever presses" with scenarios {
  play(() => {
    (Brigade { id, fay, ann, .. }, _) = with_crew_of_four()
    (gus, _) = invited("gus", :facilitator)
    other_id = brigade.open_another(fay, id)
    monday = checkpoint()
    expect refusal_of(fay, id) is none and mailed(monday) == ["ann", "bo", "cy", "di", "fay"]
    first = gus.send(Server.reminding.last_sent(id)) else panic("one was sent")
    expect 0 <= first.ms() - monday.at < 1000

    wait_until(first + 1m)
    other = checkpoint()
    expect refusal_of(fay, other_id) is none and mailed(other) == ["ann", "bo", "cy", "di", "fay"]

    tuesday = checkpoint()
    kill()
    start([])
    hand_in_all([ann], id)
    wait_until(first + 24h - 1s)
    expect refusal_of(gus, id) == too_soon
    wait_until(first + 24h)
    expect tuesday.outgoing_calls("MAIL").is_empty()
    expect refusal_of(gus, id) is none and mailed(tuesday) == ["bo", "cy", "di", "gus"]
    expect refusal_of(fay, id) == too_soon
  })
}

test "discarding a debrief forgets its reminder" with scenarios {
  play(() => {
    Brigade { id, fay, .. } = with_open_debrief()
    scenarios.set_peer("smtp", :down, optional: true)
    expect refusal_of(fay, id) is none
    for name in ["reminders", "held_receipts"] { expect scenarios.stored_rows(name).size == 1 }
    fay.send(Server.facilitating.discard(id, Seen.of(:open)))
    for name in ["reminders", "held_receipts"] { expect scenarios.stored_rows(name).is_empty() }
  })
}

test "of two facilitators who press at once, one is refused" with scenarios {
  set_time_limit(2m)
  play(() => {
    (Brigade { id, fay, .. }, _) = with_crew_of_four()
    (pressers, since) = ([fay, invited("gus", :facilitator).0], checkpoint())
    refusals = simulate(only: [], () => tasks.map_index(2, at => refusal_of(pressers[at], id)))
    expect refusals.filter_map(it => copy it) == [too_soon]
    presser = if refusals[0] is none { "fay" } else { "gus" }
    expect mailed(since) == ["ann", "bo", "cy", "di", presser]
  })
}
