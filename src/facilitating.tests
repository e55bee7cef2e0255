import test_tabs { css }
import server/scenarios
import ./main { play }
import ./people { invited }
import ./brigade { Brigade, paged, plan_of, shed_fire, with_draft, with_open_debrief }
import ./closing
import ./crew
import ./debriefs
import ./event_list { Entry }
import ./lessons
import ./recalling
import ./meeting

test "a facilitator drafts a debrief, corrects it and discards it" with scenarios, test_tabs {
  play(() => {
    tab = invited("fay", :facilitator).0.open_tab("/")
    tab.click("New debrief")
    tab.type("Callout", "Shed fire")
    tab.type("Date", "2027-03-02")
    tab.click("Create draft")
    expect tab.is_visible("That date is still to come.")
    tab.type("Date", "2027-02-26")
    tab.click("Create draft")

    tab.click("Edit details")
    tab.type("Place", "Mill Road")
    tab.click("Save")
    expect tab.texts(css("h1")) == ["Shed fire"] and tab.is_visible("Feb 26, 2027 · Mill Road")

    tab.click("Discard debrief")
    tab.click("Discard")
    expect tab.address() == "/" and tab.is_visible("No debriefs yet")
  })
}

test "a member can't see a draft, or make one" with scenarios {
  play(() => {
    ((fay, _), (ann, _)) = (invited("fay", :facilitator), invited("ann"))
    id = fay.send(Server.facilitating.create(shed_fire))
    expect ann.send(Server.debriefs.list()).is_empty()
    expect ann.send(Server.debriefs.one(id)) fails e and e.kind is :not_found
    expect ann.send(Server.facilitating.create(shed_fire)) fails e and e.kind is :forbidden
  })
}

test "a callout can have any date that has begun somewhere on Earth" {
  midnight_at_utc_14 = time.parse("2027-02-25T10:00:00Z") else panic("it's a time")
  expect check_has_happened(shed_fire, midnight_at_utc_14) succeeds
  expect check_has_happened(shed_fire, midnight_at_utc_14 - 1s) fails _
}

test "a draft is hidden even from its crew" with scenarios {
  play(() => {
    Brigade { id, ann, .. } = with_draft()
    expect ann.send(Server.debriefs.list()).is_empty()
    for reply in [
      ann.post_call(Server.debriefs.one(id)),
      ann.post_call(Server.recalling.mine(id)),
      ann.post_call(Server.recalling.take_back(id)),
      ann.post_call(Server.closing.timeline_of(id)),
      ann.post_call(Server.lessons.list(id)),
      ann.post_call(Server.meeting.items(id)),
      ann.post_call(Server.meeting.set_ask(id, 1, true)),
    ] {
      expect reply.status() == 404
    }
  })
}

test "a debrief opens only with two events and a crew of three" with scenarios {
  play(() => {
    ((fay, fay_id), (_, ann_id)) = (invited("fay", :facilitator), invited("ann"))
    id = brigade.draft(fay, shed_fire, [Entry { label: "Paged" }], [fay_id, ann_id, ann_id])
    expect brigade.open(fay, id) fails e and e.message == "List at least two events first."
    fay.send(Server.event_list.add(id, Entry { label: "On scene" }))
    expect brigade.open(fay, id) fails e and e.message == "Choose a crew of at least 3 first."
    expect fay.send(Server.crew.add(id, "nobody")) fails e and e.kind is :not_found
    fay.send(Server.crew.add(id, invited("bo").1))
    brigade.open(fay, id)
  })
}

test "a draft that has changed isn't opened unseen, nor an opened one discarded" with scenarios {
  play(() => {
    Brigade { id, fay, .. } = with_draft()
    seen = plan_of(fay, id)
    fay.send(Server.event_list.add(id, Entry { label: "Tanker leaves" }))
    expect fay.send(Server.facilitating.open(id, seen)) fails e and e.code == "changed_elsewhere"
    brigade.open(fay, id)
    expect fay.send(Server.facilitating.discard(id, Seen.of(:draft))) fails e
      and e.code == "changed_elsewhere"
  })
}

test "an open debrief can be added to and its times corrected, but not reworded" with scenarios {
  play(() => {
    Brigade { id, fay, ann, .. } = with_open_debrief()
    first = copy fay.send(Server.event_list.list(id))[0]
    ann_id = copy ann.send(Server.debriefs.one(id)).crew[0].id
    reworded = Edit.of(first.entry, Entry { label: "Siren" })
    refusal = "This debrief is open, so nothing can be reworded or removed."
    expect fay.send(Server.event_list.update(id, paged, reworded)) fails e and e.message == refusal
    expect fay.send(Server.event_list.remove(id, Seen.of(first))) fails e and e.message == refusal
    expect fay.send(Server.crew.remove(id, ann_id)) fails e and e.message == refusal

    brigade.retime(fay, id, paged, "23:57")
    fay.send(Server.event_list.add(id, Entry { label: "Tanker leaves" }))
    fay.send(Server.crew.add(id, invited("al").1))
    expect ann.send(Server.debriefs.one(id)).crew.map(it => it.name) == ["al", "ann", "bo", "cy"]
  })
}
