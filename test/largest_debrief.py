#!/usr/bin/env python3
"""Reminds, closes and talks through a debrief of the most events, with a crew who all disagree."""
import random, re, time
from built_server import PASSWORD, client, eventually, run, signed_in

EVENTS, CREW, SEQUENCES = 40, 8, 12


def invite(admin, number):
    admin("people/invite", name=f"m{number}", email=f"m{number}@example.com", role="member")
    code = eventually(lambda: re.findall(r"/reset#([\w.-]+)", open("server.log").read())[number])
    client()("reset/set_password", code=code, password=PASSWORD)
    return signed_in(f"m{number}")


def open_debrief(admin):
    id = admin("facilitating/create", callout={"title": "Fire", "date": "2020-01-01", "place": ""})
    labels = [f"Event {number}" for number in range(EVENTS)]
    for number, label in enumerate(labels):
        clock = f"10:{number:02}" if number % 8 == 0 else ""
        admin("event_list/add", id=id, entry={"label": label, "clock": clock})
    crew = [member["id"] for member in admin("crew/candidates")]
    for member_id in crew:
        admin("crew/add", id=id, member_id=member_id)
    admin("facilitating/open", id=id, seen={"labels": labels, "crew": crew})
    return id


def remind(admin, id):
    """The admin is on the crew too."""
    def check_mailed():
        log = open("server.log").read()
        links, receipts = re.findall(f"/debriefs/{id}/account", log), re.findall("This receipt", log)
        assert links[CREW] and len(links) == CREW + 1
        assert receipts[0] and len(receipts) == 1

    assert admin("reminding/send", id=id) == []
    eventually(check_mailed)


def talk_through(admin, members, id, rejected_count):
    topics = [item["topic"] for item in admin("meeting/items", id=id)]
    assert sorted(at for topic in topics for at in topic["statements"]) == list(range(rejected_count))
    started = time.monotonic()
    for topic in topics:
        about = {"id": id, "event_id": topic["event"]["id"]}
        for member in members:
            member("meeting/set_ask", **about, is_asking=True)
        finding = {"outcome": "unsure", "note": "\U0001f692" * 500}
        admin("meeting/save_finding", **about, seen={"ask_count": CREW}, finding=finding)
        admin("lessons/add", **about, text="\U0001f692" * 500)
    print(f"{len(topics)} topics took {time.monotonic() - started:.2f} s")
    headway = members[0]("debriefs/list")[0]["headway"]
    assert headway == {"talked_through": len(topics), "topic_count": len(topics)}


def play():
    admin = eventually(lambda: signed_in("admin"))
    members = [invite(admin, number) for number in range(CREW)]
    id = open_debrief(admin)
    remind(admin, id)
    for seed, member in enumerate(members):
        order = random.Random(seed).sample(range(1, EVENTS + 1), EVENTS)
        account = {"sequences": [order] * SEQUENCES}
        member("recalling/arrange", id=id, seen={"sequences": [[]]}, arranged=account)
        member("recalling/hand_in", id=id, seen=account)

    started = time.monotonic()
    admin("closing/close", id=id, seen=CREW, shown=admin("event_list/log", id=id))
    print(f"closing took {time.monotonic() - started:.2f} s")

    timeline = members[0]("closing/timeline_of", id=id)
    position = {placing["event"]: at for at, placing in enumerate(timeline["order"])}
    statements = timeline["accepted"] + [conflict["statement"] for conflict in timeline["rejected"]]
    assert len(position) == EVENTS
    assert all(position[it["earlier"]] < position[it["later"]] for it in timeline["accepted"])
    assert sum(it["support"] for it in statements) == CREW * EVENTS * (EVENTS - 1) // 2
    talk_through(admin, members, id, len(timeline["rejected"]))


run(play)
