#!/usr/bin/env python3
"""Starts the built server on data from the last release that had no agendas.

That release closed the barn (src/barn.tests), and noted two lessons on it.
"""
import os, pathlib, zipfile
from built_server import eventually, run, signed_in

EVENT_E = 5


def agenda(member, id):
    timeline = member("closing/timeline_of", id=id)
    labels = [event["label"] for event in timeline["events"]]
    assert "".join(labels[placing["event"]] for placing in timeline["order"]) == "ABCDEFGH"
    rejected = [conflict["statement"] for conflict in timeline["rejected"]]
    said = [labels[it["earlier"]] + labels[it["later"]] for it in rejected]
    topics = [item["topic"] for item in member("meeting/items", id=id)]
    return [(it["event"]["label"], sorted(said[at] for at in it["statements"])) for it in topics]


def lessons(member, id):
    return [(it["text"], it.get("event_id")) for it in member("lessons/list", id=id)]


def play():
    admin = eventually(lambda: signed_in("admin"))
    [barn] = admin("debriefs/list")
    id = barn["id"]
    assert barn["headway"] == {"talked_through": 0, "topic_count": 3}
    assert agenda(admin, id) == [("G", ["HG"]), ("A", ["BA"]), ("E", ["EB", "EC", "ED"])]

    untied = [("Do a lap first", None), ("Check the hydrant", None)]
    assert lessons(admin, id) == untied
    admin("lessons/add", id=id, text="Call it on the radio", event_id=EVENT_E)
    assert lessons(admin, id) == untied + [("Call it on the radio", EVENT_E)]

    signed_in("ann")("meeting/set_ask", id=id, event_id=EVENT_E, is_asking=True)
    assert [label for label, _ in agenda(admin, id)] == ["E", "G", "A"]


os.mkdir("data", 0o700)
zipfile.ZipFile(pathlib.Path(__file__).with_suffix(".zip")).extractall("data")
run(play)
