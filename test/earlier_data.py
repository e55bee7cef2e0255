#!/usr/bin/env python3
"""Starts the built server on data that an earlier release wrote, which took 23:14 for 23:14:00.

It has two debriefs, "Closed" and "Open". Each has Mayday at 23:14, Roof falls at 23:14:30, and three
accounts that put the roof first.
"""
import os, pathlib, zipfile
from built_server import eventually, run, signed_in

MAYDAY = ("Mayday", {"start": 83640, "is_exact": False})
ROOF_FALLS = ("Roof falls", {"start": 83670, "is_exact": True})


def in_order(timeline):
    events = [timeline["events"][placing["event"]] for placing in timeline["order"]]
    return [(event["label"], event["logged_at"]) for event in events]


def play():
    admin = eventually(lambda: signed_in("admin"))
    ids = {it["callout"]["title"]: it["id"] for it in admin("debriefs/list")}

    earlier = admin("closing/timeline_of", id=ids["Closed"])
    assert in_order(earlier) == [MAYDAY, ROOF_FALLS] and not earlier["has_whole_minutes"]
    assert [[link["basis"] for link in it["chain"]] for it in earlier["rejected"]] == [["radio_log"]]

    listed = admin("event_list/list", id=ids["Open"])
    assert [it["entry"]["clock"] for it in listed] == ["23:14", "23:14:30"]
    admin("closing/close", id=ids["Open"], seen=3, shown=admin("event_list/log", id=ids["Open"]))
    later = admin("closing/timeline_of", id=ids["Open"])
    assert in_order(later) == [ROOF_FALLS, MAYDAY] and later["rejected"] == []


os.mkdir("data", 0o700)
zipfile.ZipFile(pathlib.Path(__file__).with_suffix(".zip")).extractall("data")
run(play)
