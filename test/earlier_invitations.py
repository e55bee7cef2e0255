#!/usr/bin/env python3
"""Starts the built server on data from the last release that didn't record who sent an invitation.

Under that release Al, who is an admin, invited Xi and Zed.
"""
import os, pathlib, zipfile
from built_server import eventually, run, signed_in

NEWCOMERS = [f"m{number:03}" for number in range(300)]


def play():
    admin, al = eventually(lambda: signed_in("admin")), signed_in("al")
    for name in NEWCOMERS + ["xi"]:
        al("people/invite", name=name, email=f"{name}@example.com", role="member")

    [al_id] = [it["id"] for it in admin("people/list") if it["name"] == "al"]
    withdrawn = admin("people/set_disabled", id=al_id, is_disabled=True)
    assert [it["name"] for it in withdrawn] == NEWCOMERS + ["xi"]
    assert [it["name"] for it in admin("people/list") if it["is_invited"]] == ["zed"]


os.mkdir("data", 0o700)
zipfile.ZipFile(pathlib.Path(__file__).with_suffix(".zip")).extractall("data")
run(play)
