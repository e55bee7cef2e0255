#!/usr/bin/env python3
"""Starts the built server on data from an earlier release, whose mail relay was down.

Ann had handed in, and the admin had sent a reminder. Bo's, Cy's and the receipt are still held.
"""
import os, pathlib, re, zipfile
from built_server import eventually, run, signed_in


def mailed():
    return sorted(re.findall(r'to "(\w+)@example.com": "(.*)"', open("server.log").read()))


def play():
    eventually(lambda: signed_in("admin"))
    eventually(lambda: mailed()[2])
    assert mailed() == [
        ("admin", "You sent a reminder: Shed fire"),
        ("bo", "Please give your account: Shed fire"),
        ("cy", "Please give your account: Shed fire"),
    ]


os.mkdir("data", 0o700)
zipfile.ZipFile(pathlib.Path(__file__).with_suffix(".zip")).extractall("data")
run(play)
