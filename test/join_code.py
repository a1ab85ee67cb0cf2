#!/usr/bin/env python3
"""Starts the built server with JOIN_CODE, in a real environment and under its limits."""
import os
import subprocess

from client import call, run

# An empty variable is easily taken for an unset one, which would leave sign-up open.
for short in ["", "short"]:
    os.environ["JOIN_CODE"] = short
    ended = subprocess.run([os.environ["PROGRAM"]], capture_output=True, timeout=30)
    assert (ended.returncode, ended.stdout) == (2, b""), ended
    assert b"JOIN_CODE: has to be at least 16 bytes" in ended.stderr, ended

code = "\u00e9".encode() * 8  # The limit is in bytes, and not characters.
os.environb[b"JOIN_CODE"] = code


def joining():
    login = {"name": "ann", "password": "a long password"}
    call(None, "POST", "/join", login, [403])
    assert call(None, "POST", "/join", login, headers={"join-code": code})["token"]


run(joining)
