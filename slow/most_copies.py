#!/usr/bin/env python3
"""Enrolls clones at a fleet's quotas, and prints the slowest request to each route.

The acceptances have the longest names and values, so their copies are the largest change there is.
"""
import os
import sys

sys.path.insert(0, os.path.join(os.path.dirname(__file__), "..", "test"))
from client import call, decide, digest, enroll, join, pages, report, run, summarize, upload


def accept_longest(owner, odd, peers, numbers):
    """Goes a section at a time, since the details for all of them wouldn't fit in the quota."""
    for first in range(0, len(numbers), 400):
        section = f"{numbers[first]:064}"
        keys = [f"{number:0255}" for number in numbers[first : first + 400]]
        value, common = [section.ljust(4096, fill) for fill in "vc"]
        report(odd, {section: dict.fromkeys(keys, value)})
        for peer in peers:
            report(peer, {section: dict.fromkeys(keys, common)})
        for key in keys:
            finding = {"section": section, "key": key, "value": value, "common": common}
            decide(owner, "accept", {**finding, "machine": odd["id"]})


def decisions(owner):
    """By id, each one's machine and a hash of what a copy shares with it."""
    shared = ["section", "key", "choice", "value", "common"]
    return {
        it["id"]: (it["machine"], hash(tuple(it[name] for name in shared)))
        for it in pages(owner, "/decisions")
    }


def refuse(owner, original, quota):
    before = list(pages(owner, "/machines")), decisions(owner)
    refusal = enroll(owner, "big2", like=original["id"], expect=[409])
    assert refusal["message"] == f"A fleet can have at most {quota}."
    assert (list(pages(owner, "/machines")), decisions(owner)) == before


def most_copies():
    owner = join("ann")
    big1, *peers = [enroll(owner, name) for name in ["big1", "a", "b"]]
    accept_longest(owner, big1, peers, range(25_001))
    refuse(owner, big1, "50,000 decisions")

    call(owner, "DELETE", "/decisions/" + call(owner, "GET", "/decisions")["items"][0]["id"])
    originals = decisions(owner)
    big2 = enroll(owner, "big2", like=big1["id"])
    both = decisions(owner)
    assert len(both) == 50_000 and originals.items() <= both.items()
    assert [it for id, it in both.items() if id not in originals] == [
        (big2["id"], shared) for _, shared in originals.values()
    ]

    # A machine with nothing to copy still fits.
    enroll(owner, "c", like=peers[0]["id"])

    # Copies that would be too large to save are over the quota, and get its answer.
    call(owner, "DELETE", "/machines/" + big2["id"])
    accept_longest(owner, big1, peers, range(25_001, 33_000))
    refuse(owner, big1, "50,000 decisions")

    # Lapsed ones need no room, so once 16,000 have lapsed, the rest fit.
    emptied = {f"{first:064}": digest({}) for first in range(400, 16_400, 400)}
    summarize(big1, emptied, packages=None)
    upload(big1, f"{400:064}", {})
    enroll(owner, "big2", like=big1["id"])
    assert len(decisions(owner)) == 32_999 + 16_999


def most_clones():
    owner = join("bob")
    big1, *peers = [enroll(owner, name) for name in ["big1", "a", "b"]]
    accept_longest(owner, big1, peers, range(1))
    for i in range(3, 2000):
        enroll(owner, f"clone{i}", like=big1["id"])
    refuse(owner, big1, "2,000 machines")
    assert len(decisions(owner)) == 1998
    assert call(owner, "GET", "/findings")["silent"] == 1997


run(most_copies, most_clones)
