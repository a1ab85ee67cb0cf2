#!/usr/bin/env python3
"""Takes the built server to its quota of decisions, and prints the slowest request to each route.

They're all adoptions for one machine, with the longest names, and with values as long as the quota
of details allows. That makes the most work for its agent, and the most rows for its removal.
"""
from client import call, decide, digests, enroll, join, pages, report, run, summarize, work


def most_decisions():
    owner = join("ann")
    usual = {
        f"{s:064}": {f"{k:0255}": f"{s:02200}" for k in range(782)} for s in range(64)
    }
    actual = {name: {} for name in usual}
    odd, *peers = [enroll(owner, f"web{i}") for i in range(3)]
    report(odd, actual)

    # That's eight times a machine's share, so other machines send the peers' details for them.
    for peer in peers:
        summarize(peer, digests(usual))
    for first in range(0, 64, 8):
        helper = enroll(owner, "helper")
        report(helper, dict(list(usual.items())[first : first + 8]))
        call(owner, "DELETE", "/machines/" + helper["id"])

    # A machine that's over its share can still report, and repeat what the fleet has.
    report(peers[0], usual)

    findings = [
        {"machine": odd["id"], "section": name, "key": key, "value": None, "common": common}
        for name, settings in usual.items()
        for key, common in settings.items()
    ]
    ids = [decide(owner, "adopt", finding)["id"] for finding in findings[:50_000]]

    # The quota refuses one more, and drops nothing to make room.
    decide(owner, "adopt", findings[50_000], expect=[409])
    assert len(call(owner, "GET", "/findings?limit=200")["items"]) == len(findings) - 50_000
    assert [it["id"] for it in pages(owner, "/decisions") if it["status"] == "pending"] == ids
    call(owner, "DELETE", "/decisions/" + ids[-1])
    decide(owner, "adopt", findings[50_000])

    # Adoptions aren't copied, so a clone needs no room for them.
    clone = enroll(owner, "clone", like=odd["id"])
    assert call(owner, "GET", "/decisions?machine=" + clone["id"])["items"] == []

    # The corrections come about 4 MB at a time, and the next follow when those have been applied.
    per_reply = 4_000_000 // (64 + 255 + 2200) + 1
    for first in [0, per_reply]:
        corrections = work(odd)["corrections"]
        assert corrections == [
            {"section": it["section"], "key": it["key"], "current": None, "desired": it["common"]}
            for it in findings[first : first + per_reply]
        ]
        for correction in corrections:
            actual[correction["section"]][correction["key"]] = correction["desired"]
        report(odd, actual)

    call(owner, "DELETE", "/machines/" + odd["id"])
    assert call(owner, "GET", "/decisions")["items"] == []


run(most_decisions)
