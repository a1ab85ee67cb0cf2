#!/usr/bin/env python3
"""Fills the quota of details with own keys that are all usual, but for one."""
from client import call, decide, enroll, join, report, run


def most_own_keys():
    owner = join("di")
    for i in range(2000):
        agent = enroll(owner, f"db{i}")
        settings = {f"{i}.{k}": "odd" if (i, k) == (7, 7) else "" for k in range(5000)}
        if report(agent, {"big": settings}, ["db"], expect=[204, 409]):
            break
    assert 300 < i < 400, i

    [finding] = call(owner, "GET", "/findings")["items"]
    assert (finding["key"], finding["peers"]["agree"]) == ("7.7", i - 1)
    usual = {**finding, "key": "7.8", "value": ""}
    assert decide(owner, "adopt", usual, [409])["error"] == "stale_finding"
    decide(owner, "adopt", finding)
    call(owner, "DELETE", "/me")


run(most_own_keys)
