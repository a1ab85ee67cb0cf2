#!/usr/bin/env python3
"""Fills the quota of details with settings that only one machine has, each of them a finding."""
import time

from client import call, decide, enroll, join, report, run, summarize


def most_findings():
    owner = join("bob")
    for i in range(2000):
        agent = enroll(owner, f"db{i}")
        settings = {f"{i}.{k}": str(i) for k in range(5000)}
        if report(agent, {"big": settings}, ["db"], expect=[204, 409]):
            break
    assert 300 < i < 400, i

    page = call(owner, "GET", "/findings?limit=200")
    assert page["items"][0]["peers"] == {"agree": i - 1, "disagree": 0, "awaited": 1, "unknown": 0}
    assert len(call(owner, "GET", "/findings?limit=200&from=" + page["next"])["items"]) == 200
    assert call(owner, "GET", "/findings?machine=" + agent["id"])["items"] == []

    # In the largest group, one machine's findings take about as long as everyone's.
    for n in range(i + 1, 2000):
        agent = enroll(owner, f"db{n}")
        summarize(agent, {}, ["db"])
    began = time.monotonic()
    assert len(call(owner, "GET", "/findings")["items"]) == 50
    halfway = time.monotonic()
    assert call(owner, "GET", "/findings?machine=" + agent["id"])["items"] == []
    everyones, one_machines = halfway - began, time.monotonic() - halfway
    assert one_machines < 3 * everyones + 1, (everyones, one_machines)

    assert call(owner, "GET", "/unique-settings")["items"] == []
    decision = decide(owner, "adopt", page["items"][0])
    assert call(owner, "GET", "/decisions")["items"] == [decision]
    call(owner, "DELETE", "/me")


run(most_findings)
