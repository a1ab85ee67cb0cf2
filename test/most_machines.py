#!/usr/bin/env python3
"""Gives the built server the most machines, each with the most packages and sections."""
from client import call, decide, digest, enroll, join, run, summarize, upload, work


def most_machines():
    owner = join("ann")
    packages = [f"p{i}" for i in range(5000)]
    usual = {f"key{i}": "usual" for i in range(5000)}
    odd = {**usual, "key7": "x" * 4096}
    sections = {f"s{i}": digest({"n": str(i)}) for i in range(63)}
    versions = [digest(odd), digest(usual)]
    agents = []
    for i in range(2000):
        agents.append(enroll(owner, f"web{i}"))
        if i >= 1990:
            packages[0] = f"only{i}"  # Lists that differ take the longest to compare.
        summarize(agents[i], {**sections, "big": versions[min(i, 1)]}, packages)
    enroll(owner, "one too many", expect=[409])

    for agent, settings in [(agents[0], odd), (agents[1], usual)]:
        assert work(agent)["send_details"] == ["big"]
        upload(agent, "big", settings)
    [finding] = call(owner, "GET", "/findings")["items"]
    assert finding["peers"] == {"agree": 1999, "disagree": 0, "awaited": 0, "unknown": 0}
    decide(owner, "adopt", finding)
    assert work(agents[0])["corrections"][0]["desired"] == "usual"
    assert len(call(owner, "GET", "/groups")["items"][0]["machines"]) == 2000
    assert len(call(owner, "GET", "/machines?limit=200")["items"]) == 200
    call(owner, "DELETE", "/machines/" + agents[0]["id"])


run(most_machines)
