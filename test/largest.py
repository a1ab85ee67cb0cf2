#!/usr/bin/env python3
"""Takes the built server to its limits, and prints the slowest request to each route.

One fleet has the most machines, each with the most packages and sections. Another fills the quota
of details with settings that only one machine has, which makes the most findings.
"""
from client import adopt, call, digest, join, run


def most_machines():
    owner = join("ann")
    packages = [f"p{i}" for i in range(5000)]
    usual = {f"key{i}": "usual" for i in range(5000)}
    odd = {**usual, "key7": "x" * 4096}
    sections = {f"s{i}": digest({"n": str(i)}) for i in range(63)}
    digests = [digest(odd), digest(usual)]
    agents = []
    for i in range(2000):
        agents.append(call(owner, "POST", "/machines", {"name": f"web{i}"}))
        if i >= 1990:
            packages[0] = f"only{i}"  # Lists that differ take the longest to compare.
        summary = {"packages": packages, "sections": {**sections, "big": digests[min(i, 1)]}}
        call(agents[i]["key"], "PUT", "/agent/summary", summary)
    call(owner, "POST", "/machines", {"name": "one too many"}, expect=[409])

    for agent, settings in [(agents[0], odd), (agents[1], usual)]:
        assert call(agent["key"], "GET", "/agent/work")["send_details"] == ["big"]
        call(agent["key"], "PUT", "/agent/sections/big", {"settings": settings})
    [finding] = call(owner, "GET", "/findings")["items"]
    assert finding["peers"] == {"agree": 1999, "disagree": 0, "awaited": 0, "unknown": 0}
    adopt(owner, finding)
    assert call(agents[0]["key"], "GET", "/agent/work")["corrections"][0]["desired"] == "usual"
    assert len(call(owner, "GET", "/groups")["items"][0]["machines"]) == 2000
    assert len(call(owner, "GET", "/machines?limit=200")["items"]) == 200
    call(owner, "DELETE", "/machines/" + agents[0]["id"])


def most_findings():
    owner = join("bob")
    for i in range(2000):
        agent = call(owner, "POST", "/machines", {"name": f"db{i}"})
        settings = {f"{i}.{k}": "" for k in range(5000)}
        summary = {"packages": ["db"], "sections": {"big": digest(settings)}}
        call(agent["key"], "PUT", "/agent/summary", summary)
        if call(agent["key"], "PUT", "/agent/sections/big", {"settings": settings}, [204, 409]):
            break
    assert 300 < i < 400, i

    page = call(owner, "GET", "/findings?limit=200")
    assert page["items"][0]["peers"] == {"agree": i - 1, "disagree": 0, "awaited": 1, "unknown": 0}
    assert len(call(owner, "GET", "/findings?limit=200&from=" + page["next"])["items"]) == 200
    assert call(owner, "GET", "/findings?machine=" + agent["id"])["items"] == []
    assert call(owner, "GET", "/unique-settings")["items"] == []
    decision = adopt(owner, page["items"][0])
    assert call(owner, "GET", "/decisions")["items"] == [decision]
    call(owner, "DELETE", "/me")


run(most_machines, most_findings)
