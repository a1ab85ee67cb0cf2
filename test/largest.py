#!/usr/bin/env python3
"""Takes the built server to its limits, and prints the slowest request to each route.

One fleet has the most machines, each with the most packages and sections. Another has the most
groups, which share their details, and so make far more findings than there are stored settings.
"""
from client import adopt, call, digest, join, run


def most_machines():
    owner = join("ann")
    packages = [f"p{i}" for i in range(5000)]
    usual = {f"key{i}": "usual" for i in range(5000)}
    odd = {**usual, "key7": "x" * 4096}
    sections = {f"s{i}": digest({"n": str(i)}) for i in range(63)}
    digests = [digest(odd), digest(usual)]
    agents = []
    for i in range(2000):
        agents.append(call(owner, "POST", "/machines", {"name": f"web{i}"}))
        if i >= 1990:
            packages[0] = f"only{i}"  # Lists that differ take the longest to compare.
        summary = {"packages": packages, "sections": {**sections, "big": digests[min(i, 1)]}}
        call(agents[i]["key"], "PUT", "/agent/summary", summary)
    call(owner, "POST", "/machines", {"name": "one too many"}, expect=[409])

    for agent, settings in [(agents[0], odd), (agents[1], usual)]:
        assert call(agent["key"], "GET", "/agent/work")["send_details"] == ["big"]
        call(agent["key"], "PUT", "/agent/sections/big", {"settings": settings})
    [finding] = call(owner, "GET", "/findings")["items"]
    assert finding["peers"] == {"agree": 1999, "disagree": 0, "awaited": 0, "unknown": 0}
    adopt(owner, finding)
    assert call(agents[0]["key"], "GET", "/agent/work")["corrections"][0]["desired"] == "usual"
    assert len(call(owner, "GET", "/groups")["items"][0]["machines"]) == 2000
    assert len(call(owner, "GET", "/machines?limit=200")["items"]) == 200
    call(owner, "DELETE", "/machines/" + agents[0]["id"])


def most_groups():
    owner = join("cy")
    older, newer = [{f"p{i:04}": version for i in range(5000)} for version in ["1.0", "2.0"]]
    versions = [(settings, digest(settings)) for settings in [newer, newer, older]]
    for i in range(1998):
        agent = call(owner, "POST", "/machines", {"name": f"app{i}"})
        settings, own = versions[i % 3]
        summary = {"packages": [f"role{i // 3}"], "sections": {"apt": own, "pip": own}}
        call(agent["key"], "PUT", "/agent/summary", summary)
        if i < 3:
            call(agent["key"], "PUT", "/agent/sections/apt", {"settings": settings})

    page = call(owner, "GET", "/findings?limit=200")
    assert [(it["name"], it["section"], it["key"]) for it in page["items"]] == [
        (f"app{3 * group + 2}", "apt", "p0000") for group in range(200)
    ]
    page = call(owner, "GET", "/findings?limit=200&machine=" + agent["id"])
    assert [it["key"] for it in page["items"]] == list(older)[:200]
    assert call(owner, "GET", "/unique-settings")["items"] == []
    adopt(owner, page["items"][0])


run(most_machines, most_groups)
