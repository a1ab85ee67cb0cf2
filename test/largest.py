#!/usr/bin/env python3
"""Takes the built server to its limits, and prints the slowest request to each route.

One fleet has the most machines, each with the most packages and sections. Another fills the quota
of details with settings that only one machine has, and a third with own keys that are usual. A
fourth has the most groups, which share their details, and so make far more findings than there are
stored settings.
"""
import time

from client import adopt, call, digest, join, run


def most_machines():
    owner = join("ann")
    packages = [f"p{i}" for i in range(5000)]
    usual = {f"key{i}": "usual" for i in range(5000)}
    odd = {**usual, "key7": "x" * 4096}
    sections = {f"s{i}": digest({"n": str(i)}) for i in range(63)}
    digests = [digest(odd), digest(usual)]
    agents = []
    for i in range(2000):
        agents.append(call(owner, "POST", "/machines", {"name": f"web{i}"}))
        if i >= 1990:
            packages[0] = f"only{i}"  # Lists that differ take the longest to compare.
        summary = {"packages": packages, "sections": {**sections, "big": digests[min(i, 1)]}}
        call(agents[i]["key"], "PUT", "/agent/summary", summary)
    call(owner, "POST", "/machines", {"name": "one too many"}, expect=[409])

    for agent, settings in [(agents[0], odd), (agents[1], usual)]:
        assert call(agent["key"], "GET", "/agent/work")["send_details"] == ["big"]
        call(agent["key"], "PUT", "/agent/sections/big", {"settings": settings})
    [finding] = call(owner, "GET", "/findings")["items"]
    assert finding["peers"] == {"agree": 1999, "disagree": 0, "awaited": 0, "unknown": 0}
    adopt(owner, finding)
    assert call(agents[0]["key"], "GET", "/agent/work")["corrections"][0]["desired"] == "usual"
    assert len(call(owner, "GET", "/groups")["items"][0]["machines"]) == 2000
    assert len(call(owner, "GET", "/machines?limit=200")["items"]) == 200
    call(owner, "DELETE", "/machines/" + agents[0]["id"])


def most_findings():
    owner = join("bob")
    for i in range(2000):
        agent = call(owner, "POST", "/machines", {"name": f"db{i}"})
        settings = {f"{i}.{k}": str(i) for k in range(5000)}
        summary = {"packages": ["db"], "sections": {"big": digest(settings)}}
        call(agent["key"], "PUT", "/agent/summary", summary)
        if call(agent["key"], "PUT", "/agent/sections/big", {"settings": settings}, [204, 409]):
            break
    assert 300 < i < 400, i

    page = call(owner, "GET", "/findings?limit=200")
    assert page["items"][0]["peers"] == {"agree": i - 1, "disagree": 0, "awaited": 1, "unknown": 0}
    assert len(call(owner, "GET", "/findings?limit=200&from=" + page["next"])["items"]) == 200
    assert call(owner, "GET", "/findings?machine=" + agent["id"])["items"] == []

    # In the largest group, one machine's findings take about as long as everyone's.
    for n in range(i + 1, 2000):
        agent = call(owner, "POST", "/machines", {"name": f"db{n}"})
        call(agent["key"], "PUT", "/agent/summary", {"packages": ["db"], "sections": {}})
    began = time.monotonic()
    assert len(call(owner, "GET", "/findings")["items"]) == 50
    halfway = time.monotonic()
    assert call(owner, "GET", "/findings?machine=" + agent["id"])["items"] == []
    everyones, one_machines = halfway - began, time.monotonic() - halfway
    assert one_machines < 3 * everyones + 1, (everyones, one_machines)

    assert call(owner, "GET", "/unique-settings")["items"] == []
    decision = adopt(owner, page["items"][0])
    assert call(owner, "GET", "/decisions")["items"] == [decision]
    call(owner, "DELETE", "/me")


def most_own_keys():
    owner = join("di")
    for i in range(2000):
        agent = call(owner, "POST", "/machines", {"name": f"db{i}"})
        settings = {f"{i}.{k}": "odd" if (i, k) == (7, 7) else "" for k in range(5000)}
        summary = {"packages": ["db"], "sections": {"big": digest(settings)}}
        call(agent["key"], "PUT", "/agent/summary", summary)
        if call(agent["key"], "PUT", "/agent/sections/big", {"settings": settings}, [204, 409]):
            break
    assert 300 < i < 400, i

    [finding] = call(owner, "GET", "/findings")["items"]
    assert (finding["key"], finding["peers"]["agree"]) == ("7.7", i - 1)
    assert adopt(owner, {**finding, "key": "7.8", "value": ""}, [409])["error"] == "stale_finding"
    adopt(owner, finding)
    call(owner, "DELETE", "/me")


def most_groups():
    owner = join("cy")
    older, newer = [{f"p{i:04}": version for i in range(5000)} for version in ["1.0", "2.0"]]
    versions = [(settings, digest(settings)) for settings in [newer, newer, older]]
    for i in range(1998):
        agent = call(owner, "POST", "/machines", {"name": f"app{i}"})
        settings, own = versions[i % 3]
        summary = {"packages": [f"role{i // 3}"], "sections": {"apt": own, "pip": own}}
        call(agent["key"], "PUT", "/agent/summary", summary)
        if i < 3:
            call(agent["key"], "PUT", "/agent/sections/apt", {"settings": settings})

    page = call(owner, "GET", "/findings?limit=200")
    assert [(it["name"], it["section"], it["key"]) for it in page["items"]] == [
        (f"app{3 * group + 2}", "apt", "p0000") for group in range(200)
    ]
    page = call(owner, "GET", "/findings?limit=200&machine=" + agent["id"])
    assert [it["key"] for it in page["items"]] == list(older)[:200]
    assert call(owner, "GET", "/unique-settings")["items"] == []
    adopt(owner, page["items"][0])


run(most_machines, most_findings, most_own_keys, most_groups)
