#!/usr/bin/env python3
"""Gives the built server the most groups.

They share their details, and so make far more findings than there are stored settings.
"""
from client import call, decide, digest, enroll, join, run, summarize, upload


def most_groups():
    owner = join("cy")
    older, newer = [{f"p{i:04}": version for i in range(5000)} for version in ["1.0", "2.0"]]
    versions = [(settings, digest(settings)) for settings in [newer, newer, older]]
    for i in range(1998):
        agent = enroll(owner, f"app{i}")
        settings, own = versions[i % 3]
        summarize(agent, {"apt": own, "pip": own}, [f"role{i // 3}"])
        if i < 3:
            upload(agent, "apt", settings)

    page = call(owner, "GET", "/findings?limit=200")
    assert [(it["name"], it["section"], it["key"]) for it in page["items"]] == [
        (f"app{3 * group + 2}", "apt", "p0000") for group in range(200)
    ]
    page = call(owner, "GET", "/findings?limit=200&machine=" + agent["id"])
    assert [it["key"] for it in page["items"]] == list(older)[:200]
    assert call(owner, "GET", "/unique-settings")["items"] == []
    decide(owner, "adopt", page["items"][0])


run(most_groups)
