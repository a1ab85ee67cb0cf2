#!/usr/bin/env python3
"""Gives the built server the most peer rules, and prints the slowest request to each route.

Each of 2,000 machines has eight labels and 64 sections, and no two sections go by the same list.
Names and values are as long as they can be. One fleet has the largest groups, and the other has the
most that can be compared.
"""
import itertools
import time

from client import call, decide, digests, enroll, join, pages, run, summarize, upload, work

names = [f"{i:064}" for i in range(8)]
lists = [list(it) for size in [8, 7, 6, 5] for it in itertools.combinations(names, size)]
rules = {"default": None, "sections": {f"{s:064}": lists[s] for s in range(64)}}
usual = {section: {"key": section} for section in rules["sections"]}
odd_section = f"{0:064}"
odd = {**usual, odd_section: {"key": "odd"}}


def add_machine(owner, label_value, sections):
    agent = enroll(owner, "web", labels=dict.fromkeys(names, label_value))
    summarize(agent, digests(sections))
    return agent


def answer(agent, sections):
    assert work(agent)["send_details"] == [odd_section]
    upload(agent, odd_section, sections[odd_section])


def poll_seconds(agents):
    began = time.monotonic()
    for agent in agents:
        assert work(agent)["send_details"] == []
    return time.monotonic() - began


def largest_label_groups():
    owner = join("ann")
    call(owner, "PUT", "/peer-rules", rules)
    assert call(owner, "GET", "/peer-rules") == rules
    agents = [add_machine(owner, "v" * 64, usual if i else odd) for i in range(2000)]
    assert call(owner, "GET", "/findings")["awaited"] == 2000
    answer(agents[0], odd)
    answer(agents[1], usual)

    page = call(owner, "GET", "/findings")
    [finding] = page["items"]
    assert (finding["machine"], finding["value"], page["awaited"]) == (agents[0]["id"], "odd", 0)
    assert finding["peers"] == {"agree": 1999, "disagree": 0, "awaited": 0, "unknown": 0}
    assert finding["group"] == ",".join(name + "=" + "v" * 64 for name in names)
    assert all(it["uncompared"] == [] for it in pages(owner, "/machines"))
    decide(owner, "adopt", finding)

    # Agents keep polling, and the rules mustn't make that much dearer.
    with_rules = poll_seconds(agents[:100])
    call(owner, "PUT", "/peer-rules", {"default": None, "sections": {}})
    without = poll_seconds(agents[:100])
    assert with_rules < 6 * without + 2, (with_rules, without)


def most_label_groups():
    owner = join("bo")
    call(owner, "PUT", "/peer-rules", rules)
    agents = [add_machine(owner, f"{i // 3:064}", usual if i % 3 else odd) for i in range(2000)]
    answer(agents[0], odd)
    answer(agents[1], usual)

    # Each page's cursor has the longest id that a group can have.
    findings = list(pages(owner, "/findings"))
    assert [it["machine"] for it in findings] == [it["id"] for it in agents[:1998:3]]
    assert call(owner, "GET", "/unique-settings")["items"] == []
    assert len(call(owner, "GET", "/groups?section=" + odd_section)["items"]) == 667
    decide(owner, "adopt", findings[0])

    last = "/machines/" + agents[-1]["id"]
    assert call(owner, "GET", last)["uncompared"] == list(usual)
    call(owner, "PUT", last + "/labels", {"labels": agents[0]["labels"]})
    assert call(owner, "GET", last)["uncompared"] == []


run(largest_label_groups, most_label_groups)
