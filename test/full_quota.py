#!/usr/bin/env python3
"""Fills the built server's quota of details, and prints the slowest request to each route."""
from client import call, digests, enroll, join, pages, report, run, summarize, upload, work


def with_hostnames():
    """Each machine has details of its own, so most are refused. The owner is told of every one."""
    owner = join("ann")
    usual = {f"setting{k:04}": "a value of the usual size" for k in range(999)}

    def section(i, name):
        odd = {"setting0007": "odd"} if i == 5 else {}
        return {**usual, **odd, "hostname": f"web{i}.{name}"}

    agents = [enroll(owner, f"web{i}") for i in range(2000)]
    for i, agent in enumerate(agents):
        summarize(agent, digests({name: section(i, name) for name in ["sshd", "sysctl"]}))

    refused = {agent["id"]: [] for agent in agents}
    for i, agent in enumerate(agents):
        for name in work(agent)["send_details"]:
            if upload(agent, name, section(i, name), [204, 409]):
                refused[agent["id"]].append(name)

    total = sum(map(len, refused.values()))
    assert total > 2000, total
    page = call(owner, "GET", "/findings")
    assert page == {"items": [], "next": None, "awaited": total, "silent": 0}
    assert {it["id"]: it["awaited"] for it in pages(owner, "/machines")} == refused


def with_greedy_agent():
    """One machine sends all that it can, unasked, and its peers' finding still shows."""
    owner = join("bo")
    greedy, *peers = [enroll(owner, f"web{i}") for i in range(4)]
    large = {f"s{s}": {f"{k:06}": f"{s:0330}" for k in range(5000)} for s in range(64)}
    report(greedy, large, packages=None, expect=[204, 409])

    versions = [{**large["s0"], "000000": root} for root in ["no" * 999, "no" * 999, "yes" * 999]]
    for peer, settings in zip(peers, versions):
        report(peer, {"sshd": settings})
    assert [it["name"] for it in call(owner, "GET", "/findings")["items"]] == ["web3"]


run(with_hostnames, with_greedy_agent)
