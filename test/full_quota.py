#!/usr/bin/env python3
"""Fills the built server's quota of details, and prints the slowest request to each route."""
from client import call, digest, join, pages, run


def with_hostnames():
    """Each machine has details of its own, so most are refused. The owner is told of every one."""
    owner = join("ann")
    usual = {f"setting{k:04}": "a value of the usual size" for k in range(999)}

    def section(i, name):
        odd = {"setting0007": "odd"} if i == 5 else {}
        return {**usual, **odd, "hostname": f"web{i}.{name}"}

    agents = [call(owner, "POST", "/machines", {"name": f"web{i}"}) for i in range(2000)]
    for i, agent in enumerate(agents):
        digests = {name: digest(section(i, name)) for name in ["sshd", "sysctl"]}
        call(agent["key"], "PUT", "/agent/summary", {"packages": ["web"], "sections": digests})

    refused = {agent["id"]: [] for agent in agents}
    for i, agent in enumerate(agents):
        for name in call(agent["key"], "GET", "/agent/work")["send_details"]:
            body = {"settings": section(i, name)}
            if call(agent["key"], "PUT", "/agent/sections/" + name, body, [204, 409]):
                refused[agent["id"]].append(name)

    total = sum(map(len, refused.values()))
    assert total > 2000, total
    assert call(owner, "GET", "/findings") == {"items": [], "next": None, "awaited": total}
    assert {it["id"]: it["awaited"] for it in pages(owner, "/machines")} == refused


run(with_hostnames)
