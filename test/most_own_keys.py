#!/usr/bin/env python3
"""Fills the quota of details with own keys that are all usual, but for one."""
from client import adopt, call, digest, join, run


def most_own_keys():
    owner = join("di")
    for i in range(2000):
        agent = call(owner, "POST", "/machines", {"name": f"db{i}"})
        settings = {f"{i}.{k}": "odd" if (i, k) == (7, 7) else "" for k in range(5000)}
        summary = {"packages": ["db"], "sections": {"big": digest(settings)}}
        call(agent["key"], "PUT", "/agent/summary", summary)
        if call(agent["key"], "PUT", "/agent/sections/big", {"settings": settings}, [204, 409]):
            break
    assert 300 < i < 400, i

    [finding] = call(owner, "GET", "/findings")["items"]
    assert (finding["key"], finding["peers"]["agree"]) == ("7.7", i - 1)
    assert adopt(owner, {**finding, "key": "7.8", "value": ""}, [409])["error"] == "stale_finding"
    adopt(owner, finding)
    call(owner, "DELETE", "/me")


run(most_own_keys)
