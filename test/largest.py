#!/usr/bin/env python3
"""Takes the built server to its limits, and prints the slowest request to each route.

One fleet has the most machines, each with the most packages and sections. Another fills the quota
of details with settings that only one machine has, which makes the most findings.
"""
import hashlib
import http.client
import json
import os
import subprocess
import time

slowest = {}


def call(token, method, path, body=None, expect=(200, 201, 204)):
    headers = {"content-type": "application/json"}
    if token:
        headers["authorization"] = "Bearer " + token
    data = None if body is None else json.dumps(body, separators=(",", ":"))
    began = time.monotonic()
    connection.request(method, path, data, headers)
    response = connection.getresponse()
    text = response.read()
    route = method + " " + "/".join(path.split("?")[0].split("/")[: 3 if "agent" in path else 2])
    slowest[route] = max(slowest.get(route, 0), time.monotonic() - began)
    assert response.status in expect, (method, path, response.status, text[:300])
    return json.loads(text) if text else None


def digest(settings):
    text = "".join(f"{key}\0{settings[key]}\0" for key in sorted(settings))
    return hashlib.sha256(text.encode()).hexdigest()


def join(name):
    return call(None, "POST", "/join", {"name": name, "password": "a long password"})["token"]


def adopt(owner, finding):
    fields = {name: finding[name] for name in ["machine", "section", "key", "value", "common"]}
    return call(owner, "POST", "/decisions", {**fields, "choice": "adopt"})


def most_machines():
    owner = join("ann")
    packages = [f"p{i}" for i in range(5000)]
    usual = {f"key{i}": "usual" for i in range(5000)}
    odd = {**usual, "key7": "x" * 4096}
    sections = {f"s{i}": digest({"n": str(i)}) for i in range(63)}
    digests = [digest(odd), digest(usual)]
    agents = []
    for i in range(2000):
        agents.append(call(owner, "POST", "/machines", {"name": f"web{i}"}))
        if i >= 1990:
            packages[0] = f"only{i}"  # Lists that differ take the longest to compare.
        summary = {"packages": packages, "sections": {**sections, "big": digests[min(i, 1)]}}
        call(agents[i]["key"], "PUT", "/agent/summary", summary)
    call(owner, "POST", "/machines", {"name": "one too many"}, expect=[409])

    for agent, settings in [(agents[0], odd), (agents[1], usual)]:
        assert call(agent["key"], "GET", "/agent/work")["send_details"] == ["big"]
        call(agent["key"], "PUT", "/agent/sections/big", {"settings": settings})
    [finding] = call(owner, "GET", "/findings")["items"]
    assert finding["peers"] == {"agree": 1999, "disagree": 0, "awaited": 0, "unknown": 0}
    adopt(owner, finding)
    assert call(agents[0]["key"], "GET", "/agent/work")["corrections"][0]["desired"] == "usual"
    assert len(call(owner, "GET", "/groups")["items"][0]["machines"]) == 2000
    assert len(call(owner, "GET", "/machines?limit=200")["items"]) == 200
    call(owner, "DELETE", "/machines/" + agents[0]["id"])


def most_findings():
    owner = join("bob")
    for i in range(2000):
        agent = call(owner, "POST", "/machines", {"name": f"db{i}"})
        settings = {f"{i}.{k}": "" for k in range(5000)}
        summary = {"packages": ["db"], "sections": {"big": digest(settings)}}
        call(agent["key"], "PUT", "/agent/summary", summary)
        if call(agent["key"], "PUT", "/agent/sections/big", {"settings": settings}, [204, 409]):
            break
    assert 300 < i < 400, i

    page = call(owner, "GET", "/findings?limit=200")
    assert page["items"][0]["peers"] == {"agree": i - 1, "disagree": 0, "awaited": 1, "unknown": 0}
    assert len(call(owner, "GET", "/findings?limit=200&from=" + page["next"])["items"]) == 200
    assert call(owner, "GET", "/findings?machine=" + agent["id"])["items"] == []
    assert call(owner, "GET", "/unique-settings")["items"] == []
    decision = adopt(owner, page["items"][0])
    assert call(owner, "GET", "/decisions")["items"] == [decision]
    call(owner, "DELETE", "/me")


server = subprocess.Popen([os.environ["PROGRAM"]], stdout=subprocess.PIPE)
try:
    server.stdout.readline()
    connection = http.client.HTTPConnection("127.0.0.1", int(os.environ["PORT"]), timeout=60)
    most_machines()
    most_findings()
finally:
    server.terminate()
    server.wait()
    for route, seconds in slowest.items():
        print(f"{seconds:6.3f} s  {route}")
