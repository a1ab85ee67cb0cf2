"""What the scripts share: they start the built server, call it and time each route."""
import hashlib
import http.client
import json
import os
import subprocess
import time

slowest = {}
connection = http.client.HTTPConnection("127.0.0.1", int(os.environ["PORT"]), timeout=60)


def call(token, method, path, body=None, expect=(200, 201, 204), headers={}):
    headers = {"content-type": "application/json", **headers}
    if token:
        headers["authorization"] = "Bearer " + token
    data = None if body is None else json.dumps(body, separators=(",", ":"))
    began = time.monotonic()
    connection.request(method, path, data, headers)
    response = connection.getresponse()
    text = response.read()
    route = method + " " + "/".join(path.split("?")[0].split("/")[: 3 if "agent" in path else 2])
    slowest[route] = max(slowest.get(route, 0), time.monotonic() - began)
    assert response.status in expect, (method, path, response.status, text[:300])
    return json.loads(text) if text else None


def pages(token, path):
    cursor = ""
    while cursor is not None:
        page = call(token, "GET", f"{path}?limit=200&from={cursor}")
        yield from page["items"]
        cursor = page["next"]


def digest(settings):
    text = "".join(f"{key}\0{settings[key]}\0" for key in sorted(settings))
    return hashlib.sha256(text.encode()).hexdigest()


def join(name):
    return call(None, "POST", "/join", {"name": name, "password": "a long password"})["token"]


def enroll(owner, name, expect=(201,), **more):
    """`more` may have `labels` and `like`."""
    return call(owner, "POST", "/machines", {"name": name, **more}, expect)


def decide(owner, choice, finding, expect=(201,)):
    fields = {name: finding[name] for name in ["machine", "section", "key", "value", "common"]}
    return call(owner, "POST", "/decisions", {**fields, "choice": choice}, expect)


def digests(sections):
    """`sections` has each one's settings, by name."""
    return {name: digest(settings) for name, settings in sections.items()}


def summarize(agent, reported, packages=("web",)):
    """`reported` has each section's digest, by name."""
    call(agent["key"], "PUT", "/agent/summary", {"packages": packages, "sections": reported})


def upload(agent, name, settings, expect=(204,)):
    """Returns the refusal, if there is one."""
    return call(agent["key"], "PUT", "/agent/sections/" + name, {"settings": settings}, expect)


def report(agent, sections, packages=("web",), expect=(204,)):
    """Sends a summary and then all of its details, unasked. Returns the refusals."""
    summarize(agent, digests(sections), packages)
    replies = [upload(agent, name, settings, expect) for name, settings in sections.items()]
    return [reply for reply in replies if reply]


def work(agent):
    return call(agent["key"], "GET", "/agent/work")


def run(*scenes):
    server = subprocess.Popen([os.environ["PROGRAM"]], stdout=subprocess.PIPE)
    try:
        server.stdout.readline()
        for scene in scenes:
            scene()
    finally:
        server.terminate()
        server.wait()
        for route, seconds in slowest.items():
            print(f"{seconds:6.3f} s  {route}")
