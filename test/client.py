"""What the scripts share: they start the built server, call it and time each route."""
import hashlib
import http.client
import json
import os
import subprocess
import time

slowest = {}
connection = http.client.HTTPConnection("127.0.0.1", int(os.environ["PORT"]), timeout=60)


def call(token, method, path, body=None, expect=(200, 201, 204), headers={}):
    headers = {"content-type": "application/json", **headers}
    if token:
        headers["authorization"] = "Bearer " + token
    data = None if body is None else json.dumps(body, separators=(",", ":"))
    began = time.monotonic()
    connection.request(method, path, data, headers)
    response = connection.getresponse()
    text = response.read()
    route = method + " " + "/".join(path.split("?")[0].split("/")[: 3 if "agent" in path else 2])
    slowest[route] = max(slowest.get(route, 0), time.monotonic() - began)
    assert response.status in expect, (method, path, response.status, text[:300])
    return json.loads(text) if text else None


def pages(token, path):
    cursor = ""
    while cursor is not None:
        page = call(token, "GET", f"{path}?limit=200&from={cursor}")
        yield from page["items"]
        cursor = page["next"]


def digest(settings):
    text = "".join(f"{key}\0{settings[key]}\0" for key in sorted(settings))
    return hashlib.sha256(text.encode()).hexdigest()


def join(name):
    return call(None, "POST", "/join", {"name": name, "password": "a long password"})["token"]


def adopt(owner, finding, expect=(201,)):
    fields = {name: finding[name] for name in ["machine", "section", "key", "value", "common"]}
    return call(owner, "POST", "/decisions", {**fields, "choice": "adopt"}, expect)


def run(*scenes):
    server = subprocess.Popen([os.environ["PROGRAM"]], stdout=subprocess.PIPE)
    try:
        server.stdout.readline()
        for scene in scenes:
            scene()
    finally:
        server.terminate()
        server.wait()
        for route, seconds in slowest.items():
            print(f"{seconds:6.3f} s  {route}")
