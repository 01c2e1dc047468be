"""What the scripts that play a full hunt on the built server share."""
import http.client
import json
import os
import subprocess
import time

PASSWORD = "a long password"
slowest = {}


def start():
    settings = dict(os.environ, ORGANIZER_NAME="olga", ORGANIZER_PASSWORD=PASSWORD)
    with open("server.log", "a") as log:
        server = subprocess.Popen([os.environ["PROGRAM"]], env=settings, stdout=subprocess.PIPE, stderr=log)
    assert server.stdout.readline(), "the server didn't start"
    return server


def call(token, method, path, body=None, status=200):
    headers = {"content-type": "application/json"}
    if token:
        headers["authorization"] = f"Bearer {token}"
    began = time.monotonic()
    connection = http.client.HTTPConnection("127.0.0.1", int(os.environ["PORT"]), timeout=60)
    connection.request(method, path, body and json.dumps(body), headers)
    reply = connection.getresponse()
    text = reply.read()
    connection.close()
    route = method + " " + "".join(path.split("?")[0].split("/")[3:4] or [path])
    slowest[route] = max(slowest.get(route, 0), time.monotonic() - began)
    assert reply.status == status, (method, path, reply.status, text)
    return json.loads(text) if text else None


def enter_team(olga, hunt, number):
    name = f"trainee{number}"
    token = call(None, "POST", "/join", {"name": name, "password": PASSWORD})["token"]
    team = call(olga, "POST", f"{hunt}/teams", {"name": name.ljust(200, "!"), "branch": "corrin"}, 201)
    call(olga, "PUT", f"{hunt}/teams/{team['id']}/players/{name}", status=204)
    return token


def print_slowest():
    print({route: f"{seconds * 1000:.0f} ms" for route, seconds in slowest.items()})
