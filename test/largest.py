#!/usr/bin/env python3
"""Runs a full hunt of 200 teams on the built server, kills it, and checks what it kept.

One team borrows every book and uses up its requests. Each of the others joins the line for as
many books as the first argument says. With 500, that's all of them, which takes most of a minute.
"""
import http.client
import json
import os
import subprocess
import sys
import time
from concurrent.futures import ThreadPoolExecutor

BOOKS_PER_TEAM = int(sys.argv[1]) if len(sys.argv) > 1 else 5
PASSWORD = "a long password"
slowest = {}


def start():
    settings = dict(os.environ, ORGANIZER_NAME="olga", ORGANIZER_PASSWORD=PASSWORD)
    with open("server.log", "a") as log:
        server = subprocess.Popen([os.environ["PROGRAM"]], env=settings, stdout=subprocess.PIPE, stderr=log)
    assert server.stdout.readline(), "the server didn't start"
    return server


def call(token, method, path, body=None, status=200):
    headers = {"content-type": "application/json"}
    if token:
        headers["authorization"] = f"Bearer {token}"
    began = time.monotonic()
    connection = http.client.HTTPConnection("127.0.0.1", int(os.environ["PORT"]), timeout=60)
    connection.request(method, path, body and json.dumps(body), headers)
    reply = connection.getresponse()
    text = reply.read()
    connection.close()
    route = method + " " + "".join(path.split("?")[0].split("/")[3:4] or [path])
    slowest[route] = max(slowest.get(route, 0), time.monotonic() - began)
    assert reply.status == status, (method, path, reply.status, text)
    return json.loads(text) if text else None


def enter_team(number):
    name = f"trainee{number}"
    token = call(None, "POST", "/join", {"name": name, "password": PASSWORD})["token"]
    team = call(olga, "POST", f"{hunt}/teams", {"name": name.ljust(200, "!"), "branch": "corrin"}, 201)
    call(olga, "PUT", f"{hunt}/teams/{team['id']}/players/{name}", status=204)
    return token


def borrow(token, books):
    for book in books:
        call(token, "POST", f"{hunt}/loans", {"edition": book["id"]}, 201)


server = start()
try:
    olga = call(None, "POST", "/login", {"name": "olga", "password": PASSWORD})["token"]
    hunt = "/hunts/" + call(olga, "POST", "/hunts", {"name": "March"}, 201)["id"]
    hoarder, *rivals = [enter_team(number) for number in range(200)]
    call(olga, "POST", f"{hunt}/teams", {"name": "Late", "branch": "corrin"}, 409)

    books = call(hoarder, "GET", f"{hunt}/editions?limit=500&q=" + "e+" * 250)["editions"]
    assert call(hoarder, "GET", f"{hunt}/editions?limit=500&q=" + "e," * 250)["editions"] == books
    borrow(hoarder, books)
    with ThreadPoolExecutor(8) as pool:
        list(pool.map(lambda rival: borrow(rival, books[:BOOKS_PER_TEAM]), rivals))

    pages = [{"edition": number // 100, "page": number % 100 + 1} for number in range(2001 - len(books))]
    for page in pages[:-1]:
        call(hoarder, "POST", f"{hunt}/photocopies", page, 201)
    assert call(hoarder, "POST", f"{hunt}/photocopies", pages[-1], 409)["error"] == "no_requests_left"

    server.kill()
    server.wait()
    server = start()

    assert len(call(hoarder, "GET", f"{hunt}/loans")["loans"]) == len(books)
    assert len(call(hoarder, "GET", f"{hunt}/photocopies")["photocopies"]) == len(pages) - 1
    assert call(hoarder, "POST", f"{hunt}/submissions", {"chain": pages[:100]}, 409)["error"] == "not_received"
    assert len(call(olga, "GET", f"{hunt}/teams")["teams"]) == 200
    standings = call(olga, "GET", f"{hunt}/standings")["standings"]
    assert sum(team["requests"] for team in standings) == 2000 + 199 * len(books[:BOOKS_PER_TEAM])

    first_loans = [call(team, "GET", f"{hunt}/loans")["loans"][0] for team in [hoarder, *rivals]]
    places = sorted(loan["teams_ahead"] for loan in first_loans if loan["status"] == "waiting")
    assert places == list(range(len(books[0]["copies"]), 200))
    print({route: f"{seconds * 1000:.0f} ms" for route, seconds in slowest.items()})
finally:
    server.kill()
    server.wait()
