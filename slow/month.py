#!/usr/bin/env python3
"""Plays all thirty days of a hunt of 200 teams on the built server, in about two minutes.

Every team follows the librarian, and joins the line for each link's book. It makes an enquiry on
every day that it can, and the last has 100 links. Run this in an empty folder, with the built
program's path in PROGRAM and a free port in PORT.
"""
import sys
import time
from concurrent.futures import ThreadPoolExecutor
from datetime import datetime, timezone
from pathlib import Path

sys.path.append(str(Path(__file__).resolve().parent.parent / "test"))
from served import PASSWORD, call, enter_team, print_slowest, start

DAY_SECONDS = 3


def wait_for(day):
    time.sleep(max(0, starts + (day - 1) * DAY_SECONDS + 0.05 - time.time()))


def play(token, day):
    pages = call(token, "GET", f"{hunt}/photocopies")["photocopies"]
    pages.sort(key=lambda page: page["arrives"])
    held = [{"edition": it["edition"], "page": it["page"]} for it in pages if it["status"] == "delivered"]
    asked = call(token, "GET", f"{hunt}/enquiries")["enquiries"]
    if asked and asked[-1]["right"] == len(pages) < 7:
        link = asked[-1]["next"]
        call(token, "POST", f"{hunt}/photocopies", {"edition": link["edition"], "page": link["page"]}, 201)
        call(token, "POST", f"{hunt}/loans", {"edition": link["edition"]}, 201)

    # Padding it with its first page makes each day's chain a new one.
    if held or not asked:
        call(token, "POST", f"{hunt}/enquiries", {"chain": (held + held[:1] * 100)[:71 + day]}, 201)


server = start()
try:
    olga = call(None, "POST", "/login", {"name": "olga", "password": PASSWORD})["token"]
    starts = int(time.time()) + 20
    when = datetime.fromtimestamp(starts, timezone.utc).isoformat()
    new_hunt = {"name": "March", "starts": when, "day_seconds": DAY_SECONDS}
    hunt = "/hunts/" + call(olga, "POST", "/hunts", new_hunt, 201)["id"]
    teams = [enter_team(olga, hunt, number) for number in range(200)]
    with ThreadPoolExecutor(8) as pool:
        for day in range(1, 30):
            wait_for(day)
            list(pool.map(lambda team: play(team, day), teams))

    wait_for(30)
    asked = call(teams[0], "GET", f"{hunt}/enquiries")["enquiries"]
    assert (len(asked), len(asked[-1]["chain"]), asked[-1]["right"]) == (27, 100, 7)
    assert call(teams[0], "POST", f"{hunt}/submissions", {"chain": asked[-1]["chain"][:7]})["correct"]

    wait_for(31)
    progress = call(olga, "GET", f"{hunt}/progress")["teams"]
    assert [team["status"] for team in progress] == ["solved"] + ["unsubmitted"] * 199
    call(olga, "POST", f"{hunt}/solution", status=204)
    standings = call(olga, "GET", f"{hunt}/standings")["standings"]
    assert [(team["rank"], team["links"]) for team in standings] == [(1, 7)] + [(2, 7)] * 199
    assert standings[0]["points"] == 30 * 3 + 14 + 27 * 8
    print_slowest()
finally:
    server.kill()
    server.wait()
