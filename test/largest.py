#!/usr/bin/env python3
"""Runs a full hunt of 200 teams on the built server, kills it, and checks what it kept.

One team borrows and renews every book, and uses up its requests. Each of the others joins the line
for as many books as the first argument says. With 500, that's all of them, which takes most of a
minute.
"""
import sys
from concurrent.futures import ThreadPoolExecutor
from datetime import datetime, timedelta

from served import PASSWORD, call, enter_team, print_slowest, start

BOOKS_PER_TEAM = int(sys.argv[1]) if len(sys.argv) > 1 else 5


def borrow(token, books):
    for book in books:
        call(token, "POST", f"{hunt}/loans", {"edition": book["id"]}, 201)


def time_between(earlier, later):
    return datetime.fromisoformat(later.replace("Z", "+00:00")) - datetime.fromisoformat(earlier.replace("Z", "+00:00"))


server = start()
try:
    olga = call(None, "POST", "/login", {"name": "olga", "password": PASSWORD})["token"]
    hunt = "/hunts/" + call(olga, "POST", "/hunts", {"name": "March"}, 201)["id"]
    hoarder, *rivals = [enter_team(olga, hunt, number) for number in range(199)]

    # Removing one of 200 teams makes room for one.
    late = {"name": "Late", "branch": "corrin"}
    mistake = call(olga, "POST", f"{hunt}/teams", {"name": "Mistake", "branch": "corrin"}, 201)
    call(olga, "POST", f"{hunt}/teams", late, 409)
    call(olga, "DELETE", f"{hunt}/teams/{mistake['id']}", status=204)
    rivals.append(enter_team(olga, hunt, 199))
    call(olga, "POST", f"{hunt}/teams", late, 409)

    books = call(hoarder, "GET", f"{hunt}/editions?limit=500&q=" + "e+" * 250)["editions"]
    assert call(hoarder, "GET", f"{hunt}/editions?limit=500&q=" + "e," * 250)["editions"] == books
    borrow(hoarder, books)
    renewals = [f"{hunt}/loans/{book['id']}/renewal" for book in books]
    for renewal in renewals:
        call(hoarder, "POST", renewal)
    with ThreadPoolExecutor(8) as pool:
        list(pool.map(lambda rival: borrow(rival, books[:BOOKS_PER_TEAM]), rivals))

    pages = [{"edition": number // 100, "page": number % 100 + 1} for number in range(2001 - len(books))]
    for page in pages[:-1]:
        call(hoarder, "POST", f"{hunt}/photocopies", page, 201)
    assert call(hoarder, "POST", f"{hunt}/photocopies", pages[-1], 409)["error"] == "no_requests_left"

    # An enquiry isn't a request, so the hoarder can still make one.
    assert call(hoarder, "POST", f"{hunt}/enquiries", {"chain": pages[:100]}, 409)["error"] == "not_received"
    with ThreadPoolExecutor(8) as pool:
        list(pool.map(lambda team: call(team, "POST", f"{hunt}/enquiries", {"chain": []}, 201), [hoarder, *rivals]))

    server.kill()
    server.wait()
    server = start()

    # A book is due a week after it arrives, or a week after the start if rivals have waited since then.
    starts = call(hoarder, "GET", hunt)["starts"]
    loans = call(hoarder, "GET", f"{hunt}/loans")["loans"]
    assert len(loans) == len(books)
    for at, loan in enumerate(loans):
        assert time_between(starts if at < BOOKS_PER_TEAM else loan["arrives"], loan["due"]) == timedelta(days=7)
    assert call(hoarder, "POST", renewals[0], status=409)["error"] == "rival_waiting"

    assert len(call(hoarder, "GET", f"{hunt}/photocopies")["photocopies"]) == len(pages) - 1
    assert call(hoarder, "POST", f"{hunt}/submissions", {"chain": pages[:100]}, 409)["error"] == "not_received"
    busiest = call(hoarder, "GET", f"{hunt}/team")["id"]
    assert call(olga, "DELETE", f"{hunt}/teams/{busiest}", status=409)["error"] == "has_played"
    assert len(call(olga, "GET", f"{hunt}/teams")["teams"]) == 200
    standings = call(olga, "GET", f"{hunt}/standings")["standings"]
    assert sum(team["requests"] for team in standings) == 2000 + 199 * len(books[:BOOKS_PER_TEAM])
    assert [team["enquiries"] for team in standings] == [1] * 200
    progress = call(olga, "GET", f"{hunt}/progress")["teams"]
    assert len(progress) == 200 and (progress[0]["links"], progress[0]["status"]) == (0, "waiting")

    first_loans = [call(team, "GET", f"{hunt}/loans")["loans"][0] for team in [hoarder, *rivals]]
    places = sorted(loan["teams_ahead"] for loan in first_loans if loan["status"] == "waiting")
    assert places == list(range(len(books[0]["copies"]), 200))
    print_slowest()
finally:
    server.kill()
    server.wait()
