# Follow the Footnotes

Follow the Footnotes is an HTTP service that runs a month-long game for a library consortium's
trainees. For each hunt, it invents a catalog of some 330 editions and translations, and scatters
their copies among five branches. Teams have thirty days to trace a famous quotation back to its first
appearance. They request pages and loans, and follow the footnotes as the vans bring them. Each page
on the way is a *link*, and the links together are the hunt's *chain*.

## Running a hunt

Build the server and start it. The first start makes the organizer's account.

    stet build
    ORGANIZER_NAME=olga ORGANIZER_PASSWORD='a long password' tmp/main

1. The trainees join, each with a name and a password.
2. The organizer sets up a hunt, enters its teams, and puts each trainee on one.
3. Each team follows the clue and submits its chain, while the organizer can see who's stuck.
4. After day 30, the organizer publishes the solution, which completes the standings.

This rehearsal does all of that in a minute, with days of two seconds. Paste the whole of it into
bash in another terminal. It needs curl and python3.

    api() { curl -s -w '\n' "127.0.0.1:8080$2" -H "Authorization: Bearer $1" "${@:3}"; }
    field() { python3 -c "import json, sys; print(json.load(sys.stdin)$1)"; }

    # Olga logs in and Ann joins. Olga sets up a hunt, and puts Ann on a team.
    olga=$(curl -s 127.0.0.1:8080/login -d 'name=olga&password=a+long+password' | field '["token"]')
    ann=$(curl -s 127.0.0.1:8080/join -d 'name=ann&password=another+password' | field '["token"]')
    hunt=/hunts/$(api $olga /hunts --json '{"name": "Rehearsal", "day_seconds": 2}' | field '["id"]')
    team=$(api $olga $hunt/teams --json '{"name": "Owls", "branch": "corrin"}' | field '["id"]')
    api $olga $hunt/teams/$team/players/ann -X PUT

    # This orders a photocopy, reads it two days later, and adds it to Ann's chain.
    chain=
    follow() {
      link="{\"edition\": $1, \"page\": $2}"
      api $ann $hunt/photocopies --json "$link"
      sleep 4
      api $ann $hunt/editions/$1/pages/$2
      chain="${chain:+$chain, }$link"
    }

    # Ann searches for the edition that the clue cites, and gets that page.
    footnote=$(api $ann $hunt/clue | field '["footnote"]')
    found=$(api $ann $hunt/editions -G --data-urlencode "q=${footnote%, p. *}")
    page=${footnote##*, p. }
    follow $(echo "$found" | field '["editions"][0]["id"]') ${page%.}

    # A real team would puzzle out the other six footnotes. Ann pays a librarian to.
    for step in 1 2 3 4 5 6; do
      api $ann $hunt/enquiries --json "{\"chain\": [$chain]}"
      sleep 2
      answers=$(api $ann $hunt/enquiries)
      follow $(echo "$answers" | field '["enquiries"][-1]["next"]["edition"]') \
             $(echo "$answers" | field '["enquiries"][-1]["next"]["page"]')
    done

    # She submits the chain, and is told that it's correct.
    api $ann $hunt/submissions --json "{\"chain\": [$chain]}"

    # Once day 30 has passed, Olga publishes the solution.
    sleep 20
    api $olga $hunt/solution -X POST
    api $ann $hunt/solution
    api $ann $hunt/standings

## How to play

The clue is a quotation and a footnote. Find the edition that the footnote cites, get that page,
and read its own footnote. The wording drifts as you go back, but the quotation's first word
doesn't. Submit every page that you were led to, from the clue's to the one with no footnote. Each
has to have reached your team, alone or in its book.

- **Search by author, title and imprint,** copied as printed: `Quillworth, A Natural History of
  Orchards (Varne, 1966)`. Leave out the page (`p. 298`), `op. cit.`, `n.p., n.d.` and a misspelled
  name, since the search takes those for words like any others.
- **A search finds the records that have all of its words,** even as parts of words, in any case and
  order. ASCII punctuation and the curly quotes ‘ ’ “ ” separate words as a space does, so quotation
  marks don't ask for an exact phrase. A search with no words lists the whole catalog.
- **Editions differ.** Another edition or a translation has the passage on another page, and may
  have dropped its footnote. A chain has to name the editions that were cited.
- **Footnotes get garbled.** An author may be misspelled, a title given as `op. cit.`, an imprint
  as `n.p., n.d.`, or a page as `14?`. The rest is true.
- **A photocopy** of one page takes two days, even if the book is out, and is yours to keep.
- **A loan** gets you every page and the index. It takes three days from your own branch, and one
  more for each stop on the ring Alderwick, Brayford, Corrin, Dunmere, Eastholm. Teams are served
  in the order that they asked. A copy goes back by itself seven days after it was sent, unless you
  renew it, which you can't while a rival waits.
- **Renewing is free, and you needn't wait for the book.** A book in hand is then due seven days from
  that day. One that's `in_transit` arrives as planned, and is due seven days after that, so renewing
  it again on the way adds nothing. You can't renew while you're `waiting`, and if you cancel and ask
  again you start afresh.
- **A rival can shorten a renewal that you made on the van,** by asking for the book before it reaches
  you. While they wait, it's due seven days after they asked, which is never sooner than if you hadn't
  renewed. If no waiting team is sent your copy on that day, you keep it, and it's due as you renewed
  it. Your list of loans always shows the current `due`.
- **The fewest points win.** It's 3 for each day up to the one you finish on, 1 for each photocopy
  or loan requested, 8 for each enquiry, and 10 for each wrong chain. Of two teams with equal
  points, the first to finish is ahead.

### If you're stuck

Ask a librarian. Send your chain so far, even an empty one, as an enquiry of up to 100 links. It's
`pending` until it `arrives` at the start of the next day. Your list of enquiries then shows it as
`answered`, with:

- `right`: how many of its links, from the first, match the hunt's chain before any differs.
- `next`: the hunt's link after those, as `{edition, page, citation}`, with the citation ungarbled.
  It's absent if there's no further link.

You still have to get that page, and to submit the chain. An enquiry costs its 8 points even if you
finish before the answer comes. A refusal is free, and is a 409 with the first of these that applies:

1. `already_solved`: your team has finished.
2. `too_late`: it's day 30.
3. `not_received`: one of the pages hasn't reached your team, or doesn't exist.
4. `already_requested`: your team has asked about that very chain before.
5. `enquiry_pending`: your last answer hasn't arrived.

### If you don't finish

Once the solution is published, and not before, each row of the standings has `links`. That's how
many of the hunt's links had reached the team by day 30, alone or in their books, from the first and
without a gap. Unfinished teams with a link are then ranked after all the finishers, though they have
no `points`. More links come first, and then fewer points spent on requests, wrong chains and
enquiries. Teams that are equal in both share a rank and are listed by name, and the next rank skips,
as in 4, 4, 6. Teams with no links come last, by name, without a rank.

## Seeing who's stuck

At any time, `GET /progress` gives the organizer `{teams: [{team, links, status}]}`, with the fewest
links first, and then by name. A team's `links` is how many of the hunt's links have reached it,
alone or in their books, from the first and without a gap. Its status is the first that applies:

1. `solved`: the team has finished.
2. `unsubmitted`: every link has reached the team.
3. `waiting`: a photocopy of the first missing link is on its way, or the team has a loan of that
   edition waiting or in transit.
4. `searching`. This is the team to remind of the librarian, if it stays that way.

After the hunt it shows how day 30 ended, and nothing that arrives later counts. It names no edition
or page, but it would tell a team whether it's on the trail, so don't pass it on. An organizer who's
on a team in that hunt gets 403 `playing` until the solution is published.

## Routes

All but `/join`, `/login` and `/healthz` need a bearer token. An error is `{"error", "message"}`.

| Route | Who | What it's for |
|-|-|-|
| `POST /join`, `POST /login` | anyone | `{name, password}` gets a token |
| `POST /logout`, `DELETE /me` | member | Leaving. An old session has to send `{password}` to close its account |
| `POST /hunts` | organizer | `{name, starts?, day_seconds?}`, by default now and with real days |
| `GET /hunts?from=`, `GET /hunts/:hunt` | member | Hunts, and which day they're on. The list has 50 at a time, newest first |

The rest are under `/hunts/:hunt`.

| Route | Who | What it's for |
|-|-|-|
| `POST /teams`, `GET /teams` | organizer | `{name, branch}` enters a team |
| `DELETE /teams/:team` | organizer | Removing a team at any time, which frees its name, its place and its players. Once it has made a request or an enquiry, even one that it canceled, this gets 409 `has_played` |
| `PUT`, `DELETE /teams/:team/players/:name` | organizer | Who plays for it |
| `GET /editions?q=&from=&limit=`, `GET /editions/:edition` | member | The catalog. Pass a reply's `next` as `from` |
| `GET /team`, `GET /clue` | player | Your team, with its counts of `requests` and `enquiries`, and the opening clue |
| `POST /photocopies`, `GET /photocopies` | player | `{edition, page}` |
| `POST /loans`, `GET /loans` | player | `{edition}` |
| `POST /loans/:edition/renewal`, `DELETE /loans/:edition` | player | Renewing, and returning or canceling |
| `GET /editions/:edition/pages/:page`, `GET /editions/:edition/index` | player | Reading |
| `POST /enquiries`, `GET /enquiries` | player | `{chain}` so far, and the librarian's answers, oldest first |
| `POST /submissions` | player | `{chain: [{edition, page}, …]}` |
| `GET /progress` | organizer | Who's stuck |
| `GET /standings` | member | Ranks, points, and counts of `requests`, `wrong_chains` and `enquiries` |
| `POST /solution`, then `GET /solution` | organizer, then member | Publishing the answer once the hunt is over |

A new hunt's or team's name gets 400 `bad_request` if it's blank or over 200 bytes, or if it has a
control character or a line break: U+0000 to U+001F, U+007F to U+009F, U+2028 or U+2029.

A write under `/hunts` that repeats an `Idempotency-Key` header within a day isn't done twice. If it
was refused the first time, it's tried afresh. Otherwise it gets its first reply again, except that:

- Once the organizer has taken a player off any team, even in another hunt, that player's earlier keys
  get 409 `already_done`. Removing a whole team doesn't do that.
- A replaced organizer's earlier keys get 409 `role_lowered`, or 403 on an organizer's route.
- A key that's sent with a different request gets 409 `key_reused`.

## Operating the server

The server listens on `HOST` and `PORT`, by default 127.0.0.1:8080. It keeps its data in the folder
that `DATA` names, by default `data`.

**To upgrade,** start the new program on the same data. It opens as it is, even with names that would
now be refused. Take a backup first if you may go back, since an older program may refuse what this
one saves.

**To replace the organizer,** start again with a new `ORGANIZER_NAME` and its `ORGANIZER_PASSWORD`. Do
that too if they have closed their account, or if their password is lost or stolen. Then log in to
check that it worked.

- After a start that names an organizer, new or existing, that's the only one. Any other becomes an
  ordinary member for good, even in sessions that are open, and keeps their account and their places
  on teams.
- A name that any start has used, as every former organizer's has been, never makes another account.
  But a closed trainee's name that no start has used counts as new, and so replaces the organizer.
- Nobody's role changes if a start has no name, names an ordinary member or a closed account whose
  name a start has used, or can't make the new account, as when its password is too short.

## How sure it is

The proofs trust the server library and its store, including who is signed in. They also trust each
route to pass on the real caller, time, stored data and request, and to show what was worked out.

### Proved

**Lending** (src/shelf.stet)
- While a rival waits, a copy can't be renewed, and goes back within seven days of their request, or
  of being sent if that's later.
- A loan is cut short only if a waiting team is sent that branch's copy, and never in its first week.
- Teams are served in the order that they asked. No copy is lost, doubled or idle while a team waits.
- Renewing never changes when a book arrives, or makes it due sooner.

**Every change that's saved** (src/rules.stet, which also checks each save)
- Only an organizer adds hunts, teams and players. No team is removed after a request or an enquiry.
- Only a team's own players change its score, or make a move for it in a book's line.
- A team is charged for just the photocopies, places in line and enquiries that it gets, once each.
- A team finishes only once every page of the chain has reached it, and its result is then final.
- A catalog never changes, and a hunt's saved day never goes back or is set ahead of the clock.

**Secrets** (src/desk.stet, src/secrecy.stet)
- Of a hunt's books, a team learns only the catalog's records, the clue while the hunt runs, its
  photocopies that have arrived, its books in hand, and whether a whole chain is right.
- A librarian adds only the first link, or one that follows a page of the chain which the team has
  received and asked about, and not before the next day.
- The solution and the standings' links stay hidden until publication, which can't be before the clock
  says that the hunt is over. So does the progress, from an organizer who's on a team.

**Judging and points** (src/scoring.stet, src/librarian.stet)
- A chain that isn't refused is right exactly when it has the hunt's own editions and pages, in order.
- A finisher's points, an answer's `right` and the link in its `next` are as given above.
- Finishers are ahead of everyone else, and the first to finish wins a tie on points.

### Checked each time a hunt is invented

src/trail.stet checks that photocopies and the players' own search lead from the clue to the
quotation's oldest printing in half the month, and that no two editions of a work have a passage on
the same page. A catalog that fails is drawn again, and after 20 failures the request gets a 500.

### Only tested

- A fair request is accepted, a reply shows the right dates, answers and points, and a refusal has the
  right code and costs nothing. No sequence of requests gets a 500, on catalogs of some 20 editions.
- A seed's first draw passes those checks, a search finds what it should, and a player can win from the
  text of the replies alone.
- A book's line starts with the catalog's copies, the nearest is sent, and it takes the right number
  of days. A team that finishes gives up its books.
- Every wrong chain is counted, and the finisher with fewer points is ahead. The ranks and the
  progress are right, and a librarian's answer does arrive, with the right citation.
- Only the organizer publishes the solution. The progress names no edition or page, and a rival's
  requests and enquiries stay hidden, apart from their count and a shared book's line.
- A caller acts for their own team, and removing a team changes nobody's points, rank or loans.
- A start leaves just the organizer whom it names, and names are accepted or refused as given above.
- Crashes, races and repeated keys charge a team only once, and older programs' data still opens.
- A hunt of 200 teams works on the built server (test/largest.py). Two scripts are run by hand:
  slow/month.py plays all thirty days with as many, and slow/readme.py runs the rehearsal above.

Nothing shows that the chain can't be guessed from how long a reply takes, or worked out from the
catalog's records, which come from the same random seed.
