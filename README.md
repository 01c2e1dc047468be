# Follow the Footnotes

A library hunt, as an HTTP service. Each hunt invents a catalog of some 330 editions and
translations, and scatters their copies among five branches. Teams have thirty days to trace a
famous quotation back to its first appearance, by requesting pages and loans and following the
footnotes as the vans bring them.

## Running it

    stet build
    ORGANIZER_NAME=olga ORGANIZER_PASSWORD='a long password' tmp/main

It listens on `HOST` and `PORT` (127.0.0.1:8080), and keeps its data in the folder `DATA` (data).
Data from earlier versions opens as it is, but take a backup first if you may go back, since an older
program may refuse what this one saves.

The organizer's account is made at the first start. To replace the organizer, or if their account is
closed or their password is lost or stolen, start again with a new `ORGANIZER_NAME`. After a start
that names an organizer, new or existing, that's the only one. Any other becomes an ordinary member
for good, even in sessions that are open, and keeps their account and their places on teams. Nobody's
role changes if a start has no name, names an ordinary member or a former organizer's closed account,
or can't make the new account, as when its password is too short. So log in to check that it worked.
A name that any start has used never makes another account. But a closed trainee's name that no start
has used counts as new, so it makes an account and replaces the organizer.

This sets up a rehearsal with ten-second days:

    api() { curl -s "127.0.0.1:8080$2" -H "Authorization: Bearer $1" "${@:3}"; }
    field() { python3 -c "import json, sys; print(json.load(sys.stdin)['$1'])"; }
    olga=$(curl -s 127.0.0.1:8080/login -d 'name=olga&password=a+long+password' | field token)
    ann=$(curl -s 127.0.0.1:8080/join -d 'name=ann&password=another+password' | field token)

    hunt=/hunts/$(api $olga /hunts --json '{"name": "Rehearsal", "day_seconds": 10}' | field id)
    team=$(api $olga $hunt/teams --json '{"name": "Owls", "branch": "corrin"}' | field id)
    api $olga $hunt/teams/$team/players/ann -X PUT

    api $ann $hunt/clue
    api $ann "$hunt/editions?q=bees"
    api $ann $hunt/photocopies --json '{"edition": 12, "page": 34}'
    sleep 20; api $ann $hunt/editions/12/pages/34

## How to play

The clue is a quotation and a footnote. Find the edition that the footnote cites, get that page,
and read its own footnote. The wording drifts as you go back, but the quotation's first word
doesn't. Submit every page that you were led to, from the clue's to the one with no footnote. Each
has to have reached your team, alone or in its book.

- **Search by author, title and imprint,** copied as printed: `Quillworth, A Natural History of
  Orchards (Varne, 1966)`. Leave out the page (`p. 298`), `op. cit.`, `n.p., n.d.` and a misspelled
  name, since the search takes those for words like any others.
- **A search finds the records that have all of its words,** even as parts of words, in any case and
  order. ASCII punctuation and the curly quotes ‘ ’ “ ” separate words as a space does, so quotation
  marks don't ask for an exact phrase. A search with no words lists the whole catalog.
- **Editions differ.** Another edition or a translation has the passage on another page, and may
  have dropped its footnote. A chain has to name the editions that were cited.
- **Footnotes get garbled.** An author may be misspelled, a title given as `op. cit.`, an imprint
  as `n.p., n.d.`, or a page as `14?`. The rest is true.
- **A photocopy** of one page takes two days, even if the book is out, and is yours to keep.
- **A loan** gets you every page and the index. It takes three days from your own branch, and one
  more for each stop on the ring Alderwick, Brayford, Corrin, Dunmere, Eastholm. Teams are served
  in the order that they asked. A copy goes back by itself seven days after it was sent, unless you
  renew it, which you can't while a rival waits.
- **Renewing is free, and you needn't wait for the book.** A book in hand is then due seven days from
  that day. One that's `in_transit` arrives as planned, and is due seven days after that, so renewing
  it again on the way adds nothing. You can't renew while you're `waiting`, and if you cancel and ask
  again you start afresh.
- **A rival can shorten a renewal that you made on the van,** by asking for the book before it reaches
  you. While they wait, it's due seven days after they asked, which is never sooner than if you hadn't
  renewed. If no waiting team is sent your copy on that day, you keep it, and it's due as you renewed
  it. Your list of loans always shows the current `due`.
- **The fewest points win.** It's 3 for each day up to the one you finish on, 1 for each photocopy
  or loan requested, 8 for each enquiry, and 10 for each wrong chain. Of two teams with equal
  points, the first to finish is ahead.

### If you're stuck

Ask a librarian. Send your chain so far, even an empty one, as an enquiry of up to 100 links. It's
`pending` until it `arrives` at the start of the next day. Your list of enquiries then shows it as
`answered`, with:

- `right`: how many of its links, from the first, match the hunt's chain before any differs.
- `next`: the hunt's link after those, as `{edition, page, citation}`, with the citation ungarbled.
  It's absent if there's no further link.

You still have to get that page, and to submit the chain. An enquiry costs its 8 points even if you
finish before the answer comes. A refusal is free, and is a 409 with the first of these that applies:

1. `already_solved`: your team has finished.
2. `too_late`: it's day 30.
3. `not_received`: one of the pages hasn't reached your team, or doesn't exist.
4. `already_requested`: your team has asked about that very chain before.
5. `enquiry_pending`: your last answer hasn't arrived.

### If you don't finish

Once the solution is published, and not before, each row of the standings has `links`. That's how
many of the hunt's links had reached the team by day 30, alone or in their books, from the first and
without a gap. Unfinished teams with a link are then ranked after all the finishers, though they have
no `points`. More links come first, and then fewer points spent on requests, wrong chains and
enquiries. Teams that are equal in both share a rank and are listed by name, and the next rank skips,
as in 4, 4, 6. Teams with no links come last, by name, without a rank.

## Seeing who's stuck

At any time, `GET /progress` gives the organizer `{teams: [{team, links, status}]}`, with the fewest
links first, and then by name. A team's `links` is how many of the hunt's links have reached it,
alone or in their books, from the first and without a gap. Its status is the first that applies:

1. `solved`.
2. `unsubmitted`: every link has reached the team.
3. `waiting`: a photocopy of the first missing link is on its way, or the team has a loan of that
   edition waiting or in transit.
4. `searching`. This is the team to remind of the librarian, if it stays that way.

After the hunt it shows how day 30 ended, and nothing that arrives later counts. It names no edition
or page, but it would tell a team whether it's on the trail, so don't pass it on. An organizer who's
on a team in that hunt gets 403 `playing` until the solution is published.

## Routes

All but `/join`, `/login` and `/healthz` need a bearer token. An error is `{"error", "message"}`.

A write under `/hunts` that repeats an `Idempotency-Key` header within a day isn't done twice. If it
was refused the first time, it's tried afresh. Otherwise it gets its first reply again, except that:

- Once the organizer has taken a player off any team, even in another hunt, that player's earlier keys
  get 409 `already_done`. Removing a whole team doesn't do that.
- A replaced organizer's earlier keys get 409 `role_lowered`, or 403 on an organizer's route.
- A key that's sent with a different request gets 409 `key_reused`.

| Route | Who | What it's for |
|-|-|-|
| `POST /join`, `POST /login` | anyone | `{name, password}` gets a token |
| `POST /logout`, `DELETE /me` | member | Leaving. An old session has to send `{password}` to close its account |
| `POST /hunts` | organizer | `{name, starts?, day_seconds?}`, by default now and with real days |
| `GET /hunts?from=`, `GET /hunts/:hunt` | member | Hunts, and which day they're on |

A new hunt's or team's name gets 400 `bad_request` if it has a control character or a line break:
U+0000 to U+001F, U+007F to U+009F, U+2028 or U+2029. Names that were stored earlier stay as they are.

The rest are under `/hunts/:hunt`.

| Route | Who | What it's for |
|-|-|-|
| `POST /teams`, `GET /teams` | organizer | `{name, branch}` enters a team |
| `DELETE /teams/:team` | organizer | Removing a team at any time, which frees its name, its place and its players. Once it has made a request or an enquiry, even one that it canceled, this gets 409 `has_played` |
| `PUT`, `DELETE /teams/:team/players/:name` | organizer | Who plays for it |
| `GET /editions?q=&from=&limit=`, `GET /editions/:edition` | member | The catalog. Pass a reply's `next` as `from` |
| `GET /team`, `GET /clue` | player | Your team, with its counts of `requests` and `enquiries`, and the opening clue |
| `POST /photocopies`, `GET /photocopies` | player | `{edition, page}` |
| `POST /loans`, `GET /loans` | player | `{edition}` |
| `POST /loans/:edition/renewal`, `DELETE /loans/:edition` | player | Renewing, and returning or canceling |
| `GET /editions/:edition/pages/:page`, `GET /editions/:edition/index` | player | Reading |
| `POST /enquiries`, `GET /enquiries` | player | `{chain}` so far, and the librarian's answers, oldest first |
| `POST /submissions` | player | `{chain: [{edition, page}, …]}` |
| `GET /progress` | organizer | Who's stuck |
| `GET /standings` | member | Ranks, points, and counts of `requests`, `wrong_chains` and `enquiries` |
| `POST /solution`, then `GET /solution` | organizer, then member | Publishing the answer once the hunt is over |

## How sure it is

The proofs take the server library and its store on trust, including who is signed in. They say
what can't happen. It's only tested that a fair request is accepted, that the server acts on the very
page or chain that was sent, and that its replies show the dates, answers and points that it worked
out.

**Proved of a book's line** (src/shelf.stet)
- While a rival waits, a copy goes back within seven days of their request, or of being sent if
  that's later, and can't be renewed.
- If nobody waits, a team that has been sent a copy can renew it, for seven days from today or from
  its arrival, whichever is later. That changes no book's arrival, puts none in hand, and makes none
  due sooner.
- A loan is cut short only to keep a rival's wait within those seven days, and always has the week
  from when it was sent. Asking for a book doesn't shorten the loan of a copy that has arrived.
- As a day begins, a loan ends early only if a waiting team is sent that branch's copy. Otherwise the
  team keeps it, with the date that it was renewed to.
- A team has one place and joins at the back, and nobody behind a waiting team has a copy. A team
  loses its place only by leaving, or once the book has reached it and its loan has run out.
- Copies are neither lost nor doubled, and none is idle while a team waits. If the edition has a
  copy and nobody makes a move, the first team that's waiting is sent one within a week.
- A book takes three to five days to reach a team. Which copy is sent, and the exact number of
  days, are only tested.

**Proved of every route, and checked again at each save** (src/rules.stet)
- Apart from the days passing, a book's line changes only when a team requests, renews or returns it
  for itself. That the line starts with the copies that the catalog lists is only tested.
- A team's count of requests goes up by one for each photocopy and each new place in line, and
  changes in no other way. A photocopy arrives two days after it's requested, and never changes.
- A team finishes only once every page of the hunt's own chain has reached it, and its finish counts
  for that day. Its result is then final.
- A team's count of wrong chains never goes down. That every wrong chain is counted is only tested.
- Of two teams with equal points, the first to finish is ahead, whatever the clock does.
- A team's count of enquiries goes up by one for each that's saved for it, and changes in no other
  way. An enquiry is the caller's own team's, is dated today and before day 30, cites only pages
  whose photocopy or book has reached the team, and never changes.
- A catalog never changes, and the day that a hunt has saved never goes back or ahead of the clock.
- Only an organizer adds hunts, teams and players, and only a team's own players change its score.
- Only an organizer removes a team, and never one that has made a request or an enquiry. Nobody is
  left as its player.
- No hunt or team is given a name that has a control character. Which characters those are is only
  tested.

**Proved of judging and reading** (src/desk.stet, src/secrecy.stet)
- A team finishes only by having a chain judged right. A chain that isn't refused is judged right
  exactly when it has the hunt's own editions and pages, in order.
- Routes can read a hunt's books only through one module, the desk. Its replies and refusals give
  away nothing but:
  - the catalog's public records
  - the clue, while the hunt runs
  - a page whose photocopy has arrived, and the pages and index of a book that's in hand
  - whether a whole chain is right, if the submission isn't refused
  - from the day after the team's own enquiry, the chain's first link, and the link that follows
    each page of the chain that it asked about
  - everything, once the solution is published. That can't be before the clock says that the hunt is
    over, but it's only tested that it waits for the organizer

  The exception is the progress that's shown to an organizer who isn't on a team in the hunt. That it
  names no edition or page is only tested.

  The proofs trust each route to pass the real caller, time and stored data, and say nothing of how
  long a reply takes. A function that's added to the desk needs a proof of its own. Nor is it proved
  that the answer can't be worked out from the records, which come from the same random seed.

**Proved of answers and points** (src/librarian.stet, src/scoring.stet, src/desk.stet)
- An answer's `right` is how many links match before any differs, and its `next` is the chain's link
  after those, if there is one. Its citation, and that it does arrive, are only tested.
- A finisher's points are 3 a day, 1 a request, 8 an enquiry and 10 a wrong chain. That the finisher
  with fewer points is ahead is only tested.
- Finishers are ahead of everyone else, and links don't reorder them. Once links are shown, the others
  go by more links, and then by fewer points spent. Turning that order into ranks is only tested.
- A team's count of links stops at the first that hasn't reached it. That it's given the right day
  and the right books' lines is only tested.

**Checked each time a hunt is invented** (src/trail.stet)
- Its chain can be followed from the clue in half the month, by photocopies and the players' own
  search for each footnote as it's printed. It ends at the quotation's oldest printing. No two
  editions of a work have a passage on the same page.
- It's proved that a new catalog has passed these checks, but not that a draw will. One that fails
  is drawn again. After 20 failures the request gets a 500, and nothing is saved.

**Only tested**
- That a seed's first draw passes those checks, and that every edition has a copy.
- That the text of the replies is enough to win. A test player does it from that alone.
- That a search treats punctuation as spaces, and that an ungarbled footnote's author, title and
  imprint find its edition.
- What a repeated `Idempotency-Key` gets.
- That a refused request or enquiry costs nothing, and a team is charged once through crashes,
  retries and races.
- Which refusal an enquiry gets, and that a rival's list doesn't show it.
- The statuses and order of the progress, which are also compared with the teams' own lists through
  months of random play.
- That a hunt which was stored before there were enquiries opens with the same results, and that an
  older program's loan can be renewed on the van.
- Which refusal a renewal gets.
- That a team which finishes gives up its books.
- Finding the caller's team.
- That removing a team changes nobody's points, rank or loans.
- That a start leaves just the organizer whom it names, and that a replaced one is treated as a
  trainee on every route of a hunt.
- That the organizer can pick a trainee by any name that they could join under.
- That a rival's requests stay hidden, apart from their count and what a team can tell by asking for
  the same book.
- That no sequence of requests gets a 500. That search uses catalogs of some 20 editions.
- The largest hunts, on the built server. test/largest.py has 200 teams, and slow/month.py, which is
  run by hand, plays all thirty days with as many.
