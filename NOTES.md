# Notes

## What must always hold

1. Every hunt can be solved with photocopies alone, well within the month: its chain can be followed
   from the opening clue with the catalog and the pages that the footnotes point to.
2. A page reference holds only for the edition it cites. The same page of another edition doesn't
   have the passage, and isn't accepted in a chain.
3. The author, title and imprint of any ungarbled footnote, copied as printed, find the edition that
   it cites. A search gives the same reply with its punctuation as with spaces in its place.
4. No team keeps a book from a waiting rival beyond one loan period, whether by holding on to it,
   renewing it or asking for it again. But a loan is ended early for a rival only if its copy is sent
   to a waiting team that day.
5. Copies are neither lost nor doubled, and a free one goes to the first team that's waiting.
6. Renewing is free, never changes when a book arrives, and never makes it due sooner.
7. Nobody reads a page before a van has brought it to their team, or sees the solution before the
   hunt is over.
8. A librarian's answer names only a link that's cited by the clue, or by a page of the hunt's chain
   that has reached the team. Apart from their own team's answers, once those arrive, players learn
   nothing new about the chain from enquiries, progress or standings before publication.
9. Only the true chain solves a hunt, and a team's result is final.
10. A team is charged once for each request and enquiry that it made, and never for a refused one or
    a rival's.
11. A team that has made a request or an enquiry is never removed, and removing another changes
    nobody's points, rank or loans.
12. A replaced organizer can do nothing that a trainee can't, and no start takes the role from the
    only organizer.

## Other rules

SPEC.md and README.md give the rest.

### Hunts and the clock

- A hunt can't be changed or removed, or start in the past. Its days count from its start, so
  everything due on a day arrives at that time of day.
- The clue, requests, enquiries, submissions and reading are open only while the hunt runs. Outside
  it, they get `not_started` or `hunt_over` before any other 409. The catalog and the standings are
  always open to members. Before the start, the progress shows every team as searching, with no links.
- If the machine's clock is set back, a hunt goes back no further than the day of any team's latest
  request, renewal, return, enquiry or submission, and waits there for the clock to catch up. So a
  move that's made while the clock is ahead fixes that day for every team, and nothing undoes it.
  Reading fixes no day, though teams keep what they learned. A published hunt stays over.
- A hunt's catalog and its chain are drawn from one 64-bit seed, by a generator that isn't meant for
  secrets.

### Members and teams

- Anyone can join under any name, even an email address, which isn't confirmed, or one that looks
  like another's. The organizer vouches for whose it is, by putting it on a team, and for teams' names
  that look alike.
- A hunt takes up to 200 teams, whose names have to differ by more than case. One can be entered at
  any time, even after the solution has been published.
- A team can't be edited, so one that's wrong is removed and entered again. A refused request or
  enquiry doesn't stop its removal.
- A member plays for one team in a hunt. What they did stays the team's if they leave it.
- Where teams are listed by name, it's in the order of the names' bytes, so capitals come first.
- An organizer may play, and is trusted not to leave their team to read the progress.
- If a start names an organizer, and can't save another's loss of the role, the server doesn't run.

### Playing

- A search of over 500 bytes is refused. It's measured as it was sent, so a curly quote counts as
  three.
- A team can make 2,000 requests, and enquiries don't count toward them. Asking again for a page, or
  for a book that it has or is waiting for, is refused.
- A photocopy or a loan is accepted and charged for even if it's too late to arrive, and canceling a
  loan refunds nothing.
- A team is sent the nearest free copy. It's told how many teams are ahead of it, but not which. Each
  of them has its own loan period, so behind several rivals a team can wait several periods.
- A renewal gets `not_in_hand` if the team hasn't been sent a copy, and otherwise `rival_waiting`
  while anyone waits, even if the team has renewed before.
- The first team that's waiting shortens the renewal of every copy that was on the van when it asked,
  though it needs only one. It stops doing so once it cancels or is sent another copy. On the day
  that a shortened loan is due, each waiting team in turn is sent the nearest of all the copies that
  are due or free, even if that ends a loan early and leaves another copy on its shelf.
- A verdict doesn't say which link is wrong. A chain with a page that hasn't reached the team is
  refused without a penalty.
- A team that finishes gives up its loans and its places in line, and can request nothing more. An
  answer that it was waiting for still arrives.
