# Notes

## Open questions

- **Should a start refuse the name of a trainee who has closed their account?** Closing an account
  frees its name, and no record of a trainee's is kept. So that name counts as new: the start makes
  an account with `ORGANIZER_PASSWORD`, and replaces the organizer. A name that a start has
  already used, as every organizer's has been, is remembered, and never makes another account.

## What must always hold

1. Every hunt can be solved: its chain can be followed from the opening clue with the catalog and
   the pages that the footnotes point to, well within the month.
2. A page reference holds only for the edition it cites. The same page of another edition doesn't
   have the passage, and isn't accepted in a chain.
3. No team keeps a book from a waiting rival beyond one loan period, whether by holding on to it,
   renewing it or asking for it again. Copies are neither lost nor doubled, and a free one goes to
   the first team that's waiting.
4. Nobody reads a page before a van has brought it to their team, or sees the solution before the
   hunt is over.
5. Only the true chain solves a hunt, and a team's result is final.
6. A team is charged once for each request that it made, and never for a refused one or a rival's.
7. A search gives the same reply with its punctuation as with spaces in its place.
8. The author, title and imprint of any ungarbled footnote, copied as printed, find the edition that
   it cites.
9. A librarian's answer names only a link that's cited by the clue, or by a page of the hunt's chain
   that has reached the team. Apart from their own team's answers, once those arrive, players learn
   nothing new about the chain from enquiries, progress or standings before publication.
10. A team pays once for each enquiry, and never for a refused one or a rival's.
11. Renewing never changes when a book arrives, and nobody reads it before then.
12. Renewing is free, and never makes a book due sooner.
13. A replaced organizer can do nothing that a trainee can't, and no start takes the role from the
    only organizer.
14. A team that has made a request or an enquiry is never removed, and removing another changes
    nobody's points, rank or loans.
15. A loan is ended early for a rival only if its copy is sent to a waiting team that day.

## Other rules

- The van's trip counts toward a loan period, which starts when the copy is sent.
- The loan period is for each team, so behind several rivals a team can wait several periods. Single
  pages never wait for a loan, and every hunt can be finished with pages alone.
- A day costs 3 points, a request 1, an enquiry 8, and a wrong chain 10.
- The organizer makes the teams, and trainees can't. A team can't be edited, so one that's wrong is
  removed and entered again. A refused request or enquiry doesn't stop its removal.
- A hunt's days count from its start, so everything due on a day arrives at that time of day.
- A hunt can't be changed or removed, or start in the past. It takes up to 200 teams, even once
  it's under way, and their names have to differ by more than case.
- A member's name may be an email address. It isn't confirmed, and works like any other name.
- A member plays for one team in a hunt. What they did stays the team's if they leave it.
- A team can make 2,000 requests. Asking again for a page, or for a book that it has or is waiting
  for, is refused. Canceling a loan refunds nothing.
- A team is sent the nearest free copy. It's told how many teams are ahead of it, but not which.
- A renewal runs for seven days from that day, or from the book's arrival if it's still on the van.
  It belongs to that one loan. A team that hasn't been sent a copy gets `not_in_hand`, and one that
  has gets `rival_waiting` while anyone waits, even if it has renewed before.
- While rivals wait, every copy is due within seven days of the first one's request, or of being sent
  if that's later, even if another copy would serve them. That only shortens a renewal that was made
  on the van, and only for a rival who asked before the book arrived. If they cancel or are sent
  another copy before the book goes back, they no longer shorten it.
- So a renewal on the van may gain nothing, and a team learns that only from its list of loans.
- On the day that a shortened loan is due, each waiting team in turn is sent the nearest of all the
  copies that are due or free, even if that ends a loan early and leaves another copy on its shelf.
- A verdict doesn't say which link is wrong. A chain with a page that hasn't reached the team is
  refused without a penalty.
- An enquiry is answered at the start of the next day, so a team can make one a day, up to day 29.
  It can't ask about the same chain twice. Enquiries don't count toward its 2,000 requests.
- A team that finishes gives up its loans and its places in line, and can request nothing more. An
  answer that it was waiting for still arrives, and is still paid for.
- Of finishers with equal points, the first to finish is ahead, so no two share a rank.
- A team that hasn't finished has no rank until the solution is published. Then, if it has a link,
  it's ranked after the finishers, by more links and then fewer points spent, and may share a rank.
- A team's links are counted from the first, without a gap, and only if they arrive by day 30.
  Before the hunt starts, the progress shows every team as searching, with no links.
- Where teams are listed by name, it's in the order of the names' bytes, so capitals come first.
- The clue, requests, enquiries and reading are open only while the hunt runs. Outside it, an
  enquiry gets `not_started` or `hunt_over` before any other 409. The catalog and standings are
  always open to members, and the standings count each team's requests, wrong chains and enquiries.
- A search of over 500 bytes is refused. It's measured as it was sent, so a curly quote counts as
  three.
- If the machine's clock is set back, a hunt goes back no further than the day of any team's latest
  request, renewal, return, enquiry or submission, and waits there for the clock to catch up. Once
  its solution is published, it stays over.
- If any team makes a move while the clock is ahead, the hunt keeps that day for every team, and
  nothing undoes it. If teams only read, it goes back with the clock, and they keep what they learned.
- A photocopy or a loan is accepted and charged for even if it's too late to arrive, and a team can
  be entered even if it's too late to finish, or the solution has been published.
- Anyone can join under any name, even one that looks like another's. The organizer vouches for whose
  it is, by putting it on a team, and for teams' names that look alike.
- A hunt's catalog and its chain are drawn from one 64-bit seed, by a generator that isn't meant for
  secrets.
- An organizer may play, and is trusted not to use the progress to help a team. They get `playing`
  only while on one.
- The organizer may close their account. There's then none until a start with a new name.
- If a start names an organizer, and can't save another's loss of the role, the server doesn't run.
