# Notes

## Open questions

- **Should an organizer be able to undo a wrong clock?** If the machine's clock jumps ahead and any
  team makes a move, the hunt keeps that day. After a jump from day 1 to day 29, no van comes for
  four weeks, and then it's too late to finish. Letting it go back would let teams act on pages
  that they'd read early.
- **Should what's too late be refused?** A photocopy that's requested on day 29 or 30 is charged for
  and never arrives, and so is a late loan. A team can also be entered after day 16, though
  following the chain takes 14 days.
- **Should anyone check who is behind a name?** Anyone can join under any name, even a colleague's
  email address, and an organizer who picks that name puts them on the team. Here the organizer has
  to ask each trainee which name is theirs. Invitations would close the gap.
- **Does the answer have to withstand code-breaking?** The public catalog and the secret chain are
  drawn from one 64-bit seed, by a generator that isn't meant for secrets. No practical attack is
  known. Drawing the chain from a seed of its own would keep the catalog from giving it away.
- **Should the only organizer be able to close their account?** Here they can. Nobody can then set
  up teams or publish a solution until the server is started with a new organizer's name, and
  anyone can join under the old one, as a trainee.

## What must always hold

1. Every hunt can be solved: its chain can be followed from the opening clue with the catalog and
   the pages that the footnotes point to, well within the month.
2. A page reference holds only for the edition it cites. The same page of another edition doesn't
   have the passage, and isn't accepted in a chain.
3. No team keeps a book from a waiting rival beyond one loan period, whether by holding on to it,
   renewing it or asking for it again. Copies are neither lost nor doubled, and a free one goes to
   the first team that's waiting.
4. Nobody reads a page before a van has brought it to their team, or sees the answer before the
   hunt is over.
5. Only the true chain solves a hunt, and a team's result is final.
6. A team is charged once for each request that it made, and never for a refused one or a rival's.
7. A search gives the same reply with its punctuation as with spaces in its place.
8. The author, title and imprint of any ungarbled footnote, copied as printed, find the edition that
   it cites.

## Other rules

- The van's trip counts toward a loan period, which starts when the copy is sent.
- The loan period is for each team, so behind several rivals a team can wait several periods. Single
  pages never wait for a loan, and every hunt can be finished with pages alone.
- A day costs 3 points, a request 1, and a wrong chain 10.
- Organizers make the teams, and trainees can't.
- A hunt's days count from its start, so everything due on a day arrives at that time of day.
- A hunt can't be changed or removed, or start in the past. It takes up to 200 teams, even once
  it's under way, and their names have to differ by more than case.
- A member's name may be an email address. It isn't confirmed, and works like any other name.
- A member plays for one team in a hunt. What they did stays the team's if they leave it.
- A team can make 2,000 requests. Asking again for a page, or for a book that it has or is waiting
  for, is refused. Renewals are free, and canceling a loan refunds nothing.
- A team is sent the nearest free copy. It's told how many teams are ahead of it, but not which.
- A renewal needs the book in hand, and runs for seven days from that day.
- A verdict doesn't say which link is wrong. A chain with a page that hasn't reached the team is
  refused without a penalty.
- A team that finishes gives up its loans and its places in line, and can request nothing more.
- Of teams with equal points, the first to finish is ahead, so no two share a rank. Those that
  haven't finished have no rank.
- The clue, requests and reading are open only while the hunt runs. Its catalog and standings are
  always open to members, and the standings show each team's count of requests and wrong chains.
- A search of over 500 bytes is refused. It's measured as it was sent, so a curly quote counts as
  three.
- If the machine's clock is set back, a hunt goes back no further than the day of any team's latest
  request, renewal, return or submission, and waits there for the clock to catch up. Once its
  solution is published, it stays over.
