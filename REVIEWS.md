# Reviews

## 2027-01-09, at 2ccef4a

**No bug was found.**

### What was tried, on the built server

- Sixteen months of random play by six teams, with a kill and a restart every fifth day. Refusals,
  loans' dates, answers, final progress and standings all matched a separate model of the rules.
- 400 new hunts, each won by a player that read only the text of the replies.
- 200 teams in the line for every book, left until day 29. A list of loans took 13 ms, a finish that
  gave up every place 70 ms, and a restart 0.14 s.
- Strangers, sixteen identical requests at once, retries across a restart, a closed account's name
  taken again, and odd names, numbers, dates and searches.
- Hunts stored by the first release and by the one before the last ticket. Both read the same.
- A data folder reached through a link, which works, and one that's in use, which is refused. With
  its journal cut short after a kill, the server starts from the last whole change, and logs that.

Not tried: moving the machine's clock, and working out a chain from the catalog's seed.

### For the owner to decide

Each of these is as NOTES.md or README.md has it, but could hurt a player.

1. **One waiting rival shortens every copy that was renewed on the van, though they need only one.**
   Two teams each borrow and renew a copy on day 1, to arrive on day 6 and be due on day 13. A third
   asks that day. Both copies go back on day 8, one to the rival and the other to sit on its shelf.
   The team that lost it pays a point to ask again, and has it back on day 13. Should only as many
   copies be recalled as there are teams waiting?
2. **A renewal on the van may gain nothing.** With one copy, the same request takes `due` from day 13
   back to day 8, which leaves the two days in hand that the ticket set out to lengthen. The team
   learns of it only by looking at its list again. This is the open question in NOTES.md.
3. **A team pays for what can't arrive.** A photocopy and a loan requested on day 29 are accepted and
   charged for, and those points count in an unfinished team's rank. The fifth team to ask for a
   single copy on day 1 is sent it on day 29, too late to read. An enquiry that's too late is refused.
4. **An organizer who plays can still see the progress,** by leaving their team, reading it and
   rejoining. NOTES.md trusts them not to.
5. **A replaced organizer keeps the role.** After a restart with a new `ORGANIZER_NAME`, the old
   account can still log in as an organizer, and no route lets the new one remove it. That matters if
   its password was stolen, or its holder has left.

README.md also says that a repeated `Idempotency-Key` gets its first reply again. Once a member has
been taken off any team, even in another hunt, their earlier keys get 409 `already_done` instead.
Nothing is done or charged twice, and it looks deliberate, so it isn't counted as a bug.

## 2027-01-09, at 19a1d1e

**No bug was found.** This review looked where the one above didn't.

### What was tried, on the built server

- **A clock that jumps.** 36 hunts with real-length days, three at a time with the same players, while
  the server's own clock jumped back, ahead and past the end, with kills between. Refusals, loans,
  answers, progress, 91 finishes and the final ranks all matched a separate model of the rules.
- **Races as the days turn.** 24 callers for eight teams made 70,000 calls over three books, with
  one-second days. The server was killed or stopped eight times under them, and they retried with
  their keys. Each team's counts equaled its accepted requests, enquiries and wrong chains.
- **What the books print.** In eight catalogs, each of 5,564 footnotes, on the chain or off it, led by
  README.md's advice to just one older page, with at most ten to try. In one catalog, all 98,475
  pages agreed with the indexes.
- **A disk that refuses writes, and a data folder replaced or removed while in use.** Writes got 507
  or 503, and none was acknowledged and then lost.
- **Going back to three older releases, and forward again.** Each starts unless the data has an
  enquiry or a renewal on the van that it can't hold, and then refuses and leaves the data whole.
- Sessions and keys as they expire, three pages of hunts made across a clock change, a team's id
  under another hunt, and a restart with a closed account's or a trainee's name as `ORGANIZER_NAME`.

Still not tried: working out a chain from the catalog's seed.

### For the owner to decide

These are besides the five above. NOTES.md allows the first four, but each could hurt a player.

1. **One move under a wrong clock can ruin a hunt for every team.** On day 1 the clock jumped 28 days,
   one team requested a page, and the clock was put right. The hunt stayed on day 29, with four weeks
   to wait and no time left to finish. A rival's book had come and gone unread. No route undoes it.
2. **A team that only reads under a wrong clock keeps what it learned.** With the clock two days
   ahead, a team read its photocopy and its librarian's answer. Once the clock was right it was day 1
   again, and the team could request its next page two days early, which is worth 6 points.
3. **A trainee's name can be imitated.** `ann` and `аnn`, with a Cyrillic `а`, can both join, and look
   the same in a team's list. An organizer who pastes the wrong one lets a stranger play for the team.
4. **The only organizer can close their account before publishing.** Restarting with the same settings
   doesn't bring it back, and only the log says why. It takes a new `ORGANIZER_NAME` to publish.
5. **A team that was entered by mistake stays as it is.** No route corrects its name or branch, or
   removes it from the standings. A team can even be entered after the solution is published.
