# Notes

## Open questions

- **Does the van's trip count toward a loan period?** Here it does. A book on its way to one team
  is kept from the others too, so the period starts when the copy is sent.
- **Is "one loan period" for each team, or for the whole wait?** Here it's for each team. Behind
  several rivals a team can wait several periods, so single pages never have to wait for a loan,
  and every hunt can be finished with pages alone.
- **How do time and requests weigh against each other?** The spec doesn't say. Here a day costs as
  much as three requests, and a wrong chain as much as ten.
- **Who makes the teams?** Here an organizer does. If trainees did, one team could enter a second
  to scout for it, or to hold a book for another period.

## What must always hold

1. Every hunt can be solved: its chain can be followed from the opening clue with the catalog and
   the pages that the footnotes point to, well within the month.
2. A page reference holds only for the edition it cites. The same page of another edition doesn't
   have the passage, and isn't accepted in a chain.
3. No team keeps a book from a waiting rival beyond one loan period, whether by holding on to it,
   renewing it or asking for it again.
4. Nobody reads a page before a van has brought it to their team, or sees the answer before the
   hunt is over.
5. Only the true chain solves a hunt, and a team's result is final.
6. A team is charged once for each request that it made, and never for a refused one or a rival's.
