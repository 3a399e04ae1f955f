# Reviews

## 2027-01-08, of 9c050f1 (after moving hours)

**No bug found.**

### Tried
Over HTTP, on Postgres. Weeks were made to pass by shifting the stored dates back, and the bulk rows
were loaded by SQL.
- Moves to and from accepted and unbudgeted work, repeated, after a new rate, after a voiding and
  across closed weeks. Moves by the client, outsiders, a teammate, a leaver and a replaced manager.
- 3,654 random writes on 60 projects, against a model written for this review. After each, every
  week's planned and earned value, cost, breakdown, forecast and finish date agreed.
- 100 races of moves, a voiding and a closing on two servers. 300 entries logged and moved by 40
  callers at once, a race for the 24-hour limit, and `kill -9` amid 1,000 entries that were retried
  by key. Nothing was lost or doubled, and no closed week changed.
- A move and a voiding on clocks either side of Sunday midnight, in a simulated scene.
- Odd names, numbers, ids, dates and paging, the 15% edge, and the largest rate and budget.
- Upgrading the last build's database with three copies starting at once, and README.md's example.
- Size. At the quotas, with ten years of weeks and 260,000 entries, the figures took 0.9 s. The
  portfolio took 4.5 s for 1,164 projects and 1.3 million entries, and 15 s for 3,165 and 3.3 million.
  Finished projects never leave it, so that time only grows, toward the 30 s limit on a request.

### For the owner to decide
Each was seen, and follows from the ticket, NOTES.md or README.md, but could hurt someone.
1. **A move doesn't reach a closed week** (the open question in NOTES.md). Set up the ticket's case 1,
   close its week, and then move the 5 hours. That gives 204 and today's loss is 0, but the closed
   week shows a loss of 3,000 for good. The ticket says "from the day it was booked".
2. **A developer can hide an overrun by a move, and the list of hours doesn't show that it happened.**
   With case 1's budgets, Login is accepted with one entry of 20 hours, so the loss is 6,000. Its
   developer moves it to Cart, and the loss is -1,000. A voided entry is marked, but this one looks
   as if it had always been on Cart.
3. **A dismissed partner can keep their access.** A partner adds a second partner and issues a token
   for that account, and one for a client. After their own is revoked, the first still lists the
   accounts and the second accepts work. The list of accounts doesn't say who issued a token.
4. **An old copy that's left running rewrites closed weeks without warning.** After an upgrade and the
   move in 1, the old copy showed the closed week's loss as 0, where it had shown 3,000. README.md
   says to stop old copies, and nothing enforces that.
5. **Withdrawn changes use up the quota.** After one approved and 39 withdrawn changes of 500 lines,
   every proposal gives 409 `quota`, so that project's plan can never change again.

### A harmless difference from NOTES.md
Repeating a finished write under its `Idempotency-Key` gives 409 `already_done` if the caller has
since left the project, or if their token is revoked while the body arrives. NOTES.md says 404 and
401. Nothing is written, and the first reply isn't sent again.
