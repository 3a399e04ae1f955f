# Reviews

## 2027-01-08, of 9c050f1 (after moving hours)

**No bug found.**

### Tried
Over HTTP, on Postgres. Weeks were made to pass by shifting the stored dates back, and the bulk rows
were loaded by SQL.
- Moves to and from accepted and unbudgeted work, repeated, after a new rate, after a voiding and
  across closed weeks. Moves by the client, outsiders, a teammate, a leaver and a replaced manager.
- 3,654 random writes on 60 projects, against a model written for this review. After each, every
  week's planned and earned value, cost, breakdown, forecast and finish date agreed.
- 100 races of moves, a voiding and a closing on two servers. 300 entries logged and moved by 40
  callers at once, a race for the 24-hour limit, and `kill -9` amid 1,000 entries that were retried
  by key. Nothing was lost or doubled, and no closed week changed.
- A move and a voiding on clocks either side of Sunday midnight, in a simulated scene.
- Odd names, numbers, ids, dates and paging, the 15% edge, and the largest rate and budget.
- Upgrading the last build's database with three copies starting at once, and README.md's example.
- Size. At the quotas, with ten years of weeks and 260,000 entries, the figures took 0.9 s. The
  portfolio took 4.5 s for 1,164 projects and 1.3 million entries, and 15 s for 3,165 and 3.3 million.
  Finished projects never leave it, so that time only grows, toward the 30 s limit on a request.

### For the owner to decide
Each was seen, and follows from the ticket, NOTES.md or README.md, but could hurt someone.
1. **A move doesn't reach a closed week** (the open question in NOTES.md). Set up the ticket's case 1,
   close its week, and then move the 5 hours. That gives 204 and today's loss is 0, but the closed
   week shows a loss of 3,000 for good. The ticket says "from the day it was booked".
2. **A developer can hide an overrun by a move, and the list of hours doesn't show that it happened.**
   With case 1's budgets, Login is accepted with one entry of 20 hours, so the loss is 6,000. Its
   developer moves it to Cart, and the loss is -1,000. A voided entry is marked, but this one looks
   as if it had always been on Cart.
3. **A dismissed partner can keep their access.** A partner adds a second partner and issues a token
   for that account, and one for a client. After their own is revoked, the first still lists the
   accounts and the second accepts work. The list of accounts doesn't say who issued a token.
4. **An old copy that's left running rewrites closed weeks without warning.** After an upgrade and the
   move in 1, the old copy showed the closed week's loss as 0, where it had shown 3,000. README.md
   says to stop old copies, and nothing enforces that.
5. **Withdrawn changes use up the quota.** After one approved and 39 withdrawn changes of 500 lines,
   every proposal gives 409 `quota`, so that project's plan can never change again.

### A harmless difference from NOTES.md
Repeating a finished write under its `Idempotency-Key` gives 409 `already_done` if the caller has
since left the project, or if their token is revoked while the body arrives. NOTES.md says 404 and
401. Nothing is written, and the first reply isn't sent again.

## 2027-01-08, of 5de78fa (a second look at the same code)

### Bug: a finished project can be ranked with a loss that it didn't make
**Input.** Login and Cart have approved budgets of 1,000 each. The manager adds Extras, estimates it
at 5,000 and proposes a budget of 6,000 for it, which the client rejects. Nobody works on Extras.
Login and Cart each get 10 hours at a rate of 100, and are accepted.

**Right answer.** A final cost of 2,000 and a loss of 0. NOTES.md says "Finished projects stay in
the ranking, with their real loss".

**What it did.** The figures give `finished`, 100% complete, with a budget and an actual cost of
2,000, but a final cost of 7,000 and a loss of 5,000. The portfolio ranks it by that loss.
Withdrawing the estimate makes today's loss 0, but a week that was closed first keeps the 5,000.
An estimate on work whose budget has been dropped to zero does the same.

README.md's table of final costs does give 7,000, so here it and NOTES.md can't both hold.

### Tried
Over HTTP, on Postgres, where the review above didn't look. Weeks were made to pass by shifting the
stored dates back, and the bulk rows were loaded by SQL.
- Plans that pause, shrink, grow or are rescheduled, work accepted early or out of order, and finish
  dates either side of the year 9999. Replacing the client while decisions wait.
- Upgrading straight from two builds that had no breakdowns (4ccbf01 and 42e94c6), and then moving,
  voiding and closing. None of 336 closed weeks changed in either, and neither build started again.
  A dump and a restore also left the closed weeks and the portfolio as they were.
- 400 races on two servers, each of an approval, a withdrawal, an acceptance, a rejection and an
  estimate. The budget and the earned value always agreed with the replies.
- 1,200 writes retried by key, while the database's connections were cut 3,573 times. Nothing was
  lost or doubled.
- One key from two people or across a new token, another list's cursor, `HEAD`, odd paths, repeated
  and unknown fields, and a changed or odd `ADMIN_TOKEN`.
- Speed. 40 reports at once of ten years at the quotas all came within 17 s, and held up another
  project's write for 4 s. With 2,000 changes, stale statistics, or 50,000 entries on one of 500
  deliverables, no report took over 3 s.

### For the owner to decide
Each was seen, and no written rule forbids it, but it could hurt someone.
1. **A pause in the plan makes the finish date swing wildly.** Two phases each have budgets of 9,900
   and 100. One runs from 2026-11-09 to 11-18, and the other from 2027-02-07 to 02-16. On 2027-01-08,
   with the first 9,900 accepted, the finish is 2028-07-17. Accepting the first 100 makes it
   2027-02-16. Accepting the other 100 makes it 2027-01-15, before the last 9,900 is due to start.
2. **A voiding misses open weeks that are over.** Week 1 is closed with five stray hours, and a loss
   of 3,000. In week 3 the manager voids them, and only then closes week 2. Week 2 still shows the
   3,000 for good, though it was open when the mistake was put right.
3. **A submission outlasts a change to its terms.** Work is submitted at 1,000, and a change then
   makes it 9,000 over three months. The client can accept it with no new submission, which earns
   9,000, finishes the project and can't be undone.
4. **More scope can take a failing project out of the ranking.** One with 1,000 of 2,000 earned was
   forecast to lose 7,600. Approving another 5,000 made it too early to judge, with no forecast.
5. **A client's reasons get lost.** A deliverable's second rejection overwrites the first one's
   `feedback`. Rejecting a change with `feedback` gives 204 and drops it, since a route that takes no
   body ignores one. Likewise, voiding with `{"hours": 0.5}` voids the whole entry.
6. **`/healthz` gives 200 while the database can't be reached,** and a project's request gives 503.

### A harmless difference from NOTES.md
`PUT /projects/:project` gives 403 to a manager, a developer or a client who isn't on the project.
NOTES.md says 404. A project that doesn't exist gives 403 too, so nothing is given away.
