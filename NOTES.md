# Notes

## Rules that must always hold
1. Only work that the client has accepted earns anything, and never more than its approved budget. Logging hours, moving them and estimating earn nothing.
2. A closed week never changes, in total or by deliverable, whatever is approved, accepted, estimated, logged, moved or voided later. A release may add figures to a closed week, but never change one, whichever release closed it.
3. A project with too little earned value gets no forecast, and is listed as too early to judge.
4. Partners see every project once, with the worst forecast loss first.
5. No client or developer can learn anything of a rate, a cost or an estimate. A client never sees hours either, or another client's project.
6. Only a project's own client approves its budgets and accepts its work. The limit is that partners are trusted with clients' tokens: a partner can issue one, and then act in that client's name.
7. The deliverables' amounts add up to the project's, to the cent, and none is forecast to cost less than it already has.
8. On any day that an entry's cost counts, it counts toward exactly one deliverable. So a move never changes a project's actual cost, in any week.
9. A finished project's final cost is its actual cost, except in a week that was closed by a release without this rule.
10. No submission outlasts the approval of a different budget for that work. The limit is that an upgrade doesn't reopen work that an older release left submitted.

## Other rules

### Days and weeks
- Days are in UTC. Weeks run from Monday to Sunday, starting with the week in which the project was added. A week can be closed only once it's over.
- A server whose clock is behind uses a later day where it has to. Its reports are as of the last closed Sunday at the earliest, with that week's forecast. It dates no decision, acceptance, estimate, hours or correction before the first open week. Nor does it date an acceptance or an estimate before the approval of its terms, an estimate or its withdrawal before the one that it follows, or a correction before its entry. But an estimate never delays an approval or an acceptance, since the client would see that, so either can end an estimate before it has counted for a day.

### Changes and deliverables
- A change counts from the day of its approval, and accepted work from the day of its acceptance. Neither can be backdated. If a change's schedule starts in the past, its planned value catches up on the day of approval.
- A project has one pending change at a time. A budget of zero drops a deliverable from the plan.
- A change that names an accepted deliverable can't be proposed or approved. Further work on it is a new deliverable.
- Only a deliverable with an approved budget can be submitted or accepted, but hours can be logged on any, and any that isn't accepted can be estimated.
- Approving a higher or a lower budget for submitted work returns it to `open`. New dates alone leave it submitted.
- A deliverable's `feedback` is that of its latest rejection, even once it's reopened or accepted.
- An approved change ends the estimates of the deliverables that it names, even if it was proposed before them or leaves their terms as they were.

### Hours
- Hours cost the developer's rate at the time of logging, even if they're late or re-entered. A developer with no rate can't log any.
- Hours may be dated one day ahead, for time zones, and then count today.
- Hours for a closed week, or for before the project's first, count from the Monday of the first open week, which is their `booked_on`. Voiding an entry that was booked in a closed week likewise takes its cost off from that Monday, which is its `reversed_on`.
- An entry can be moved to any deliverable of its project, even one that's accepted or has no budget. Its cost counts there from the day it was booked, or from the Monday of the first open week if that's later, and voiding it then takes the cost off there. A voided entry can't be moved, even to where it is.

### Figures
- A finished project is ranked by its real loss. Of equal losses, the older project comes first. A gain is a negative loss.
- A forecast cost rounds up to the cent. Ratios round down, and are null if they'd divide by zero. A finish date beyond the calendar is null.
- The approved budget is taken to be what the client pays. Clients see budgets, since they approve them.

### Requests
- A project that the caller isn't on gives 404, and the wrong role on their own gives 403. There are two exceptions. `PUT /projects/:project` gives 403 to everyone but a partner, whether or not the project exists. And a write that's repeated under its `Idempotency-Key`, by someone who has since left the project, gives 409 `already_done` and saves nothing.
- Those refusals come before the 400 for a wrong body, which comes before the 404 for an entry, a change or a deliverable in the path. A proposal or a move that names a deliverable that isn't the project's then gives 400, before any 409.
- A token that's revoked or replaced gives 401, even for a request whose body was still arriving. If that request repeats a write under its `Idempotency-Key`, it gives 409 `already_done` instead.
- The first partner's only token is `ADMIN_TOKEN`. A request to replace or revoke it gives 409, so change the setting.
- Ids run in sequence across projects, so they hint at how busy the agency is.
- A project has room for 500 deliverables, and 20,000 lines in all its changes. A budget is at most 1,000,000,000, a rate at most 100,000, and dates are in the years 2000 to 2199.
