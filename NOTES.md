# Notes

## Open questions for the owner
None.

## Rules that must always hold
1. A deliverable never earns more than its approved budget.
2. Logging hours earns nothing. Only work that the client has accepted does.
3. A closed week never changes, in total or by deliverable, whatever is approved, accepted, estimated, logged, moved or voided later. A release may add figures to a closed week, but never change one, whichever release closed it.
4. A project with too little earned value gets no forecast, and is listed as too early to judge.
5. Partners see every project once, with the worst forecast loss first.
6. A client never sees rates, hours or costs, or another client's project.
7. Only a project's own client approves its budgets and accepts its work. The limit is that partners are trusted with clients' tokens: a partner can issue one, and then act in that client's name.
8. The deliverables' amounts add up to the project's, to the cent, and none is forecast to cost less than it already has.
9. An estimate earns nothing, and no client or developer can learn anything of an estimate or a cost.
10. A move never changes a project's actual cost or earned value, in any week.
11. On any day that an entry's cost counts, it counts toward exactly one deliverable.
12. A finished project's final cost is its actual cost, except in a week that was closed by a release without this rule.
13. No submission outlasts the approval of a different budget for that work. The limit is that an upgrade doesn't reopen work that an older release left submitted.

## Other rules
- A loss is the forecast cost less the approved budget, which is taken to be what the client pays. Clients see budgets, since they approve them.
- Too little earned value is none, or under 15% of the approved budget.
- A deliverable is accepted whole. It earns nothing until then.
- The project's manager or a partner closes a week, once it's over. It can't be reopened.
- There's no limit on time entries but 24 hours for a day, and none on estimates.
- Ids run in sequence across projects, so they hint at how busy the agency is.
- Days are in UTC. Weeks run from Monday to Sunday, starting with the week in which the project was added.
- A closed week is always shown as of its Sunday. A server whose clock is still before the last closed Sunday gives its reports as of that Sunday, with that week's forecast.
- A server whose clock is behind never dates a decision, an acceptance, an estimate, hours or a correction before the first open week. Nor does it date an acceptance or an estimate before the approval of its terms, an estimate or a withdrawal before the one that it follows, or a correction before its entry. It uses that later day.
- An approval or an acceptance is never dated by an estimate, since the client would see that. So on a slow clock it can end an estimate before that has counted for a day.
- A change counts from the day of its approval, and accepted work from the day of its acceptance. Neither can be backdated or undone. If a change's schedule starts in the past, its planned value catches up on the day of approval.
- A project has one pending change at a time. A budget of zero drops a deliverable from the plan.
- A change that names an accepted deliverable can't be proposed or approved. Further work on it is a new deliverable.
- Only a deliverable with an approved budget can be submitted or accepted, but hours can be logged on any, and any that isn't accepted can be estimated.
- Approving a higher or a lower budget for submitted work returns it to `open`, with its `feedback` as it was. New dates alone leave it submitted.
- An approved change ends the estimates of the deliverables that it names, even if it was proposed before them or leaves their terms as they were.
- Hours cost the developer's rate at the time of logging, to the nearest cent, even if they're late or re-entered. A developer with no rate can't log any.
- Hours for a closed week, or for before the project's first, count from the Monday of the first open week, which is their `booked_on`. Voiding an entry that was booked in a closed week likewise takes its cost off from that Monday, which is its `reversed_on`.
- Whoever may void an entry may move it to any deliverable of its project, even one that's accepted or has no budget. Only its deliverable changes: it keeps its cost, and estimates stay as they are.
- A moved cost counts toward its new deliverable from the day it was booked, or from the Monday of the first open week if that's later. Voiding it then takes it off the new one.
- A voided entry can't be moved, even to where it is. A move to a deliverable that isn't the project's gives 400, even if the entry is voided.
- Hours may be dated one day ahead, for time zones, and then count today.
- Developers see their own hours and the client's view of progress, but no rates or costs. Managers see their projects' costs.
- The first partner's only token is `ADMIN_TOKEN`. A request to replace or revoke it gives 409, so change the setting.
- A token that's revoked or replaced gives 401, even for a request whose body was still arriving.
- A project that the caller isn't on gives 404, and the wrong role on their own gives 403. Both come before the 400 for a wrong body, which comes before looking for the entry, change or deliverable.
- Finished projects stay in the ranking, with their real loss and the day of their last acceptance. Of equal losses, the older project comes first. A gain is a negative loss.
- A forecast cost rounds up to the cent. Ratios round down, and are null if they'd divide by zero. A finish date beyond the calendar is null.
- A project has room for 500 deliverables, and 20,000 lines in all its changes. A budget is at most 1,000,000,000, a rate at most 100,000, and dates are in the years 2000 to 2199.
