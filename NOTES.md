# Notes

## Open questions for the owner
- **May a partner be able to act as a client?** Today they can. Partners hand out every token, so one can issue a client's, and then approve and accept in that client's name. Tokens that a partner issued also outlast their own. The alternative is a sign-in that the agency never sees, such as a link by email.
- **Should closing a week store its figures?** Today they're worked out afresh from the dated facts. No request can change them, but a release that corrects a formula does. Storing them would keep what was reported, mistakes included.
- **What is a loss?** The spec names no price. A project's approved budget is taken to be what the client pays, so its forecast loss is its forecast cost less that budget. Clients see budgets, since they approve them.
- **How little earned value is too little?** Under 15% of the approved budget, which is a usual rule of thumb.
- **Can part of a deliverable be accepted?** No. It earns nothing until it's accepted, and then its whole budget. So long deliverables make a project look worse while they're under way, and are best split.
- **Who closes a week?** The project's manager or a partner, once the week is over. It can't be reopened.
- **Which rate should late hours cost?** The rate when they're logged. So after a raise, late or re-entered hours cost more than they did. The alternative is to keep each rate with the day that it starts.
- **Should there be a limit on time entries?** There's none but 24 hours for a day, and voided entries are kept. A million on one project add nearly a second to its figures and to the portfolio.
- **May clients guess how busy the agency is?** Ids run in sequence across projects, so they hint at how many projects, deliverables and changes there are, though not at rates, hours or costs. Random ids would hide that.

## Rules that must always hold
1. A deliverable never earns more than its approved budget.
2. Logging hours earns nothing. Only work that the client has accepted does.
3. The figures for a closed week never change, whatever is approved, accepted, logged or voided later.
4. A project with too little earned value gets no forecast, and is listed as too early to judge.
5. Partners see every project once, with the worst forecast loss first.
6. A client never sees rates, hours or costs, or another client's project.
7. Only a project's own client approves its budgets and accepts its work.

## Other rules
- Days are in UTC. Weeks run from Monday to Sunday, starting with the week in which the project was added.
- A closed week is always shown as of its Sunday. A server whose clock is still before the last closed Sunday gives its reports as of that Sunday.
- A server whose clock is behind never dates a decision, an acceptance, hours or a correction before the first open week. Nor does it date an acceptance before the approval of its terms, or a correction before its entry. It uses that later day.
- A change counts from the day of its approval, and accepted work from the day of its acceptance. Neither can be backdated or undone. If a change's schedule starts in the past, its planned value catches up on the day of approval.
- A project has one pending change at a time. A budget of zero drops a deliverable from the plan.
- A change that names an accepted deliverable can't be proposed or approved. Further work on it is a new deliverable.
- Only a deliverable with an approved budget can be submitted or accepted, but hours can be logged on any.
- Hours cost the developer's rate at the time of logging, to the nearest cent. A developer with no rate can't log any.
- Hours for a closed week, or for before the project's first, count on the day they're logged. Voiding an entry of a closed week likewise takes its cost off on the day of voiding.
- Hours may be dated one day ahead, for time zones, and then count today.
- Developers see their own hours and the client's view of progress, but no rates or costs. Managers see their projects' costs.
- The first partner's only token is `ADMIN_TOKEN`. A request to replace or revoke it gives 409, so change the setting.
- A token that's revoked or replaced gives 401, even for a request whose body was still arriving.
- A project that the caller isn't on gives 404, and the wrong role on their own gives 403.
- Finished projects stay in the ranking, with their real loss and the day of their last acceptance. Of equal losses, the older project comes first. A gain is a negative loss.
- A forecast cost rounds up to the cent. Ratios round down, and are null if they'd divide by zero. A finish date beyond the calendar is null.
- A project has room for 500 deliverables, and 20,000 lines in all its changes. A budget is at most 1,000,000,000, a rate at most 100,000, and dates are in the years 2000 to 2199.
