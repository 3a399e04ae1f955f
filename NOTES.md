# Notes

## Open questions for the owner
- **What is a loss?** The spec names no price. A project's approved budget is taken to be what the client pays, so its forecast loss is its forecast cost less that budget. Clients see budgets, since they approve them.
- **How little earned value is too little?** Under 15% of the approved budget, which is a usual rule of thumb.
- **Can part of a deliverable be accepted?** No. It earns nothing until it's accepted, and then its whole budget. So long deliverables make a project look worse while they're under way, and are best split.
- **Who closes a week?** The project's manager or a partner, once the week is over. It can't be reopened.

## Rules that must always hold
1. A deliverable never earns more than its approved budget.
2. Logging hours earns nothing. Only work that the client has accepted does.
3. The figures for a closed week never change, whatever is approved, accepted, logged or voided later.
4. A project with too little earned value gets no forecast, and is listed as too early to judge.
5. Partners see every project once, with the worst forecast loss first.
6. A client never sees rates, hours or costs, or another client's project.
7. Only a project's own client approves its budgets and accepts its work.
