// The tables, and the rules that the database keeps for every route.
import server/db
import server/db_rules
import server/idempotency_sql

pub type Migrations {}

// At startup the server runs any step that it hasn't run before. To change a table, add a release
// at the end, and never edit a step that has run.
pub Migrations is db.Schema { steps = Release.all.flat_map(release => release.steps()) }

// The releases that changed the database, oldest first.
pub type Release =
  | first_build
  | stricter_decisions
  | clocks_and_admin_token
  | costs_by_deliverable
  | moving_hours
  | settling_and_issuers

pub fn Release.steps(self) -> List<db.Step> {
  match self {
    :first_build => first_build
    :stricter_decisions => stricter_decisions
    :clocks_and_admin_token => clocks_and_admin_token
    :costs_by_deliverable => costs_by_deliverable
    :moving_hours => moving_hours
    :settling_and_issuers => settling_and_issuers
  }
}

const first_build: List<db.Step> = [
  // Another app has another id, so neither starts on the other's database. Only change it if you
  // copy this project to begin a new app.
  db.app_id("734ea6d3d9d18a72"),
  idempotency_sql.create_table,
  db.step(
    "create_account",
    """
      create table account (
        id bigserial primary key,
        name text not null,
        role text not null check (role in ('client', 'developer', 'manager', 'partner')),
        token_hash bytea unique);
      insert into account (name, role) values ('admin', 'partner')
      """,
  ),
  db.step(
    "add_hourly_rate",
    "alter table account add hourly_rate numeric(8, 2) check (hourly_rate >= 0)",
  ),
  db.step(
    "create_project",
    """
      create table project (
        id bigserial primary key,
        name text not null,
        manager_id bigint not null references account,
        client_id bigint not null references account,
        first_week date not null,
        first_open_week date not null check (first_open_week >= first_week));
      create index project_by_manager on project (manager_id, id);
      create index project_by_client on project (client_id, id);
      create table assignment (
        project_id bigint not null references project,
        developer_id bigint not null references account,
        primary key (project_id, developer_id));
      create index assignment_by_developer on assignment (developer_id)
      """,
  ),
  db.step(
    "create_deliverable",
    """
      create table deliverable (
        id bigserial primary key,
        project_id bigint not null references project,
        name text not null,
        unique (project_id, id))
      """,
  ),
  db.step(
    "create_change_request",
    """
      create table change_request (
        id bigserial primary key,
        project_id bigint not null references project,
        reason text not null,
        status text not null default 'pending'
          check (status in ('pending', 'approved', 'rejected', 'withdrawn')),
        proposed_by bigint not null references account,
        proposed_on date not null,
        decided_by bigint references account,
        decided_on date,
        check ((status = 'pending') = (decided_on is null)),
        unique (project_id, id));
      create unique index one_pending_change on change_request (project_id)
        where status = 'pending';
      create table change_line (
        project_id bigint not null,
        change_id bigint not null,
        deliverable_id bigint not null,
        budget numeric(12, 2) not null check (budget >= 0),
        starts_on date not null,
        due_on date not null check (due_on >= starts_on),
        primary key (change_id, deliverable_id),
        foreign key (project_id, change_id) references change_request (project_id, id),
        foreign key (project_id, deliverable_id) references deliverable (project_id, id));
      create index change_line_by_deliverable on change_line (project_id, deliverable_id, change_id)
      """,
  ),
  db_rules.on_update("decision_is_final", "change_request", "old.status = 'pending'"),
  db_rules.on_update(
    "client_approves",
    "change_request",
    """
      new.status <> 'approved'
      or new.decided_by = (select client_id from project where id = new.project_id)
      """,
  ),
  db_rules.on_insert(
    "line_comes_before_decision",
    "change_line",
    "(select status from change_request where id = new.change_id) = 'pending'",
  ),
  db_rules.on_update("line_is_final", "change_line", "false"),
  db_rules.on_delete("line_is_kept", "change_line", "false"),
  db.step(
    "add_acceptance",
    """
      alter table deliverable
        add status text not null default 'open' check (status in ('open', 'submitted', 'accepted')),
        add feedback text,
        add accepted_by bigint references account,
        add accepted_on date,
        add check ((status = 'accepted') = (accepted_on is not null))
      """,
  ),
  db_rules.on_update("acceptance_is_final", "deliverable", "old.status <> 'accepted'"),
  db_rules.on_update(
    "client_accepts",
    "deliverable",
    """
      new.status <> 'accepted'
      or new.accepted_by = (select client_id from project where id = new.project_id)
      """,
  ),
  db_rules.on_update(
    "earned_budget_is_final",
    "change_request",
    """
      new.status <> 'approved' or not exists (
        select 1 from change_line join deliverable on deliverable.id = change_line.deliverable_id
        where change_line.change_id = new.id and deliverable.status = 'accepted')
      """,
  ),
  db.step(
    "create_time_entry",
    """
      create table time_entry (
        id bigserial primary key,
        project_id bigint not null,
        developer_id bigint not null references account,
        deliverable_id bigint not null,
        worked_on date not null,
        hours numeric(4, 2) not null check (hours > 0),
        cost numeric(12, 2) not null check (cost >= 0),
        booked_on date not null,
        reversed_on date check (reversed_on >= booked_on),
        foreign key (project_id, deliverable_id) references deliverable (project_id, id));
      create index time_entry_by_project on time_entry (project_id, id);
      create index time_entry_by_day on time_entry (developer_id, worked_on)
      """,
  ),
  db_rules.on_insert(
    "day_has_24_hours",
    "time_entry",
    """
      24 >= (
        select coalesce(sum(hours), 0) from time_entry
        where developer_id = new.developer_id and worked_on = new.worked_on and reversed_on is null)
      """,
    message: "That would be more than 24 hours in one day.",
  ),
  // A day's figures depend only on what's dated up to that day. So these keep closed weeks as
  // they were, even against a copy of the server whose clock is behind.
  db_rules.on_update(
    "closed_week_stays_closed",
    "project",
    "new.first_open_week >= old.first_open_week and new.first_week = old.first_week",
  ),
  db_rules.on_update(
    "decided_in_open_week",
    "change_request",
    "new.decided_on >= (select first_open_week from project where id = new.project_id)",
  ),
  db_rules.on_update(
    "accepted_in_open_week",
    "deliverable",
    """
      new.accepted_on is null
      or new.accepted_on >= (select first_open_week from project where id = new.project_id)
      """,
  ),
  db_rules.on_insert(
    "booked_in_open_week",
    "time_entry",
    "new.booked_on >= (select first_open_week from project where id = new.project_id)",
  ),
  // No longer in force: `moving_hours` replaces it with entry_is_only_moved_or_reversed.
  db_rules.on_update(
    "entry_is_only_reversed",
    "time_entry",
    """
      new.project_id = old.project_id and new.cost = old.cost and new.booked_on = old.booked_on
      and old.reversed_on is null
      and new.reversed_on >= (select first_open_week from project where id = new.project_id)
      """,
  ),
  db_rules.on_delete("entry_is_kept", "time_entry", "false"),
]

const stricter_decisions: List<db.Step> = [
  // The rules on deciding and accepting look at updates, so there must be no other way in or out.
  db_rules.on_insert("change_starts_pending", "change_request", "new.status = 'pending'")
    .ignorable(),
  db_rules.on_insert("work_starts_unaccepted", "deliverable", "new.status <> 'accepted'")
    .ignorable(),
  db_rules.on_delete("decision_is_kept", "change_request", "old.status = 'pending'").ignorable(),
  db_rules.on_delete("acceptance_is_kept", "deliverable", "old.status <> 'accepted'").ignorable(),
  // The latest terms are found by id, so a new approval has to come after all the others.
  db_rules.on_update(
    "approved_in_order",
    "change_request",
    """
      new.status <> 'approved' or not exists (
        select 1 from change_request later
        where later.project_id = new.project_id and later.id > new.id and later.status = 'approved')
      """,
  ).ignorable(),
]

const clocks_and_admin_token: List<db.Step> = [
  // Otherwise the work would earn an older budget on the days in between.
  db_rules.on_update(
    "accepted_after_approval",
    "deliverable",
    """
      new.accepted_on is null or new.accepted_on >= coalesce((
        select change_request.decided_on from change_request
        join change_line on change_line.change_id = change_request.id
        where change_line.project_id = new.project_id and change_line.deliverable_id = new.id
          and change_request.status = 'approved'
        order by change_line.change_id desc limit 1), new.accepted_on)
      """,
  ).ignorable(),
  // So changing ADMIN_TOKEN leaves no other way into that account.
  db.step(
    "admin_has_no_stored_token",
    """
      update account set token_hash = null where id = 1;
      alter table account add constraint admin_has_no_stored_token
        check (id <> 1 or token_hash is null)
      """,
  ).ignorable(),
]

const costs_by_deliverable: List<db.Step> = [
  // No longer there: `moving_hours` replaces this index with time_entry_costs.
  db.step(
    "index_time_entry_by_deliverable",
    """
      create index concurrently if not exists time_entry_by_deliverable
      on time_entry (project_id, deliverable_id) include (booked_on, reversed_on, cost)
      """,
  ),
  // No longer in force: `moving_hours` drops it, and adds rules for moving an entry.
  db_rules.on_update(
    "entry_keeps_its_deliverable",
    "time_entry",
    "new.deliverable_id = old.deliverable_id",
  ).ignorable(),
  // Closing a week sets this, and the migration doesn't, since an older build may still be
  // serving and close one more. Such a build mustn't start again: it gives every week the old
  // forecast.
  db.step("add_by_deliverable_from", "alter table project add by_deliverable_from date")
    .block_rollback(),
  db_rules.on_update(
    "closed_week_keeps_its_method",
    "project",
    """
      new.by_deliverable_from is not distinct from old.by_deliverable_from
      or (old.by_deliverable_from is null and new.by_deliverable_from = old.first_open_week)
      """,
  ),
  // A closed week's breakdown shows the name.
  db_rules.on_update("deliverable_keeps_its_name", "deliverable", "new.name = old.name"),
  // A row with no final_cost is a withdrawal. See `Estimate`, in spending.stet.
  db.step(
    "create_estimate",
    """
      create table estimate (
        id bigserial primary key,
        project_id bigint not null,
        deliverable_id bigint not null,
        final_cost numeric(12, 2) check (final_cost >= 0),
        revisions bigint not null,
        made_by bigint not null references account,
        made_on date not null,
        foreign key (project_id, deliverable_id) references deliverable (project_id, id));
      create index estimate_by_deliverable on estimate (project_id, deliverable_id, made_on)
      """,
  ),
  db_rules.on_insert(
    "estimated_in_open_week",
    "estimate",
    "new.made_on >= (select first_open_week from project where id = new.project_id)",
  ),
  db_rules.on_update("estimate_is_final", "estimate", "false"),
  db_rules.on_delete("estimate_is_kept", "estimate", "false"),
]

const moving_hours: List<db.Step> = [
  // An entry's cost counts toward its deliverable from `counts_from`, or if that's null from
  // `booked_on`. Any days before that are closed, and each is in one of the entry's closed
  // shares, which ends before its `counts_until`. An older build would put them all on the new
  // deliverable.
  db.step("add_counts_from", "alter table time_entry add counts_from date").block_rollback(),
  db.step(
    "create_closed_share",
    """
      create table closed_share (
        entry_id bigint not null references time_entry,
        project_id bigint not null,
        deliverable_id bigint not null,
        cost numeric(12, 2) not null,
        counts_from date not null,
        counts_until date not null check (counts_until > counts_from),
        primary key (entry_id, counts_until),
        foreign key (project_id, deliverable_id) references deliverable (project_id, id));
      create index closed_share_by_deliverable
        on closed_share (project_id, deliverable_id) include (counts_from, counts_until, cost)
      """,
  ),
  db.step(
    "index_time_entry_costs",
    """
      create index concurrently if not exists time_entry_costs
      on time_entry (project_id, deliverable_id) include (booked_on, counts_from, reversed_on, cost)
      """,
  ),
  db.step(
    "drop_time_entry_by_deliverable",
    "drop index concurrently if exists time_entry_by_deliverable",
  ),
  db_rules.on_insert("entry_starts_unmoved", "time_entry", "new.counts_from is null"),
  db_rules.on_update(
    "entry_is_only_moved_or_reversed",
    "time_entry",
    """
      new.id = old.id and new.project_id = old.project_id and new.developer_id = old.developer_id
      and new.worked_on = old.worked_on and new.hours = old.hours
      and new.cost = old.cost and new.booked_on = old.booked_on
      and old.reversed_on is null
      and (new.reversed_on is null
        or new.reversed_on >= (select first_open_week from project where id = new.project_id))
      """,
  ),
  db_rules.on_update(
    "moved_from_first_open_day",
    "time_entry",
    """
      (new.deliverable_id = old.deliverable_id
        and new.counts_from is not distinct from old.counts_from)
      or coalesce(new.counts_from, new.booked_on)
        = greatest(new.booked_on, (select first_open_week from project where id = new.project_id))
      """,
  ),
  // These two and closed_share's key leave an entry no day with two deliverables, or with none.
  db_rules.on_update(
    "move_leaves_closed_share",
    "time_entry",
    """
      coalesce(new.counts_from, new.booked_on) = coalesce(old.counts_from, old.booked_on)
      or exists (
        select 1 from closed_share
        where entry_id = new.id and deliverable_id = old.deliverable_id and cost = old.cost
          and counts_from = coalesce(old.counts_from, old.booked_on)
          and counts_until = new.counts_from)
      """,
  ),
  db_rules.on_insert(
    "share_comes_with_move",
    "closed_share",
    """
      new.counts_until
        = (select counts_from from time_entry where id = new.entry_id and counts_from > booked_on)
      """,
  ),
  db_rules.on_update("share_is_final", "closed_share", "false"),
  db_rules.on_delete("share_is_kept", "closed_share", "false"),
  // The rules above take over from these.
  db_rules.drop("entry_is_only_reversed"),
  db_rules.drop("entry_keeps_its_deliverable"),
]

const settling_and_issuers: List<db.Step> = [
  // Closing a week sets this, as it does by_deliverable_from. An older build would count a
  // finished project's estimates in every week.
  db.step("add_settled_at_finish_from", "alter table project add settled_at_finish_from date")
    .block_rollback(),
  db_rules.on_update(
    "closed_week_keeps_its_settling",
    "project",
    """
      new.settled_at_finish_from is not distinct from old.settled_at_finish_from
      or (old.settled_at_finish_from is null and new.settled_at_finish_from = old.first_open_week)
      """,
  ),
  // Otherwise work could be accepted at a budget that it wasn't delivered for.
  db_rules.on_update(
    "new_budget_ends_submission",
    "change_request",
    """
      new.status <> 'approved' or not exists (
        select 1 from change_line line join deliverable on deliverable.id = line.deliverable_id
        where line.change_id = new.id and deliverable.status = 'submitted'
          and line.budget is distinct from (
            select earlier.budget from change_line earlier
            join change_request on change_request.id = earlier.change_id
            where earlier.project_id = new.project_id and earlier.deliverable_id = deliverable.id
              and earlier.change_id < new.id and change_request.status = 'approved'
            order by earlier.change_id desc limit 1))
      """,
  ),
  // It's null for a token that an older build issued.
  db.step(
    "add_token_issued_by",
    "alter table account add token_issued_by bigint references account",
  ),
  db_rules.on_update(
    "token_names_its_issuer",
    "account",
    """
      case when new.token_hash is not distinct from old.token_hash
        then new.token_issued_by is not distinct from old.token_issued_by
        else (new.token_issued_by is null) = (new.token_hash is null) end
      """,
  ),
]
