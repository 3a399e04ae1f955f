// The tables, and the rules that the database keeps for every route.
import server/db
import server/idempotency_sql

pub type Migrations {}

// At startup the server runs any of these that it hasn't run before. To change a table, add a step
// at the end, and never edit one that has run.
pub Migrations is db.Schema {
  steps = [
    // Another app has another id, so neither starts on the other's database. Only change it if you
    // copy this project to begin a new app.
    db.app_id("734ea6d3d9d18a72"),
    idempotency_sql.create_table,
    db.step(
      "create_account",
      """
        create table account (
          id bigserial primary key,
          name text not null,
          role text not null check (role in ('client', 'developer', 'manager', 'partner')),
          token_hash bytea unique);
        insert into account (name, role) values ('admin', 'partner')
        """,
    ),
    db.step(
      "add_hourly_rate",
      "alter table account add hourly_rate numeric(8, 2) check (hourly_rate >= 0)",
    ),
    db.step(
      "create_project",
      """
        create table project (
          id bigserial primary key,
          name text not null,
          manager_id bigint not null references account,
          client_id bigint not null references account,
          first_week date not null,
          first_open_week date not null check (first_open_week >= first_week));
        create index project_by_manager on project (manager_id, id);
        create index project_by_client on project (client_id, id);
        create table assignment (
          project_id bigint not null references project,
          developer_id bigint not null references account,
          primary key (project_id, developer_id));
        create index assignment_by_developer on assignment (developer_id)
        """,
    ),
    db.step(
      "create_deliverable",
      """
        create table deliverable (
          id bigserial primary key,
          project_id bigint not null references project,
          name text not null,
          unique (project_id, id))
        """,
    ),
  ]
}
