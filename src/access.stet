// Who is calling, and which rows they may reach. A statement takes each table from one of these
// functions, so a handler can't forget the condition.

// So each `where` on a caller's role has to be proved, and isn't left to be checked at run time.
must only panic explicitly

import error
import json { Json }
import keys
import sql { Row }
import time { Date }
import server/auth
import server/db { Tx }
import server/http { SignedIn }
import server/row
import server/row_ids { Id }
import server/tables
import server/verbs
import ./calendar
import ./methods
import ./values { HourlyRate }

// ## Callers

// In order of rank, since the library knows a role by its number.
pub type Role = client | developer | manager | partner
pub Role is Json
pub Role is Row

// The first migration adds this account, which is a partner.
pub const admin_id = 1

data TokenOwner is Row { id: Int, role: Role }

// Whose token a request had when its headers arrived. The admin's has no hash.
pub type Bearer { account_id: Int, token_hash: [u8; 32]? }

fn id_of(bearer: Bearer) -> Text { "{bearer.account_id}" }

// The admin's token is a setting. Every other is stored, as its hash.
pub fn sign_in(request: http.SignInRequest, admin_token: keys.Key) -> auth.SignIn<Bearer> {
  proof = auth.verify_key("ADMIN_TOKEN", request.bearer(), admin_token) catch e {
    return auth.key_unavailable(e)
  }

  if proof is not none {
    admin = Bearer { account_id: admin_id, token_hash: none }
    return auth.by_proof_lookup_with_id(proof, _ => :found(admin, Int(Role.partner)), id_of)
  }

  auth.by_hash_with_id(request.bearer(), find_bearer, id_of)
}

fn find_bearer(take hash: [u8; 32]) -> auth.LookupResult<Bearer> {
  owner = Accounts.whole().find_by_token<TokenOwner>("token_hash", hash) else return :unknown
  :found(Bearer { account_id: owner.id, token_hash: hash }, Int(owner.role))
}

// Anyone whose token still works. A request's body may come seconds after its headers, so each kind
// of caller begins with this check, in the request's transaction.
pub check User { account_id: Int, role: Role }

fn find_user(by: SignedIn<Bearer>, edit tx: Tx) -> User {
  claim if succeeds { Int(result.role) == by.role }

  if by.id.token_hash is some(hash) {
    _ = tx.one<Int>("select id from {Accounts.rows()} where token_hash = {hash}")
      else fail error.new(401, "That token has been revoked or replaced.", code: "token_revoked")
  }

  role = Role.all.get(by.role) else panic("sign_in gives each caller their role's number")
  User { account_id: by.id.account_id, role }
}

pub User is verbs.Caller<Bearer> {
  checks = ["token works"]
  fn admit(take by: SignedIn<Bearer>, _given: (), edit tx: Tx) -> User { find_user(by, edit tx) }
}

pub check Partner { user: User } where @user.role is :partner

pub fn Partner.account_id(self) -> Int { @user.account_id }

pub Partner is verbs.Caller<Bearer> {
  checks = ["partner"]
  fn admit(take by: SignedIn<Bearer>, _given: (), edit tx: Tx) -> Partner {
    user = find_user(by, edit tx)
    if user.role is not :partner { fail error.forbidden() }
    Partner { user }
  }
}

// Anyone who may see the project in the path. To everyone else it doesn't exist.
pub check Participant { pub readonly account_id: Int, role: Role, pub readonly project: Project }

pub data InProject { project: Int }

fn find_participant(
  by: SignedIn<Bearer>,
  given: InProject,
  edit tx: Tx,
  roles: [Role],
) -> Participant {
  claim if succeeds { Int(result.role) == by.role and roles.has(result.role) }

  user = find_user(by, edit tx)
  project = error.found(tx.find<Project>(projects_of(user), given.project))
  if not roles.has(user.role) { fail error.forbidden() }
  Participant { account_id: user.account_id, role: user.role, project }
}

pub Participant is verbs.Caller<Bearer> {
  checks = ["on the project"]
  fn admit(take by: SignedIn<Bearer>, given: InProject, edit tx: Tx) -> Participant {
    find_participant(by, given, edit tx, Role.all)
  }
}

// The project's manager, or a partner.
pub check Manager { pub readonly on: Participant } where @on.role is :manager | :partner

pub Manager is verbs.Caller<Bearer> {
  checks = ["on the project", "manager or partner"]
  fn admit(take by: SignedIn<Bearer>, given: InProject, edit tx: Tx) -> Manager {
    Manager { on: find_participant(by, given, edit tx, [:manager, :partner]) }
  }
}

pub fn manage_every_project(partner: Partner, edit tx: Tx) -> List<Manager> {
  (account_id, role) = (partner.user.account_id, partner.user.role)
  projects = tx.all<Project>("select * from {all_projects(partner)} order by id")
  projects.map(project => Manager { on: Participant { account_id, role, project } })
}

// The project's client. Not even a partner stands in for them.
pub check Client { pub readonly on: Participant } where @on.role is :client

pub Client is verbs.Caller<Bearer> {
  checks = ["on the project", "client"]
  fn admit(take by: SignedIn<Bearer>, given: InProject, edit tx: Tx) -> Client {
    Client { on: find_participant(by, given, edit tx, [:client]) }
  }
}

pub check Developer { pub readonly on: Participant } where @on.role is :developer

pub Developer is verbs.Caller<Bearer> {
  checks = ["on the project", "developer"]
  fn admit(take by: SignedIn<Bearer>, given: InProject, edit tx: Tx) -> Developer {
    Developer { on: find_participant(by, given, edit tx, [:developer]) }
  }
}

// Anyone on the project but its client.
pub check Employee { pub readonly on: Participant } where @on.role is not :client

pub Employee is verbs.Caller<Bearer> {
  checks = ["on the project", "not a client"]
  fn admit(take by: SignedIn<Bearer>, given: InProject, edit tx: Tx) -> Employee {
    Employee { on: find_participant(by, given, edit tx, [:developer, :manager, :partner]) }
  }
}

// ## Accounts

pub type Accounts {}

Accounts is tables.Shared {
  name = "account"
  fixed = ["role"]
}

pub Accounts is row_ids.Table {
  Key = Int
  fn column() -> row_ids.Column { Accounts.whole().ids_in("id") }
}

pub fn all_accounts(_: Partner) -> sql.Writable<Accounts, sql.Everyone> { Accounts.rows() }

pub data Colleague is Json, Row { id: Int, name: Text }

// Every developer, without their rate.
pub fn developers(_: Manager) -> sql.Rows<Colleague> {
  "select id, name from {Accounts.rows()} where role = 'developer'"
}

pub fn own_rate(developer: Developer, edit tx: Tx) -> HourlyRate? {
  row.required(
    tx.one<HourlyRate?>(
      "select hourly_rate from {Accounts.rows()} where id = {developer.on.account_id}"
    )
  )
}

// ## Projects

pub type Projects {}
Projects is tables.Shared { name = "project" }

pub Projects is row_ids.Table {
  Key = Int
  fn column() -> row_ids.Column { Projects.whole().ids_in("id") }
}

// A week is named by its Monday. Those before `first_open_week` are closed.
pub data Project is Row {
  id: Id<Projects>,
  name: Text,
  manager_id: Int,
  client_id: Int,
  first_week: Date,
  first_open_week: Date,
  methods: methods.FirstWeeks = methods.FirstWeeks {},
}

pub Project is Json { skip methods }
pub Project is row_ids.Searchable

// Returns the day to date a new fact with, which is usually today. But another copy of the server,
// whose clock is ahead, may have closed this week, or given a later day to what the fact `follows`.
pub fn Project.day_of_write(self, follows: Date? = none) -> Date {
  claim result >= @first_open_week
  claim if follows is some(earlier) { result >= earlier }

  open_day = max(calendar.today(), @first_open_week)
  max(open_day, follows else open_day)
}

pub type Assignments {}
Assignments is tables.Shared { name = "assignment" }

pub fn all_projects(_: Partner) -> sql.Writable<Projects, sql.Everyone> { Projects.rows() }

pub fn projects_of(user: User) -> sql.Rows<Projects> {
  me = user.account_id
  Projects.rows()
    .where(match user.role {
      :client => "client_id = {me}"
      :developer => "id in (select project_id from {Assignments.rows()} where developer_id = {me})"
      :manager => "manager_id = {me}"
      :partner => "true"
    })
    .read_only()
}

pub fn managed_project(manager: Manager) -> sql.Writable<Projects, sql.Everyone> {
  Projects.rows().restrict_to("id = {manager.on.project.id}")
}

pub fn team(manager: Manager) -> sql.Writable<Assignments, sql.Everyone> {
  Assignments.rows().restrict_to("project_id = {manager.on.project.id}")
}

// ## Deliverables

pub type Deliverables {}

Deliverables is tables.Shared {
  name = "deliverable"
  fixed = ["project_id"]
}

pub fn deliverables(participant: Participant) -> sql.Rows<Deliverables> {
  Deliverables.rows().where("project_id = {participant.project.id}").read_only()
}

pub fn deliverables_to_manage(manager: Manager) -> sql.Writable<Deliverables, sql.Everyone> {
  Deliverables.rows().restrict_to("project_id = {manager.on.project.id}")
}

pub fn deliverables_to_review(client: Client) -> sql.Writable<Deliverables, sql.Everyone> {
  Deliverables.rows().restrict_to("project_id = {client.on.project.id}")
}

// ## Changes

pub type Changes {}

Changes is tables.Shared {
  name = "change_request"
  fixed = ["project_id", "reason"]
}

pub type ChangeLines {}
ChangeLines is tables.Shared { name = "change_line" }

pub fn changes(participant: Participant) -> sql.Rows<Changes> {
  Changes.rows().where("project_id = {participant.project.id}").read_only()
}

pub fn changes_to_propose(manager: Manager) -> sql.Writable<Changes, sql.Everyone> {
  Changes.rows().restrict_to("project_id = {manager.on.project.id}")
}

pub fn changes_to_decide(client: Client) -> sql.Writable<Changes, sql.Everyone> {
  Changes.rows().restrict_to("project_id = {client.on.project.id}")
}

pub fn lines(participant: Participant) -> sql.Rows<ChangeLines> {
  ChangeLines.rows().where("project_id = {participant.project.id}").read_only()
}

pub fn lines_to_propose(manager: Manager) -> sql.Writable<ChangeLines, sql.Everyone> {
  ChangeLines.rows().restrict_to("project_id = {manager.on.project.id}")
}

// ## Time entries
// These hold costs, and so do the shares that moved entries leave in closed weeks. Reach them only
// through `entries_of` and `closed_shares_of`, which can't be called for a client.

pub type TimeEntries {}
TimeEntries is tables.Shared { name = "time_entry" }

pub fn own_entries(developer: Developer) -> sql.Writable<TimeEntries, sql.Everyone> {
  entries_of(developer.on)
}

pub fn entries(employee: Employee) -> sql.Writable<TimeEntries, sql.Everyone> {
  entries_of(employee.on)
}

pub fn all_entries(manager: Manager) -> sql.Rows<TimeEntries> { entries_of(manager.on).read_only() }

// A developer reaches only their own.
fn entries_of(participant: Participant) -> sql.Writable<TimeEntries, sql.Everyone> {
  proved require participant.role is not :client

  rows = TimeEntries.rows().restrict_to("project_id = {participant.project.id}")
  if participant.role is :manager | :partner { return rows }
  rows.restrict_to("developer_id = {participant.account_id}")
}

pub type ClosedShares {}
ClosedShares is tables.Shared { name = "closed_share" }

pub fn closed_shares(employee: Employee) -> sql.Writable<ClosedShares, sql.Everyone> {
  closed_shares_of(employee.on)
}

pub fn all_closed_shares(manager: Manager) -> sql.Rows<ClosedShares> {
  closed_shares_of(manager.on).read_only()
}

fn closed_shares_of(participant: Participant) -> sql.Writable<ClosedShares, sql.Everyone> {
  proved require participant.role is not :client

  rows = ClosedShares.rows().restrict_to("project_id = {participant.project.id}")
  if participant.role is :manager | :partner { return rows }
  rows.restrict_to("entry_id in (select id from {entries_of(participant)})")
}

// ## Estimates

pub type Estimates {}
Estimates is tables.Shared { name = "estimate" }

pub fn estimates(manager: Manager) -> sql.Writable<Estimates, sql.Everyone> {
  Estimates.rows().restrict_to("project_id = {manager.on.project.id}")
}
