// Projects, and the people on them.
import error
import json { Json }
import server/db { Page, Tx }
import server/http { Created }
import server/row
import server/verbs { Verbs }
import ./access { Bearer, Manager, Participant, Partner, Project, Role, User }
import ./calendar
import ./no_body { NoBody }
import ./values { Name, Paging }

pub fn add_routes(edit router: http.Router<Bearer>) {
  router.change("POST /projects", add_project)
  router.read("GET /projects", list_projects)
  router.query("GET /projects/:project", show_project)
  router.change("PUT /projects/:project", replace_details)
  router.query("GET /projects/:project/developers", list_developers)
  router.change("PUT /projects/:project/developers/:id", add_developer)
  router.change("DELETE /projects/:project/developers/:id", remove_developer)
}

data Details is Json { name: Name, manager_id: Int, client_id: Int }

fn check_people(partner: Partner, edit tx: Tx, details: Details) {
  if role_of(partner, edit tx, details.manager_id) is not some(:manager | :partner) {
    fail error.bad_request("manager_id must be a manager's or a partner's account")
  }

  if role_of(partner, edit tx, details.client_id) is not some(:client) {
    fail error.bad_request("client_id must be a client's account")
  }
}

fn role_of(partner: Partner, edit tx: Tx, id: Int) -> Role? {
  tx.one<Role>("select role from {access.all_accounts(partner)} where id = {id}")
}

fn add_project(partner: Partner, edit tx: Tx, new: Details) -> Created<Project> {
  check_people(partner, edit tx, new)
  week = calendar.today().monday()
  Created(row.required(tx.execute_one<Project>("""
    insert into {access.all_projects(partner)}
      (name, manager_id, client_id, first_week, first_open_week)
    values ({new.name}, {new.manager_id}, {new.client_id}, {week}, {week})
    returning *
    """)))
}

fn list_projects(user: User, paging: Paging) -> Page<Project> {
  db.page<Project>(access.projects_of(user), "id", paging.page())
}

fn show_project(participant: Participant, edit _tx: Tx) -> Project { participant.project }

fn replace_details(partner: Partner, edit tx: Tx, project: Int, new: Details) {
  check_people(partner, edit tx, new)
  tx.must_change("""
    update {access.all_projects(partner)}
    set name = {new.name}, manager_id = {new.manager_id}, client_id = {new.client_id}
    where id = {project}
    """)
}

fn list_developers(manager: Manager, edit tx: Tx, paging: Paging) -> Page<access.Colleague> {
  team = access.developers(manager).where("id in (select developer_id from {access.team(manager)})")
  tx.page<access.Colleague>(team, "id", paging.page())
}

fn add_developer(manager: Manager, edit tx: Tx, id: Int, _: NoBody) {
  developer = error.found(tx.find<access.Colleague>(access.developers(manager), id))
  tx.execute("""
    insert into {access.team(manager)} (project_id, developer_id)
    values ({manager.on.project.id}, {developer.id})
    on conflict (project_id, developer_id) do nothing
    """)
}

fn remove_developer(manager: Manager, edit tx: Tx, id: Int, _: NoBody) {
  tx.must_change("delete from {access.team(manager)} where developer_id = {id}")
}
