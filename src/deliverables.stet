// The pieces of work that make up a project. A deliverable gets its budget and schedule only from a
// change that the client has approved.
import error
import json { Json }
import sql { Row }
import server/db { Page, Tx }
import server/http { Created }
import server/row
import server/verbs { Verbs }
import ./access { Manager, Participant }
import ./values { Added, Name, Paging, max_deliverables }

pub fn add_routes(edit router: http.Router<Text>) {
  router.change("POST /projects/:project/deliverables", add_deliverable)
  router.query("GET /projects/:project/deliverables", list_deliverables)
}

data NewDeliverable is Json { name: Name }

fn add_deliverable(manager: Manager, edit tx: Tx, new: NewDeliverable) -> Created<Added> {
  deliverables = access.deliverables_to_manage(manager)
  if row.required(tx.one<Int>("select count(*) from {deliverables}")) >= max_deliverables {
    fail error.conflict("The project has no room for more deliverables.", code: "quota")
  }

  Created(row.required(tx.execute_one<Added>("""
    insert into {deliverables} (project_id, name) values ({manager.on.project.id}, {new.name})
    returning *
    """)))
}

data Deliverable is Row { id: Int, name: Text }
Deliverable is Json { writes_null = true }

fn list_deliverables(participant: Participant, edit tx: Tx, paging: Paging) -> Page<Deliverable> {
  tx.page<Deliverable>(access.deliverables(participant), "id", paging.page())
}
