// Projects, which are what items are filed under and searched by.
import error
import json { Json }
import sql { Row }
import server/db { Page, Tx }
import server/http { Created }
import server/verbs { Verbs }
import ./access { AnyRole, FieldWorker }
import ./fields { Added, Name, Paging }

pub fn add_routes(edit router: http.Router<Text>) {
  router.change("POST /projects", add_project)
  router.read("GET /projects", list_projects)
}

data NewProject is Json { name: Name }
data Project is Json, Row { id: Int, name: Text }

fn add_project(worker: FieldWorker, edit tx: Tx, new: NewProject) -> Created<Added> {
  added = tx.execute_one<Added>("""
    insert into {access.projects_for(worker)} (name) values ({new.name})
    on conflict (name) do nothing returning id
    """)
  Created(added else fail error.conflict("a project already has that name", code: "name_taken"))
}

fn list_projects(_: AnyRole, paging: Paging) -> Page<Project> {
  db.page<Project>(access.projects(), "id", paging.page())
}

// Fails with 404 if there's no such project.
pub fn require_known(edit tx: Tx, id: Int) {
  _ = error.found(tx.find<Project>(access.projects(), id))
}
