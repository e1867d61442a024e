// The people in photos and quotations, and their guardians. Only field workers see these records.
import error
import json { Json }
import sql { Row }
import time { Date }
import server/db { Page, Tx }
import server/http { Created }
import server/row
import server/verbs { Verbs }
import ./access { FieldWorker }
import ./consent
import ./fields { Added, Day, Name, Paging }
import ./phrases { Phrase }

pub fn add_routes(edit router: http.Router<Text>) {
  router.change("POST /people", add_person)
  router.read("GET /people", list_people)
  router.query("GET /people/:id", show_person)
  router.change("PUT /people/:id/guardians/:guardian_id", add_guardian)
}

pub data NewPerson is Json { name: Name, born_on: Day }

pub fn NewPerson.validate(self) {
  error.check(@born_on <= fields.today(), "born_on is in the future")
}

data Identity is Json, Row { id: Int, name: Text, born_on: Date }

fn add_person(worker: FieldWorker, edit tx: Tx, new: NewPerson) -> Created<Added> {
  new.validate()
  Created(row.required(tx.execute_one<Added>("""
    insert into {access.people_for(worker)} (name, born_on) values ({new.name}, {new.born_on})
    returning id
    """)))
}

data NameFilter is http.Query { name: Name? = none }

fn list_people(worker: FieldWorker, filter: NameFilter, paging: Paging) -> Page<Identity> {
  everyone = access.people_for(worker)
  name = filter.name else return db.page<Identity>(everyone, "id", paging.page())

  phrase = Phrase(name)
  var page = db.page<Identity>(everyone.where("name ~ {phrase.pattern()}"), "id", paging.page())
  page.items.retain(person => phrase.matches(person.name))
  page
}

data PersonView is Json { id: Int, name: Text, born_on: Date, guardians: List<Identity> }

fn show_person(worker: FieldWorker, edit tx: Tx, id: Int) -> PersonView {
  person = find(edit tx, worker, id)
  guardians = tx.all<Identity>("""
    select * from {access.people_for(worker)}
    where id in (select guardian_id from {access.guardianships_for(worker)} where child_id = {id})
    order by id
    """)
  PersonView { id, name: person.name, born_on: person.born_on, guardians }
}

fn find(edit tx: Tx, worker: FieldWorker, id: Int) -> Identity {
  error.found(tx.find<Identity>(access.people_for(worker), id))
}

// The person needn't still be a child, since a form from their childhood may be entered late.
fn add_guardian(worker: FieldWorker, edit tx: Tx, id: Int, guardian_id: Int) {
  (child, guardian) = (find(edit tx, worker, id), find(edit tx, worker, guardian_id))
  if guardian.id == child.id or consent.is_child(guardian.born_on, fields.today()) {
    fail error.conflict("a guardian has to be another person, who is adult", code: "unfit_guardian")
  }

  tx.execute("""
    insert into {access.guardianships_for(worker)} (child_id, guardian_id)
    values ({child.id}, {guardian.id}) on conflict do nothing
    """)
}
