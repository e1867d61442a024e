// The consent forms that field workers enter. A form is never changed or deleted.
import error
import json { Json }
import sql { Row }
import time { Date }
import server/db { Page, Tx }
import server/http { Created }
import server/row
import server/verbs { Verbs }
import ./access { FieldWorker }
import ./consent { Use }
import ./fields { Added, Day, Name, Paging, Uses }
import ./records

pub fn add_routes(edit router: http.Router<Text>) {
  router.change("POST /people/:id/consents", add_consent)
  router.query("GET /people/:id/consents", list_consents)
}

// `evidence` says where the signed form or the recording is kept.
data NewConsent is Json { given_by: Int, given_on: Day, last_day: Day, uses: Uses, evidence: Name }

fn add_consent(worker: FieldWorker, edit tx: Tx, id: Int, new: NewConsent) -> Created<Added> {
  person = records.person(edit tx, id)
  error.check(new.given_on <= fields.today(), "given_on is in the future")
  error.check(new.given_on >= person.born_on, "given_on is before the person was born")
  error.check(new.last_day >= new.given_on, "last_day is before given_on")
  if not person.accepts_consent_from(new.given_by, new.given_on) {
    fail error.conflict(
      "an adult's consent has to be their own, and a child's has to be from a recorded guardian",
      code: "wrong_giver",
    )
  }

  Created(row.required(tx.execute_one<Added>("""
    insert into {access.consents_for(worker)}
      (person_id, given_by, given_on, last_day, uses, evidence, recorded_by)
    values ({id}, {new.given_by}, {new.given_on}, {new.last_day},
      {consent.each_once(new.uses)}::text[], {new.evidence}, {worker.account_id})
    returning id
    """)))
}

data Form is Json, Row {
  id: Int,
  given_by: Int,
  given_on: Date,
  last_day: Date,
  uses: List<Use>,
  evidence: Text,
  recorded_by: Int,
  recorded_at: Moment,
}

fn list_consents(worker: FieldWorker, edit tx: Tx, id: Int, paging: Paging) -> Page<Form> {
  person = records.person(edit tx, id)
  tx.page<Form>(access.consents_for(worker).where("person_id = {person.id}"), "id", paging.page())
}
