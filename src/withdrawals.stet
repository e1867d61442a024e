// Withdrawals of consent. Whoever hears of one may record it, in any role and with no paperwork.
import json { Json }
import sql { Row }
import time { Date }
import server/db { Page, Tx }
import server/http { Created, SignedIn }
import server/row
import server/verbs { Verbs }
import ./access
import ./consent { Use }
import ./fields { Paging, Uses }
import ./records

pub fn add_routes(edit router: http.Router<Text>) {
  router.change_then("POST /people/:id/withdrawals", withdraw, show_added)
  router.read("GET /withdrawals", list_withdrawals)
}

data NewWithdrawal is Json { uses: Uses = copy Use.all }

data Recorded is Json, Row {
  id: Int,
  person_id: Int,
  uses: List<Use>,
  withdrawn_on: Date,
  recorded_by: Int,
}

fn withdraw(
  caller: SignedIn<Text>,
  edit tx: Tx,
  id: Int,
  new: NewWithdrawal,
) -> http.Noted<db.NoNote, Int> {
  var person = records.person(edit tx, id)
  withdrawal = person.withdraw(new.uses, fields.today())
  withdrawal_id = row.required(tx.execute_one<Int>("""
    insert into {access.withdrawals_for(caller)} (person_id, uses, withdrawn_on, recorded_by)
    values ({id}, {withdrawal.uses}::text[], {withdrawal.withdrawn_on}, {access.account_id(caller)})
    returning id
    """))
  http.Noted { note: (), reply: withdrawal_id }
}

fn show_added(_: SignedIn<Text>, edit tx: Tx, id: Int) -> Created<Recorded>? {
  Created(try tx.find<Recorded>(access.withdrawals(), id))
}

data PersonFilter is http.Query { person_id: Int? = none }

fn list_withdrawals(_: SignedIn<Text>, filter: PersonFilter, paging: Paging) -> Page<Recorded> {
  var rows = access.withdrawals()
  if filter.person_id is some(id) { rows = rows.where("person_id = {id}") }
  db.page<Recorded>(rows, "id desc", paging.page())
}
