// Withdrawals of consent. Whoever hears of one may record it, in any role and with no paperwork.
import error
import json { Json }
import sql { Row }
import time { Date }
import server/db { Page, Tx }
import server/http { Created, SignedIn }
import server/row
import server/verbs { Verbs }
import ./access
import ./consent { Person, Use, Withdrawal }
import ./fields { Paging, Uses }
import ./flags { Standing }
import ./impact { Showing }
import ./publications { Placement }
import ./records

pub fn add_routes(edit router: http.Router<Text>) {
  router.change_then("POST /people/:id/withdrawals", withdraw, show_added)
  router.read("GET /withdrawals", list_withdrawals)
  router.query("GET /withdrawals/:id", show_withdrawal)
}

data NewWithdrawal is Json { uses: Uses = copy Use.all }

data Recorded is Json, Row {
  id: Int,
  person_id: Int,
  uses: List<Use>,
  withdrawn_on: Date,
  recorded_by: Int,
}

fn withdraw(
  caller: SignedIn<Text>,
  edit tx: Tx,
  id: Int,
  new: NewWithdrawal,
) -> http.Noted<db.NoNote, Int> {
  var person = records.person(edit tx, id)
  withdrawal = person.withdraw(new.uses, fields.today())
  withdrawal_id = row.required(tx.execute_one<Int>("""
    insert into {access.withdrawals_for(caller)} (person_id, uses, withdrawn_on, recorded_by)
    values ({id}, {withdrawal.uses}::text[], {withdrawal.withdrawn_on}, {access.account_id(caller)})
    returning id
    """))
  list_affected(edit tx, withdrawal_id, person, withdrawal)
  http.Noted { note: (), reply: withdrawal_id }
}

// Adds to the withdrawal's list the placements that it affects today.
fn list_affected(edit tx: Tx, withdrawal_id: Int, person: Person, withdrawal: Withdrawal) {
  showings = tx.all<Showing>("""
    select id, person_id, uses, ends_on
    from {publications.placements()} join {access.appearances()} using (item_id)
    where person_id = {person.id} and not is_removed
    """)
  ids = impact.affected(person, withdrawal, showings, fields.today()).keys()
  tx.execute("""
    insert into {access.affected()} (withdrawal_id, placement_id)
    select {withdrawal_id}, unnest({ids}::bigint[]) on conflict do nothing
    """)
}

// Call this when these people turn out to be in more items than was known, or to have fewer
// consents that count.
pub fn update_lists(edit tx: Tx, people: [Int]) {
  earlier = tx.all<Recorded>("select * from {access.withdrawals()} where person_id = any({people})")
  for recorded in earlier {
    withdrawal = Withdrawal { withdrawn_on: recorded.withdrawn_on, uses: recorded.uses }
    list_affected(edit tx, recorded.id, records.person(edit tx, recorded.person_id), withdrawal)
  }
}

// A placement stays in `affected` after it's been dealt with, and its status says how.
data Report is Json { withdrawal: Recorded, affected: List<Standing> }

fn report(edit tx: Tx, id: Int) -> Report {
  withdrawal = error.found(tx.find<Recorded>(access.withdrawals(), id))
  placements = tx.all<Placement>("""
    select * from {publications.placements()}
    where id in (select placement_id from {access.affected()} where withdrawal_id = {id})
    order by id
    """)
  var affected = flags.assess(edit tx, placements)
  flags.add_replacements(edit tx, edit affected)
  Report { withdrawal, affected }
}

// This runs after the commit, so a withdrawal is saved even if its report can't be made.
fn show_added(_: SignedIn<Text>, edit tx: Tx, id: Int) -> Created<Report>? {
  Created(report(edit tx, id))
}

fn show_withdrawal(_: SignedIn<Text>, edit tx: Tx, id: Int) -> Report { report(edit tx, id) }

data PersonFilter is http.Query { person_id: Int? = none }

fn list_withdrawals(_: SignedIn<Text>, filter: PersonFilter, paging: Paging) -> Page<Recorded> {
  var rows = access.withdrawals()
  if filter.person_id is some(id) { rows = rows.where("person_id = {id}") }
  db.page<Recorded>(rows, "id desc", paging.page())
}
