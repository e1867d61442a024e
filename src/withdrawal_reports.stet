// Shows the withdrawals, and how the placements on each one's list stand today.
import error
import json { Json }
import server/db { Page, Tx }
import server/http { Created }
import server/verbs { Verbs }
import ./access { AnyRole }
import ./fields { Paging }
import ./flags { Portion, Standing }
import ./publications
import ./withdrawal_lists { Recorded }

pub fn add_routes(edit router: http.Router<Text>) {
  router.read("GET /withdrawals", list_withdrawals)
  router.query("GET /withdrawals/:id", show_withdrawal)
}

// A placement stays in `affected` after it's been dealt with, and its status says how.
pub data Report is Json { withdrawal: Recorded, affected: List<Standing>, next: Text? }

fn report(edit tx: Tx, id: Int, portion: Portion) -> Report {
  withdrawal = error.found(tx.find<Recorded>(access.withdrawals(), id))
  placements = publications.placements().where("""
    id in (select affected.placement_id from {access.affected()} where affected.withdrawal_id = {id})
    """)
  page = flags.list(edit tx, placements, portion, _ => true)
  Report { withdrawal, affected: page.items, next: page.next }
}

// This runs after the commit, so a withdrawal is saved even if its report can't be made.
pub fn show_added(_: AnyRole, edit tx: Tx, id: Int) -> Created<Report>? {
  Created(report(edit tx, id, Portion {}))
}

fn show_withdrawal(_: AnyRole, edit tx: Tx, id: Int, portion: Portion) -> Report {
  report(edit tx, id, portion)
}

data PersonFilter is http.Query { person_id: Int? = none }

fn list_withdrawals(_: AnyRole, filter: PersonFilter, paging: Paging) -> Page<Recorded> {
  var rows = access.withdrawals()
  if filter.person_id is some(id) { rows = rows.where("person_id = {id}") }
  db.page<Recorded>(rows, "id desc", paging.page())
}
