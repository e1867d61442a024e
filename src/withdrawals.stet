// Recording a withdrawal of consent. Whoever hears of one may, in any role and with no paperwork.
import json { Json }
import server/db { Tx }
import server/http
import server/row
import server/verbs { Verbs }
import ./access { AnyRole }
import ./consent { Person, Use, Withdrawal }
import ./fields { Uses }
import ./records
import ./withdrawal_lists { list_affected }
import ./withdrawal_reports

pub fn add_routes(edit router: http.Router<Text>) {
  router.change_then("POST /people/:id/withdrawals", withdraw, withdrawal_reports.show_added)
}

data NewWithdrawal is Json { uses: Uses = copy Use.all }

fn withdraw(
  caller: AnyRole,
  edit tx: Tx,
  id: Int,
  new: NewWithdrawal,
) -> http.Noted<db.NoNote, Int> {
  // It's saved for this person and these uses. It isn't backdated, and no consent on record is
  // dated after it.
  claim before save_withdrawal(_, _, person_id, saved) {
    person_id == id
      and (every use: Use { saved.uses.has(use) == new.uses.has(use) })
      and last fields.today returned today
      and today <= saved.withdrawn_on
      and last records.person(id: id) returned signer
      and every given in signer.consents { given.given_on <= saved.withdrawn_on }
  }

  // Its list is worked out from that person's records.
  claim before list_affected(_, _, listed_person, _) {
    last records.person returned loaded
      and identical(listed_person, Person { ..loaded, withdrawals: listed_person.withdrawals })
  }

  // The reply is about the withdrawal that was saved, whose list has been worked out.
  claim if succeeds {
    last save_withdrawal(withdrawal: saved) returned saved_id
      and result.reply == saved_id
      and any list_affected(_, listed_id, listed_person, listed) returned _ {
        listed_id == saved_id and listed_person.id == id and listed == saved
      }
  }

  var person = records.person(edit tx, id)
  withdrawal = person.withdraw(new.uses, fields.today())
  withdrawal_id = save_withdrawal(edit tx, caller, id, withdrawal)
  list_affected(edit tx, withdrawal_id, person, withdrawal)
  http.Noted { note: (), reply: withdrawal_id }
}

// The claims above can't see into the statement, so keep this to one that saves its arguments as
// they are.
fn save_withdrawal(edit tx: Tx, caller: AnyRole, person_id: Int, withdrawal: Withdrawal) -> Int {
  row.required(tx.execute_one<Int>("""
    insert into {access.withdrawals_for(caller)} (person_id, uses, withdrawn_on, recorded_by)
    values ({person_id}, {withdrawal.uses}::text[], {withdrawal.withdrawn_on},
      {caller.account_id})
    returning id
    """))
}
