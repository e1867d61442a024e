// Withdrawals of consent. Whoever hears of one may record it, in any role and with no paperwork.
import error
import json { Json }
import sql { Row }
import time { Date }
import server/db { Page, Tx }
import server/http { Created }
import server/row
import server/verbs { Verbs }
import ./access { AnyRole }
import ./consent { Person, Use, Withdrawal }
import ./fields { Paging, Uses }
import ./flags { Portion, Standing }
import ./impact { Showing }
import ./publications
import ./records

pub fn add_routes(edit router: http.Router<Text>) {
  router.change_then("POST /people/:id/withdrawals", withdraw, show_added)
  router.read("GET /withdrawals", list_withdrawals)
  router.query("GET /withdrawals/:id", show_withdrawal)
}

data NewWithdrawal is Json { uses: Uses = copy Use.all }

data Recorded is Json, Row {
  id: Int,
  person_id: Int,
  uses: List<Use>,
  withdrawn_on: Date,
  recorded_by: Int,
}

fn withdraw(
  caller: AnyRole,
  edit tx: Tx,
  id: Int,
  new: NewWithdrawal,
) -> http.Noted<db.NoNote, Int> {
  // It's saved for this person and these uses. It isn't backdated, and no consent on record is
  // dated after it.
  claim before save_withdrawal(_, _, person_id, saved) {
    person_id == id
      and (every use: Use { saved.uses.has(use) == new.uses.has(use) })
      and last fields.today returned today
      and today <= saved.withdrawn_on
      and last records.person(id: id) returned signer
      and every given in signer.consents { given.given_on <= saved.withdrawn_on }
  }

  // Its list is worked out from that person's records.
  claim before list_affected(_, _, listed_person, _) {
    last records.person returned loaded
      and identical(listed_person, Person { ..loaded, withdrawals: listed_person.withdrawals })
  }

  // The reply is about the withdrawal that was saved, whose list has been worked out.
  claim if succeeds {
    last save_withdrawal(withdrawal: saved) returned saved_id
      and result.reply == saved_id
      and any list_affected(_, listed_id, listed_person, listed) returned _ {
        listed_id == saved_id and listed_person.id == id and listed == saved
      }
  }

  var person = records.person(edit tx, id)
  withdrawal = person.withdraw(new.uses, fields.today())
  withdrawal_id = save_withdrawal(edit tx, caller, id, withdrawal)
  list_affected(edit tx, withdrawal_id, person, withdrawal)
  http.Noted { note: (), reply: withdrawal_id }
}

// Adds to the withdrawal's list the placements that it affects today.
fn list_affected(edit tx: Tx, withdrawal_id: Int, person: Person, withdrawal: Withdrawal) {
  // What's saved is exactly the affected placements, among those that were found to show the
  // person.
  claim before save_list(_, saved_id, ids) {
    saved_id == withdrawal_id
      and last find_showings(person_id: person.id) returned showings
      and last fields.today returned today
      and every id: Int {
        ids.has(id) == impact.is_listed(id, person, withdrawal, showings, today)
      }
  }

  claim if succeeds { save_list returned _ }

  showings = find_showings(edit tx, person.id)
  save_list(edit tx, withdrawal_id, impact.affected(person, withdrawal, showings, fields.today()))
}

// Call this when these people turn out to be in more items than was known, or to have fewer
// consents that count.
pub fn update_lists(edit tx: Tx, people: [Int]) {
  claim before list_affected(_, withdrawal_id, person, withdrawal) {
    last find_withdrawals(people: people) returned earlier
      and last records.load_people returned loaded
      and loaded.get(person.id) is some(found)
      and identical(found, person)
      and any recorded in earlier {
        recorded.id == withdrawal_id
          and recorded.person_id == person.id
          and recorded.uses == withdrawal.uses
          and recorded.withdrawn_on == withdrawal.withdrawn_on
      }
  }

  claim if succeeds {
    last find_withdrawals(people: people) returned earlier
      and every recorded in earlier { list_affected(withdrawal_id: recorded.id) returned _ }
  }

  earlier = find_withdrawals(edit tx, people)
  loaded = records.load_people(edit tx, people)
  for recorded in earlier {
    person = loaded.get(recorded.person_id) else panic("a foreign key keeps the person")
    withdrawal = Withdrawal { withdrawn_on: recorded.withdrawn_on, uses: recorded.uses }
    list_affected(edit tx, recorded.id, person, withdrawal)
  }
}

pub spec fn has_updated_lists_of(person: Int) -> Bool {
  any update_lists(_, updated) returned _ { updated.has(person) }
}

// Each batch is a transaction, which has to be short, since other copies may be serving.
const people_per_batch = 100

// Another version may have saved lists by other rules, and may have run since this one last did. So
// this is called at every start. If it's cut short, the next start does the rest.
pub fn complete_lists() {
  claim if succeeds {
    last find_people_with_unlisted returned people
      and every person in people { has_updated_lists_of(person) }
  }

  found = find_people_with_unlisted(fields.today())
  for batch in found.chunks(people_per_batch) {
    invariant every person in found {
      has_updated_lists_of(person) or any later in _rest.remaining() { later.has(person) }
    }

    db.transaction(tx => update_lists(edit tx, batch))
  }
}

// ## Statements
// The claims above can't see into these, so keep each to one that does just what its name says.

fn save_withdrawal(edit tx: Tx, caller: AnyRole, person_id: Int, withdrawal: Withdrawal) -> Int {
  row.required(tx.execute_one<Int>("""
    insert into {access.withdrawals_for(caller)} (person_id, uses, withdrawn_on, recorded_by)
    values ({person_id}, {withdrawal.uses}::text[], {withdrawal.withdrawn_on},
      {caller.account_id})
    returning id
    """))
}

fn find_withdrawals(edit tx: Tx, people: [Int]) -> List<Recorded> {
  tx.all<Recorded>("select * from {access.withdrawals()} where person_id = any({people})")
}

// Finds who is on a current or an overdue page for a use that they withdrew, where that withdrawal
// doesn't list it. They may have agreed again, which is for `impact.affected` to judge.
fn find_people_with_unlisted(today: Date) -> List<Int> {
  db.all<Int>("""
    select distinct person_id
    from {access.withdrawals()} join {access.appearances()} using (person_id)
      join {publications.current_or_overdue(today)} using (item_id)
    where placement.uses && withdrawal.uses
      and not exists (
        select 1 from {access.affected()}
        where affected.withdrawal_id = withdrawal.id and affected.placement_id = placement.id)
    """)
}

fn find_showings(edit tx: Tx, person_id: Int) -> List<Showing> {
  tx.all<Showing>("""
    select id, person_id, uses, ends_on
    from {publications.placements()} join {access.appearances()} using (item_id)
    where person_id = {person_id} and not is_removed
    """)
}

fn save_list(edit tx: Tx, withdrawal_id: Int, ids: Set<Int>) {
  tx.execute("""
    insert into {access.affected_for_listing()} (withdrawal_id, placement_id)
    select {withdrawal_id}, unnest({ids.keys()}::bigint[]) on conflict do nothing
    """)
}

// ## Reports

// A placement stays in `affected` after it's been dealt with, and its status says how.
data Report is Json { withdrawal: Recorded, affected: List<Standing>, next: Text? }

fn report(edit tx: Tx, id: Int, portion: Portion) -> Report {
  withdrawal = error.found(tx.find<Recorded>(access.withdrawals(), id))
  placements = publications.placements().where("""
    id in (select affected.placement_id from {access.affected()} where affected.withdrawal_id = {id})
    """)
  page = flags.list(edit tx, placements, portion, _ => true)
  Report { withdrawal, affected: page.items, next: page.next }
}

// This runs after the commit, so a withdrawal is saved even if its report can't be made.
fn show_added(_: AnyRole, edit tx: Tx, id: Int) -> Created<Report>? {
  Created(report(edit tx, id, Portion {}))
}

fn show_withdrawal(_: AnyRole, edit tx: Tx, id: Int, portion: Portion) -> Report {
  report(edit tx, id, portion)
}

data PersonFilter is http.Query { person_id: Int? = none }

fn list_withdrawals(_: AnyRole, filter: PersonFilter, paging: Paging) -> Page<Recorded> {
  var rows = access.withdrawals()
  if filter.person_id is some(id) { rows = rows.where("person_id = {id}") }
  db.page<Recorded>(rows, "id desc", paging.page())
}
