// Each withdrawal's saved list of the placements that it affects. A list is made when its
// withdrawal is recorded, and added to when a correction shows that more is affected. Nothing is
// taken off it.
import json { Json }
import sql { Row }
import time { Date }
import server/db { Tx }
import ./access
import ./consent { Person, Use, Withdrawal }
import ./fields
import ./impact { Showing }
import ./publications
import ./records

// A withdrawal as it was saved.
pub data Recorded is Json, Row {
  id: Int,
  person_id: Int,
  uses: List<Use>,
  withdrawn_on: Date,
  recorded_by: Int,
}

// Adds to the withdrawal's list the placements that it affects today.
pub fn list_affected(edit tx: Tx, withdrawal_id: Int, person: Person, withdrawal: Withdrawal) {
  // What's saved is exactly the affected placements, among those that were found to show the
  // person.
  claim before save_list(_, saved_id, ids) {
    saved_id == withdrawal_id
      and last find_showings(person_id: person.id) returned showings
      and last fields.today returned today
      and every id: Int {
        ids.has(id) == impact.is_listed(id, person, withdrawal, showings, today)
      }
  }

  claim if succeeds { save_list returned _ }

  showings = find_showings(edit tx, person.id)
  save_list(edit tx, withdrawal_id, impact.affected(person, withdrawal, showings, fields.today()))
}

// Call this when these people turn out to be in more items than was known, or to have fewer
// consents that count.
pub fn update_lists(edit tx: Tx, people: [Int]) {
  claim before list_affected(_, withdrawal_id, person, withdrawal) {
    last find_withdrawals(people: people) returned earlier
      and last records.load_people returned loaded
      and loaded.get(person.id) is some(found)
      and identical(found, person)
      and any recorded in earlier {
        recorded.id == withdrawal_id
          and recorded.person_id == person.id
          and recorded.uses == withdrawal.uses
          and recorded.withdrawn_on == withdrawal.withdrawn_on
      }
  }

  claim if succeeds {
    last find_withdrawals(people: people) returned earlier
      and every recorded in earlier { list_affected(withdrawal_id: recorded.id) returned _ }
  }

  earlier = find_withdrawals(edit tx, people)
  loaded = records.load_people(edit tx, people)
  for recorded in earlier {
    person = loaded.get(recorded.person_id) else panic("a foreign key keeps the person")
    withdrawal = Withdrawal { withdrawn_on: recorded.withdrawn_on, uses: recorded.uses }
    list_affected(edit tx, recorded.id, person, withdrawal)
  }
}

pub spec fn has_updated_lists_of(person: Int) -> Bool {
  any update_lists(_, updated) returned _ { updated.has(person) }
}

// ## Statements
// The claims above can't see into these, so keep each to one that does just what its name says.

fn find_withdrawals(edit tx: Tx, people: [Int]) -> List<Recorded> {
  tx.all<Recorded>("select * from {access.withdrawals()} where person_id = any({people})")
}

fn find_showings(edit tx: Tx, person_id: Int) -> List<Showing> {
  tx.all<Showing>("""
    select id, person_id, uses, ends_on
    from {publications.placements()} join {access.appearances()} using (item_id)
    where person_id = {person_id} and not is_removed
    """)
}

fn save_list(edit tx: Tx, withdrawal_id: Int, ids: Set<Int>) {
  tx.execute("""
    insert into {access.affected_for_listing()} (withdrawal_id, placement_id)
    select {withdrawal_id}, unnest({ids.keys()}::bigint[]) on conflict do nothing
    """)
}
