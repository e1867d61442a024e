// Completes the withdrawals' lists at each start, before the server serves. Another version may
// have saved them by other rules, and may have run since this one last did.
import time { Date }
import server/db
import ./access
import ./fields
import ./publications
import ./withdrawal_lists { has_updated_lists_of, update_lists }

// Each batch is a transaction, which has to be short, since other copies may be serving.
const people_per_batch = 100

// If this is cut short, the next start does the rest.
pub fn complete_lists() {
  claim if succeeds {
    last find_people_with_unlisted returned people
      and every person in people { has_updated_lists_of(person) }
  }

  found = find_people_with_unlisted(fields.today())
  for batch in found.chunks(people_per_batch) {
    invariant every person in found {
      has_updated_lists_of(person) or any later in _rest.remaining() { later.has(person) }
    }

    db.transaction(tx => update_lists(edit tx, batch))
  }
}

// Finds who is on a current or an overdue page for a use that they withdrew, where that withdrawal
// doesn't list it. They may have agreed again, which is for `impact.affected` to judge.
fn find_people_with_unlisted(today: Date) -> List<Int> {
  db.all<Int>("""
    select distinct person_id
    from {access.withdrawals()} join {access.appearances()} using (person_id)
      join {publications.current_or_overdue(today)} using (item_id)
    where placement.uses && withdrawal.uses
      and not exists (
        select 1 from {access.affected()}
        where affected.withdrawal_id = withdrawal.id and affected.placement_id = placement.id)
    """)
}
