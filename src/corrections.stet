// Field workers' corrections to the records. No clearance is stored, so each takes effect at once,
// and a placement that's no longer cleared is flagged. Withdrawals' lists are stored, so each
// correction has to update those of the people whom it touches.
import error
import json { Json }
import server/db { Tx }
import server/http
import server/verbs { Verbs }
import ./access { FieldWorker }
import ./items { Cast, Item }
import ./people { NewPerson }
import ./withdrawal_lists { has_updated_lists_of }

pub fn add_routes(edit router: http.Router<Text>) {
  router.change("PUT /items/:id/people", correct_cast)
  router.change("PUT /people/:id", correct_person)
  router.change("DELETE /people/:id/guardians/:guardian_id", remove_guardian)
}

data NewCast is Json { people: Cast }

fn correct_cast(worker: FieldWorker, edit tx: Tx, id: Int, new: NewCast) {
  claim if succeeds { withdrawal_lists.update_lists returned _ }

  item = error.found(tx.find<Item>(items.all(), id))
  tx.execute("delete from {access.appearances_for(worker)} where item_id = {id}")
  items.add_people(edit tx, worker, id, item.kind, new.people)

  // Someone who was overlooked may have withdrawn already.
  withdrawal_lists.update_lists(edit tx, new.people.filter(person => not item.people.has(person)))
}

fn correct_person(worker: FieldWorker, edit tx: Tx, id: Int, new: NewPerson) {
  claim if succeeds { has_updated_lists_of(id) }

  new.validate()
  tx.must_change("""
    update {access.people_for(worker)} set name = {new.name}, born_on = {new.born_on}
    where id = {id}
    """)

  // If they turn out to have been a child, what they signed for others stops counting too.
  wards =
    tx.all<Int>("select child_id from {access.guardianships_for(worker)} where guardian_id = {id}")
  withdrawal_lists.update_lists(edit tx, wards + [id])
}

// The consents that this guardian gave stop counting.
fn remove_guardian(worker: FieldWorker, edit tx: Tx, id: Int, guardian_id: Int) {
  claim if succeeds { has_updated_lists_of(id) }

  tx.must_change("""
    delete from {access.guardianships_for(worker)}
    where child_id = {id} and guardian_id = {guardian_id}
    """)
  withdrawal_lists.update_lists(edit tx, [id])
}
