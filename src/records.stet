// Loads what the rules need to know about people, for any caller. It never reads a name, so all
// that it returns may feed a reply to an editor.
import error
import sql { Row }
import time { Date }
import server/db { Tx }
import ./access
import ./consent { Consent, Guardian, Person }

data Birth is Row { id: Int, born_on: Date }
data GuardianRow is Row { child_id: Int, guardian: Guardian }
data ConsentRow is Row { person_id: Int, consent: Consent }

// An id that's nobody's is left out.
fn load_people(edit tx: Tx, ids: [Int]) -> Map<Int, Person> {
  births = tx.all<Birth>("select id, born_on from {access.all_people()} where id = any({ids})")
  var people = Map.of(births, birth => (birth.id, Person { id: birth.id, born_on: birth.born_on }))

  guardians = tx.all<GuardianRow>("""
    select child_id, person.id, person.born_on
    from {access.all_guardianships()} join {access.all_people()} on person.id = guardian_id
    where child_id = any({ids})
    """)
  for found in guardians {
    edit child = people.get(found.child_id) else panic("a foreign key keeps the child")
    child.guardians.push(found.guardian)
  }

  consents = tx.all<ConsentRow>("""
    select person_id, given_by, given_on, last_day, uses from {access.all_consents()}
    where person_id = any({ids})
    """)
  for found in consents {
    edit person = people.get(found.person_id) else panic("a foreign key keeps the person")
    person.consents.push(found.consent)
  }

  people
}

// Fails with 404 if there's no such person.
pub fn person(edit tx: Tx, id: Int) -> Person {
  var people = load_people(edit tx, [id])
  error.found(people.swap_remove(id))
}
