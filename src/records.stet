// Loads what the rules need to know about people, for any caller. It only gives out a name whose
// owner has agreed to that, so an editor's routes can use it.
import error
import json { Json }
import sql { Row }
import time { Date }
import server/db { Tx }
import ./access
import ./clearance { Gap, Purpose, count_lacking }
import ./consent { Consent, Guardian, Person, Use, Withdrawal, has_consented, has_withdrawn }
import ./items { Item }

data Birth is Row { id: Int, born_on: Date }
data GuardianRow is Row { child_id: Int, guardian: Guardian }
data ConsentRow is Row { person_id: Int, consent: Consent }
data WithdrawalRow is Row { person_id: Int, withdrawal: Withdrawal }

// An id that's nobody's is left out.
pub fn load_people(edit tx: Tx, ids: [Int]) -> Map<Int, Person> {
  claim if succeeds {
    every id, person in result { person.id == id }
  }

  births = tx.all<Birth>("select id, born_on from {access.all_people()} where id = any({ids})")
  var people = Map.of(births, birth => (birth.id, Person { id: birth.id, born_on: birth.born_on }))

  guardians = tx.all<GuardianRow>("""
    select child_id, person.id, person.born_on
    from {access.all_guardianships()} join {access.all_people()} on person.id = guardian_id
    where child_id = any({ids})
    """)
  for found in guardians {
    edit child = people.get(found.child_id) else panic("a foreign key keeps the child")
    child.guardians.push(found.guardian)
  }

  consents = tx.all<ConsentRow>("""
    select person_id, given_by, given_on, last_day, uses from {access.all_consents()}
    where person_id = any({ids})
    """)
  for found in consents {
    edit person = people.get(found.person_id) else panic("a foreign key keeps the person")
    person.consents.push(found.consent)
  }

  withdrawals = tx.all<WithdrawalRow>("""
    select person_id, withdrawn_on, uses from {access.withdrawals()} where person_id = any({ids})
    """)
  for found in withdrawals {
    edit person = people.get(found.person_id) else panic("a foreign key keeps the person")
    person.withdrawals.push(found.withdrawal)
  }

  people
}

// Fails with 404 if there's no such person.
pub fn person(edit tx: Tx, id: Int) -> Person {
  claim if succeeds { result.id == id }

  var people = load_people(edit tx, [id])
  error.found(people.swap_remove(id))
}

// Everyone who appears in some items.
pub type People { by_id: Map<Int, Person> }
  claim every id, person in @by_id { person.id == id }

// Any item may be a crowd, so a caller gives `people_in` only this many at once.
pub const items_per_load = 100

pub fn people_in(edit tx: Tx, shown: [Item]) -> People {
  ids = Set.of(shown.flat_map(item => item.people))
  People { by_id: load_people(edit tx, ids.keys()) }
}

// The record of the person with this id is here, and covers the use.
pub spec fn People.has_consent(self, id: Int, use: Use, through: Date) -> Bool {
  @by_id.get(id) is some(person) and person.id == id and has_consented(person, use, through)
}

// Everyone in the item has agreed to every intended use, through the end date.
pub spec fn People.clears(self, item: Item, purpose: Purpose) -> Bool {
  every id in item.people {
    every use in purpose.uses { @has_consent(id, use, purpose.through) }
  }
}

// Someone in the item has withdrawn an intended use, and hasn't agreed to it again.
pub spec fn People.has_withdrawn_from(self, item: Item, purpose: Purpose) -> Bool {
  any id in item.people {
    @by_id.get(id) is some(person) and any use in purpose.uses { has_withdrawn(person, use) }
  }
}

// Their record is here, and doesn't have a withdrawal as their last word on the use.
pub spec fn People.may_ask(self, id: Int, use: Use) -> Bool {
  @by_id.get(id) is some(person) and not has_withdrawn(person, use)
}

// How many consents the item lacks, where one consent is one use from one person.
pub spec fn People.count_lacking(self, item: Item, purpose: Purpose) -> Int {
  item.people.sum(id => if @by_id.get(id) is some(person) {
    count_lacking(person, purpose)
  } else {
    0
  })
}

// The item has to be one of those that these people were loaded for.
pub fn People.gaps(self, item: Item, purpose: Purpose) -> List<Gap> {
  claim result.is_empty() == @clears(item, purpose)
  claim result.size == @count_lacking(item, purpose)
  claim every gap in result {
    item.people.has(gap.person_id)
      and purpose.uses.has(gap.use)
      and not @has_consent(gap.person_id, gap.use, purpose.through)
  }

  claim (any gap in result { gap.reason == :withdrawn }) == @has_withdrawn_from(item, purpose)
  claim every gap in result { gap.reason == :withdrawn or @may_ask(gap.person_id, gap.use) }

  people = item.people.map(id => @by_id.get(id) else panic("the item's people were loaded"))
  clearance.gaps(people, purpose)
}

pub data Named is Json, Row { person_id: Int, name: Text }

// Returns the names of those who may be named, if the purpose asks for names.
pub fn People.consented_names(self, edit tx: Tx, purpose: Purpose) -> Map<Int, Named> {
  if not purpose.uses.has(:name) { return Map() }

  ids = @by_id.filter_map((id, who) => {
    if who.missing(:name, purpose.through) is none { id } else { none }
  })

  Map.of(find_names(edit tx, ids), named => (named.person_id, named))
}

// A claim in main.stet says whose names this may be asked for, so no other statement here should
// read one.
fn find_names(edit tx: Tx, ids: [Int]) -> List<Named> {
  tx.all<Named>("select id as person_id, name from {access.all_people()} where id = any({ids})")
}
