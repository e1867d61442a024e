// Whether everyone in an item has consented to what an editor means to do with it.
import json { Json }
import time { Date }
import ./consent { Person, Reason, Use, has_consented, has_withdrawn }

// The intended uses, and the publication's end date.
pub data Purpose { uses: List<Use>, through: Date }

// Returns the uses that go on after a placement's end date, until it's taken down. A web page
// doesn't vanish by itself, but print stops.
pub fn lasting_uses(uses: [Use]) -> List<Use> {
  claim every use: Use {
    result.has(use) == (uses.has(:web) and uses.has(use) and use != :print)
  }

  if uses.has(:web) { uses.filter(use => use != :print) } else { [] }
}

// One consent that's lacking.
pub data Gap is Json { person_id: Int, use: Use, reason: Reason }

pub spec fn is_cleared(people: [Person], purpose: Purpose) -> Bool {
  every person in people {
    every use in purpose.uses { has_consented(person, use, purpose.through) }
  }
}

// How many of the uses this person hasn't agreed to. A use that's asked for twice counts once.
pub spec fn count_lacking(person: Person, purpose: Purpose) -> Int {
  Use.all.count(use => purpose.uses.has(use) and not has_consented(person, use, purpose.through))
}

spec fn has_no_repeat(found: [Gap]) -> Bool {
  every j in 0..found.size {
    every i in 0..j {
      found[i].person_id != found[j].person_id or found[i].use != found[j].use
    }
  }
}

// Returns the consents that these people lack. An item is cleared if there are none.
pub fn gaps(people: [Person], purpose: Purpose) -> List<Gap> {
  claim result.is_empty() == is_cleared(people, purpose)

  // Each gap is real, and none is left out. So if there's just one, that consent is all it takes.
  claim every gap in result {
    purpose.uses.has(gap.use) and any person in people {
      person.id == gap.person_id
        and not has_consented(person, gap.use, purpose.through)
        and (gap.reason == :withdrawn) == has_withdrawn(person, gap.use)
    }
  }

  claim every person in people {
    every use in purpose.uses {
      has_consented(person, use, purpose.through)
        or any gap in result { gap.person_id == person.id and gap.use == use }
    }
  }

  // There are just as many gaps as lacking consents, so an item that lacks one has exactly one.
  claim result.size == people.sum(person => count_lacking(person, purpose))

  // No gap is given twice, unless a person is.
  claim if every j in 0..people.size {
    every i in 0..j { people[i].id != people[j].id }
  } {
    has_no_repeat(result)
  }

  var found = List<Gap>()
  for person in people { found.append(gaps_of(person, purpose)) }
  found
}

fn gaps_of(person: Person, purpose: Purpose) -> List<Gap> {
  claim every gap in result {
    gap.person_id == person.id
      and purpose.uses.has(gap.use)
      and not has_consented(person, gap.use, purpose.through)
      and (gap.reason == :withdrawn) == has_withdrawn(person, gap.use)
  }

  claim every use in purpose.uses {
    has_consented(person, use, purpose.through) or any gap in result { gap.use == use }
  }

  claim result.size == count_lacking(person, purpose)
  claim has_no_repeat(result)

  consent.each_once(purpose.uses).filter_map(use => {
    Gap { person_id: person.id, use, reason: try person.missing(use, purpose.through) }
  })
}
