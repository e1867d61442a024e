// Whether everyone in an item has consented to what an editor means to do with it.
import json { Json }
import time { Date }
import ./consent { Person, Reason, Use, has_consented }

// The intended uses, and the publication's end date.
pub data Purpose { uses: List<Use>, through: Date }

// One consent that's lacking.
pub data Gap is Json { person_id: Int, use: Use, reason: Reason }

pub spec fn is_cleared(people: [Person], purpose: Purpose) -> Bool {
  every person in people {
    every use in purpose.uses { has_consented(person, use, purpose.through) }
  }
}

// Returns the consents that these people lack. An item is cleared if there are none.
pub fn gaps(people: [Person], purpose: Purpose) -> List<Gap> {
  claim result.is_empty() == is_cleared(people, purpose)

  // Each gap is real, and none is left out. So if there's just one, that consent is all it takes.
  claim every gap in result {
    purpose.uses.has(gap.use) and any person in people {
      person.id == gap.person_id and not has_consented(person, gap.use, purpose.through)
    }
  }

  claim every person in people {
    every use in purpose.uses {
      has_consented(person, use, purpose.through)
        or any gap in result { gap.person_id == person.id and gap.use == use }
    }
  }

  var found = List<Gap>()
  for person in people { found.append(gaps_of(person, purpose)) }
  found
}

fn gaps_of(person: Person, purpose: Purpose) -> List<Gap> {
  claim every gap in result {
    gap.person_id == person.id
      and purpose.uses.has(gap.use)
      and not has_consented(person, gap.use, purpose.through)
  }

  claim every use in purpose.uses {
    has_consented(person, use, purpose.through) or any gap in result { gap.use == use }
  }

  consent.each_once(purpose.uses).filter_map(use => {
    Gap { person_id: person.id, use, reason: try person.missing(use, purpose.through) }
  })
}
