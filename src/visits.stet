// Whom field workers should visit, to get the consents that hold up a renewal.
import json { Json }
import ./consent { Use }
import ./flags { Standing }

// `placements` is how many this person holds up.
pub data Visit is Json { person_id: Int, uses: List<Use>, placements: Int }

// This person lacks a consent in the placement, and nobody has withdrawn from it.
spec fn holds_up(person_id: Int, standing: Standing) -> Bool {
  (any gap in standing.lacks { gap.person_id == person_id })
    and every gap in standing.lacks { gap.reason != :withdrawn }
}

spec fn is_needed(person_id: Int, use: Use, blocked: [Standing]) -> Bool {
  any standing in blocked {
    holds_up(person_id, standing)
      and any gap in standing.lacks { gap.person_id == person_id and gap.use == use }
  }
}

// Those who hold up the most come first, and then the lowest id.
pub fn plan(blocked: [Standing]) -> List<Visit> {
  claim every visit in result {
    every use: Use {
      visit.uses.has(use) == is_needed(visit.person_id, use, blocked)
    }
  }

  claim every visit in result {
    visit.placements == blocked.count(standing => holds_up(visit.person_id, standing))
  }

  claim every standing in blocked {
    every gap in standing.lacks {
      if holds_up(gap.person_id, standing) {
        any visit in result { visit.person_id == gap.person_id }
      }
    }
  }

  needed = needed_consents(blocked)
  visits = count_held_up(blocked).map((person_id, placements) => {
    Visit { person_id, uses: Use.all.filter(use => needed.has((person_id, use))), placements }
  })

  visits.sorted_by(visit => (-visit.placements, visit.person_id))
}

// No signature from anyone else in it would help.
fn must_be_replaced(standing: Standing) -> Bool {
  standing.lacks.any(gap => gap.reason == :withdrawn)
}

// Each is a person's id and a use.
fn needed_consents(blocked: [Standing]) -> Set<(Int, Use)> {
  claim every id: Int {
    every use: Use { result.has((id, use)) == is_needed(id, use, blocked) }
  }

  var needed = Set<(Int, Use)>()
  for standing in blocked {
    if must_be_replaced(standing) { continue }
    needed.extend(standing.lacks.map(gap => (gap.person_id, gap.use)))
  }

  needed
}

// Returns how many placements each person holds up, by their id.
fn count_held_up(blocked: [Standing]) -> Map<Int, Int> {
  claim every id: Int {
    (result.get(id) else 0) == blocked.count(standing => holds_up(id, standing))
  }

  claim every standing in blocked {
    every gap in standing.lacks {
      if holds_up(gap.person_id, standing) { result.has(gap.person_id) }
    }
  }

  var counts = Map<Int, Int>()
  for at, standing in blocked {
    invariant every id: Int {
      (counts.get(id) else 0) == blocked[..at].count(each => holds_up(id, each))
    }

    if must_be_replaced(standing) { continue }
    count_each(edit counts, Set.of(standing.lacks.map(gap => gap.person_id)))
  }

  counts
}

fn count_each(edit counts: Map<Int, Int>, people: Set<Int>) {
  claim every id: Int {
    (counts.get(id) else 0) == ((old counts).get(id) else 0) + if people.has(id) { 1 } else { 0 }
  }

  for person in people {
    invariant every id: Int {
      (counts.get(id) else 0)
        == ((old counts).get(id) else 0) + if people.has(id) and not _rest.has(id) { 1 } else { 0 }
    }

    counts.get_or_insert(person, 0) += 1
  }
}
