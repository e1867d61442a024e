// Whom field workers should visit, to get the consents that hold up a renewal.
import json { Json }
import ./consent { Use }
import ./flags { Standing }

// `placements` is how many this person holds up.
pub data Visit is Json { person_id: Int, uses: List<Use>, placements: Int }

// Those who hold up the most come first, and then the lowest id.
pub fn plan(blocked: [Standing]) -> List<Visit> {
  var by_person = Map<Int, Visit>()
  for standing in blocked {
    // It has to be replaced, whatever the others in it sign.
    if standing.lacks.any(gap => gap.reason == :withdrawn) { continue }

    for person_id, gaps in standing.lacks.group_by(gap => gap.person_id) {
      edit visit = by_person.get_or_insert(person_id, Visit { person_id, uses: [], placements: 0 })
      visit.uses = consent.each_once(visit.uses + gaps.map(gap => gap.use))
      visit.placements += 1
    }
  }

  by_person.values().sorted_by(visit => (-visit.placements, visit.person_id))
}
