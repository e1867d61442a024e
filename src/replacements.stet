// Proposes items to put in place of those that are no longer cleared.
//
// There's one search, which is built for speed and only tested, and gives each need a shortlist. A
// proved check then judges each shortlisted item by the records, so that a slip in the search could
// lose a replacement, but could never propose one that isn't cleared.
import sql { Row }
import time { Date }
import server/db { PageRequest, Tx }
import ./access
import ./clearance { Purpose }
import ./consent { Person, Use }
import ./items { Item, Kind }
import ./publications { Placement }
import ./records { People }
import ./sieve

const most_proposed = 3
const first_batch_size = 20

// Where replacements are looked for.
pub data Shelf { project_id: Int, kind: Kind }

// All that a proposal depends on, so placements with equal needs can share one.
pub data Need { shelf: Shelf, publication_id: Int, uses: List<Use>, ends_on: Date }

pub fn need_of(placement: Placement, item: Item) -> Need {
  claim result.uses == placement.uses and result.ends_on == placement.ends_on

  shelf = Shelf { project_id: item.project_id, kind: item.kind }
  Need {
    shelf,
    publication_id: placement.publication_id,
    uses: placement.uses,
    ends_on: placement.ends_on,
  }
}

// Returns, for each need, the newest items on its shelf that are cleared, and that its publication
// doesn't have already.
pub fn propose(edit tx: Tx, needs: [Need]) -> Map<Need, List<Item>> {
  shortlists = find_shortlists(edit tx, needs)
  check_shortlists(edit tx, shortlists)
}

// ## The search

// The ids of the items that were found for each need, newest first.
type Shortlists = Map<Need, List<Int>>

fn find_shortlists(edit tx: Tx, needs: [Need]) -> Shortlists {
  var shortlists = Map.of(needs, need => (need, List<Int>()))
  for shelf, alike in shortlists.keys().group_by(need => need.shelf) {
    search_shelf(edit tx, shelf, alike, edit shortlists)
  }

  shortlists
}

// For each use, the number of the last day through which some people have all agreed to it. Each is
// at its use's position, `Int(use)`.
data Cover { last_days: [Int; Use.all.size] }

const never_covered = Int.min_value()
const always_covered = Int.max_value()

fn Cover.of(person: Person) -> Cover {
  var last_days = [never_covered; Use.all.size]
  for use in Use.all {
    if person.last_day(use) is some(day) { last_days[Int(use)] = day.day_number() }
  }

  Cover { last_days }
}

fn Cover.shared_by(covers: [Cover]) -> Cover {
  var last_days = [always_covered; Use.all.size]
  for cover in covers {
    for at, edit day in last_days { day = min(day, cover.last_days[at]) }
  }

  Cover { last_days }
}

fn Cover.meets(self, need: Need) -> Bool {
  need.uses.all(use => need.ends_on.day_number() <= @last_days[Int(use)])
}

// A shelf with few cleared items is read to its end, so all of its needs share one pass.
fn search_shelf(edit tx: Tx, shelf: Shelf, needs: [Need], edit shortlists: Shortlists) {
  rows = items.all().where("project_id = {shelf.project_id} and kind = {shelf.kind}")
  var unmet = copy needs, sifting = sieve.start<Cover>(PageRequest { limit: first_batch_size })
  while not unmet.is_empty() {
    // What meets none of these meets no need at all.
    easiest =
      unmet.group_by(need => need.uses).filter_map((_, alike) => alike.min_by(need => need.ends_on))
    batch = sifting.next_batch(edit tx, rows, Cover.of, covers => {
      cover = Cover.shared_by(covers)
      if easiest.any(need => cover.meets(need)) { cover } else { none }
    }) else return

    in_use = find_in_use(edit tx, batch.map(((id, _)) => id))
    unmet.retain(need => {
      edit shortlist = shortlists.get(need) else panic("each need has an entry")
      for (item_id, cover) in batch {
        if not cover.meets(need) { continue }
        if in_use.has(InUse { publication_id: need.publication_id, item_id }) { continue }
        shortlist.push(item_id)
        if shortlist.size == most_proposed { return false }
      }

      true
    })
  }
}

// ## The check

// Loads the shortlisted items and their people's records, and returns the items that pass.
fn check_shortlists(edit tx: Tx, shortlists: Shortlists) -> Map<Need, List<Item>> {
  var proposals = Map.of(shortlists.keys(), need => (need, List<Item>()))
  newest_first = Set.of(shortlists.values().join([])).keys().sorted().reversed()
  for ids in newest_first.chunks(records.items_per_load) {
    found = items.find_all(edit tx, ids)
    (people, in_use) = (records.people_in(edit tx, found), find_in_use(edit tx, ids))
    for need, shortlist in shortlists {
      edit proposed = proposals.get(need) else panic("each need has an entry")
      shortlisted = found.filter(item => shortlist.has(item.id))
      proposed.append(keep_suitable(shortlisted, need, people, in_use))
    }
  }

  proposals
}

// The item is cleared for the page that's in need, and its publication doesn't have it already.
spec fn suits(item: Item, need: Need, people: People, in_use: Set<InUse>) -> Bool {
  people.clears(item, Purpose { uses: need.uses, through: need.ends_on })
    and not in_use.has(InUse { publication_id: need.publication_id, item_id: item.id })
}

fn keep_suitable(
  take shortlisted: List<Item>,
  need: Need,
  people: People,
  in_use: Set<InUse>,
) -> List<Item> {
  claim result == (old shortlisted).filter(item => suits(item, need, people, in_use))

  purpose = Purpose { uses: copy need.uses, through: need.ends_on }
  shortlisted.retain(item => {
    not in_use.has(InUse { publication_id: need.publication_id, item_id: item.id })
      and people.gaps(item, purpose).is_empty()
  })

  shortlisted
}

// ## Statements

data InUse is Row { publication_id: Int, item_id: Int }

fn find_in_use(edit tx: Tx, item_ids: [Int]) -> Set<InUse> {
  Set.of(tx.all<InUse>("""
    select publication_id, item_id from {access.placements()}
    where item_id = any({item_ids}) and removed_at is null
    """))
}
