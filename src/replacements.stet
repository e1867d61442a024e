// Proposes items to put in place of those that are no longer cleared.
import sql { Row }
import time { Date }
import server/db { Tx }
import ./access
import ./clearance { Purpose }
import ./consent { Use }
import ./items { Item, Kind }
import ./publications { Placement }
import ./records { People }

const most_proposed = 3
const batch_size = 20

// Where replacements are looked for.
pub data Shelf { project_id: Int, kind: Kind, uses: List<Use> }

// All that a proposal depends on, so placements with equal needs can share one.
pub data Need { shelf: Shelf, publication_id: Int, ends_on: Date }

pub fn need_of(placement: Placement, item: Item) -> Need {
  claim result.shelf.uses == placement.uses and result.ends_on == placement.ends_on

  shelf = Shelf { project_id: item.project_id, kind: item.kind, uses: placement.uses }
  Need { shelf, publication_id: placement.publication_id, ends_on: placement.ends_on }
}

// Returns, for each need, the newest items on its shelf that are cleared, and that its publication
// doesn't have already.
pub fn propose(edit tx: Tx, needs: [Need]) -> Map<Need, List<Item>> {
  var proposals = Map.of(needs, need => (need, List<Item>()))
  for shelf, alike in proposals.keys().group_by(need => need.shelf) {
    search_shelf(edit tx, shelf, alike, edit proposals)
  }

  proposals
}

data InUse is Row { publication_id: Int, item_id: Int }

// A shelf with few cleared items is read to its end, so all of its needs share one pass.
fn search_shelf(edit tx: Tx, shelf: Shelf, needs: [Need], edit proposals: Map<Need, List<Item>>) {
  var unmet = copy needs, before = Int.max_value()
  while unmet.map(need => need.ends_on).min() is some(earliest_end) {
    batch = candidates(edit tx, shelf, earliest_end, before)
    people = records.people_in(edit tx, batch)
    in_use = Set.of(tx.all<InUse>("""
      select publication_id, item_id from {access.placements()}
      where item_id = any({batch.map(item => item.id)}) and removed_at is null
      """))

    unmet.retain(need => {
      edit proposed = proposals.get(need) else panic("each need has an entry")
      top_up(edit proposed, need, batch, people, in_use)
      proposed.size < most_proposed
    })

    if batch.size < batch_size { return }
    before = batch[batch_size - 1].id
  }
}

// The item is cleared for the page that's in need, and its publication doesn't have it already.
spec fn suits(item: Item, need: Need, people: People, in_use: Set<InUse>) -> Bool {
  people.clears(item, Purpose { uses: need.shelf.uses, through: need.ends_on })
    and not in_use.has(InUse { publication_id: need.publication_id, item_id: item.id })
}

// Adds the batch's first suitable items, until there are enough.
fn top_up(
  edit proposed: List<Item>,
  need: Need,
  batch: [Item],
  people: People,
  in_use: Set<InUse>,
) {
  claim every item in proposed {
    (old proposed).has(item) or (batch.has(item) and suits(item, need, people, in_use))
  }

  claim proposed.size >= most_proposed or every item in batch {
    if suits(item, need, people, in_use) { proposed.has(item) }
  }

  purpose = Purpose { uses: copy need.shelf.uses, through: need.ends_on }
  for item in batch {
    if proposed.size >= most_proposed { return }
    if in_use.has(InUse { publication_id: need.publication_id, item_id: item.id }) { continue }
    if people.gaps(item, purpose).is_empty() { proposed.push(item) }
  }
}

// Returns the next items, newest first, that may be cleared through that day.
fn candidates(edit tx: Tx, shelf: Shelf, through: Date, before: Int) -> List<Item> {
  rows = items.all()
    .where("project_id = {shelf.project_id} and kind = {shelf.kind} and id < {before}")
    .where(records.may_lack_at_most(0, Purpose { uses: shelf.uses, through }))
  tx.all<Item>("select * from {rows} order by id desc limit {batch_size}")
}
