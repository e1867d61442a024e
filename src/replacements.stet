// Proposes items to put in place of one that's no longer cleared.
import server/db { PageRequest, Tx }
import ./access
import ./clearance { Purpose }
import ./items { Item, Kind }
import ./publications { Placement }
import ./records

const most_proposed = 3

// All that a proposal depends on, so placements with equal needs can share one.
pub data Need { project_id: Int, kind: Kind, publication_id: Int, purpose: Purpose }

pub fn need_of(placement: Placement, item: Item) -> Need {
  Need {
    project_id: item.project_id,
    kind: item.kind,
    publication_id: placement.publication_id,
    purpose: placement.purpose(),
  }
}

// Returns the newest items of the same project and kind that are cleared, and that the publication
// doesn't have already.
pub fn propose(edit tx: Tx, need: Need) -> List<Item> {
  candidates = items.all()
    .where("project_id = {need.project_id} and kind = {need.kind}")
    .where(records.may_lack_at_most(0, need.purpose))
    .where("""
      not exists (
        select 1 from {access.placements()}
        where placement.item_id = item.id
          and placement.publication_id = {need.publication_id}
          and placement.removed_at is null)
      """)

  var proposed = List<Item>(), after: Text? = none
  loop {
    page = tx.page<Item>(candidates, "id desc", PageRequest { after, limit: most_proposed })
    people = records.people_in(edit tx, page.items)
    proposed.append(page.items.filter(item => people.gaps(item, need.purpose).is_empty()))
    after = page.next
    if after is none or proposed.size >= most_proposed { break }
  }

  proposed.truncate(most_proposed)
  proposed
}
