// Publications, and the placements of items on their pages.
import error
import json { Json }
import sql { Row }
import time { Date }
import server/db { Page, Tx }
import server/http { Created, SignedIn }
import server/row
import server/verbs { Verbs }
import ./access { Editor }
import ./clearance { Purpose }
import ./consent { Use }
import ./fields { Added, Day, Name, Paging, Uses }
import ./items { Item }
import ./records

pub fn add_routes(edit router: http.Router<Text>) {
  router.change("POST /publications", add_publication)
  router.read("GET /publications", list_publications)
  router.change("POST /publications/:id/placements", add_placement)
  router.query("GET /publications/:id/placements", list_placements)
  router.change("DELETE /placements/:id", remove_placement)
  router.change("POST /placements/:id/replacement", replace_item)
}

data NewPublication is Json { title: Name, uses: Uses, ends_on: Day }
data Publication is Json, Row { id: Int, title: Text, uses: List<Use>, ends_on: Date }

fn add_publication(editor: Editor, edit tx: Tx, new: NewPublication) -> Created<Added> {
  purpose = fields.purpose(new.uses, new.ends_on)
  Created(row.required(tx.execute_one<Added>("""
    insert into {access.publications_for(editor)} (title, uses, ends_on)
    values ({new.title}, {purpose.uses}::text[], {purpose.through}) returning id
    """)))
}

fn list_publications(_: SignedIn<Text>, paging: Paging) -> Page<Publication> {
  db.page<Publication>(access.publications(), "id", paging.page())
}

fn find_publication(edit tx: Tx, id: Int) -> Publication {
  error.found(tx.find<Publication>(access.publications(), id))
}

// One item on one page. `uses` has the publication's, and any that are only this placement's.
pub data Placement is Json, Row {
  id: Int,
  publication_id: Int,
  page: Text,
  item_id: Int,
  uses: List<Use>,
  ends_on: Date,
  is_removed: Bool,
}

pub fn Placement.purpose(self) -> Purpose { Purpose { uses: @uses, through: @ends_on } }

pub fn placements() -> sql.Rows<Placement> {
  """
    select placement.id, publication_id, page, item_id, placement.uses, ends_on,
      removed_at is not null as is_removed
    from {access.placements()} join {access.publications()} on publication.id = publication_id
    """
}

// `page` is a page's number or its address. `extra_uses` is for a page that goes further than the
// rest of its publication, as by naming someone.
data NewPlacement is Json { item_id: Int, page: Name, extra_uses: List<Use> = [] }

fn add_placement(editor: Editor, edit tx: Tx, id: Int, new: NewPlacement) -> Created<Added> {
  publication = find_publication(edit tx, id)
  uses = consent.each_once(publication.uses + new.extra_uses)
  purpose = Purpose { uses, through: publication.ends_on }
  Created(place(edit tx, editor, id, new.page, new.item_id, purpose))
}

// Every placement is made here. Transactions are serializable, so a withdrawal that's recorded at
// the same moment either stops this or lists it.
fn place(
  edit tx: Tx,
  editor: Editor,
  publication_id: Int,
  page: Str,
  item_id: Int,
  purpose: Purpose,
) -> Added {
  if purpose.through < fields.today() {
    fail error.conflict("the publication has ended", code: "ended")
  }

  item =
    tx.find<Item>(items.all(), item_id) else fail error.bad_request("there's no item {item_id}")
  if records.people_in(edit tx, [item]).gaps(item, purpose).first() is some(gap) {
    fail error.conflict(
      "person {gap.person_id} has no consent for {gap.use}: {gap.reason}",
      code: "not_cleared",
    )
  }

  added = tx.execute_one<Added>("""
    insert into {access.placements_for(editor)} (publication_id, page, item_id, uses)
    values ({publication_id}, {page}, {item_id}, {purpose.uses}::text[])
    on conflict do nothing returning id
    """)
  added else fail error.conflict("that item is already on that page", code: "already_placed")
}

fn list_placements(_: SignedIn<Text>, edit tx: Tx, id: Int, paging: Paging) -> Page<Placement> {
  publication = find_publication(edit tx, id)
  rows = placements().where("publication_id = {publication.id} and not is_removed")
  tx.page<Placement>(rows, "id", paging.page())
}

// The row is kept, as a record of where the item was shown.
fn remove_placement(editor: Editor, edit tx: Tx, id: Int) {
  tx.must_change("""
    update {access.placements_for(editor)} set removed_at = now()
    where id = {id} and removed_at is null
    """)
}

data Replacement is Json { item_id: Int }

// A proposal may be out of date by now, so the item is checked again. If it's refused, the old
// placement stays.
fn replace_item(editor: Editor, edit tx: Tx, id: Int, new: Replacement) -> Created<Added> {
  current = error.found(tx.find<Placement>(placements().where("not is_removed"), id))
  remove_placement(editor, edit tx, id)
  Created(
    place(edit tx, editor, current.publication_id, current.page, new.item_id, current.purpose())
  )
}
