// Publications, and the placements of items on their pages.
import error
import json { Json }
import sql { Row }
import time { Date }
import server/db { Page, Tx }
import server/http { Created }
import server/row
import server/row_ids
import server/verbs { Verbs }
import ./access { AnyRole, Editor }
import ./clearance { Purpose }
import ./consent { Use }
import ./fields { Added, Day, Name, Paging, Uses }
import ./items { Item }
import ./records

pub fn add_routes(edit router: http.Router<Text>) {
  router.change("POST /publications", add_publication)
  router.read("GET /publications", list_publications)
  router.change("POST /publications/:id/placements", add_placement)
  router.query("GET /publications/:id/placements", list_placements)
  router.change("DELETE /publications/:id/placements", remove_all_placements)
  router.change("DELETE /placements/:id", remove_placement)
  router.change("POST /placements/:id/replacement", replace_item)
}

data NewPublication is Json { title: Name, uses: Uses, ends_on: Day }
pub data Publication is Json, Row { id: Int, title: Text, uses: List<Use>, ends_on: Date }

// A publication is never deleted, so a repeated request may show its title again.
pub Publication is row_ids.Searchable { skip title }

fn add_publication(editor: Editor, edit tx: Tx, new: NewPublication) -> Created<Added> {
  purpose = fields.purpose(new.uses, new.ends_on)
  Created(row.required(tx.execute_one<Added>("""
    insert into {access.publications_for(editor)} (title, uses, ends_on)
    values ({new.title}, {purpose.uses}::text[], {purpose.through}) returning id
    """)))
}

fn list_publications(_: AnyRole, paging: Paging) -> Page<Publication> {
  db.page<Publication>(access.publications(), "id", paging.page())
}

pub fn find_publication(edit tx: Tx, id: Int) -> Publication {
  error.found(tx.find<Publication>(access.publications(), id))
}

// One item on one page. `uses` has the publication's, and any that are only this placement's.
pub data Placement is Json, Row {
  id: Int,
  publication_id: Int,
  page: Text,
  item_id: Int,
  uses: List<Use>,
  ends_on: Date,
  is_removed: Bool,
}

pub fn Placement.purpose(self) -> Purpose { Purpose { uses: @uses, through: @ends_on } }

// One that was taken down before a renewal keeps the end date that it had.
pub fn placements() -> sql.Rows<Placement> {
  """
    select placement.id, publication_id, page, item_id, placement.uses,
      coalesce(kept_ends_on, ends_on) as ends_on, removed_at is not null as is_removed
    from {access.placements()} join {access.publications()} on publication.id = publication_id
    """
}

// The placements that still show their item: those that are up, apart from any that have ended.
pub fn current_or_overdue(today: Date) -> sql.Rows<Placement> {
  placements().where("not is_removed and (ends_on >= {today} or 'web' = any(uses))")
}

// `page` is a page's number or its address. `extra_uses` is for a page that goes further than the
// rest of its publication, as by naming someone.
data NewPlacement is Json { item_id: Int, page: Name, extra_uses: List<Use> = [] }

fn add_placement(editor: Editor, edit tx: Tx, id: Int, new: NewPlacement) -> Created<Added> {
  Created(place(edit tx, editor, id, new.page, new.item_id, new.extra_uses))
}

// Every placement is made here. Transactions are serializable, so a withdrawal that's recorded at
// the same moment either stops this or lists it.
fn place(
  edit tx: Tx,
  editor: Editor,
  publication_id: Int,
  page: Str,
  item_id: Int,
  extra_uses: [Use],
) -> Added {
  // It's saved as it was asked for.
  claim before save_placement(_, _, publication, saved_page, item, uses) {
    saved_page == page
      and find_publication(id: publication_id) returned publication
      and find_item(id: item_id) returned item
      and every use: Use {
        uses.has(use) == (publication.uses.has(use) or extra_uses.has(use))
      }
  }

  // If the records show that it's cleared, it isn't held back.
  claim save_placement called
    or not (last find_publication returned found
      and last find_item returned shown
      and last records.people_in returned people
      and people.clears(shown, Purpose { uses: found.uses + extra_uses, through: found.ends_on }))

  publication = find_publication(edit tx, publication_id)
  if publication.ends_on < fields.today() {
    fail error.conflict("the publication has ended", code: "ended")
  }

  item = find_item(edit tx, item_id)
  uses = consent.each_once(publication.uses + extra_uses)
  purpose = Purpose { uses, through: publication.ends_on }
  if records.people_in(edit tx, [item]).gaps(item, purpose).first() is some(gap) {
    fail error.conflict(
      "person {gap.person_id} has no consent for {gap.use}: {gap.reason}",
      code: "not_cleared",
    )
  }

  save_placement(edit tx, editor, publication, page, item, uses)
}

fn find_item(edit tx: Tx, id: Int) -> Item {
  tx.find<Item>(items.all(), id) else fail error.bad_request("there's no item {id}")
}

// A claim in main.stet says when this may be called. It can't see into the statement, so keep this
// to one that saves its arguments as they are.
fn save_placement(
  edit tx: Tx,
  editor: Editor,
  publication: Publication,
  page: Str,
  item: Item,
  uses: [Use],
) -> Added {
  added = tx.execute_one<Added>("""
    insert into {access.placements_for(editor)} (publication_id, page, item_id, uses)
    values ({publication.id}, {page}, {item.id}, {uses}::text[])
    on conflict do nothing returning id
    """)
  added else fail error.conflict("that item is already on that page", code: "already_placed")
}

fn list_placements(_: AnyRole, edit tx: Tx, id: Int, paging: Paging) -> Page<Placement> {
  publication = find_publication(edit tx, id)
  rows = placements().where("publication_id = {publication.id} and not is_removed")
  tx.page<Placement>(rows, "id", paging.page())
}

// The row is kept, as a record of where the item was shown.
fn remove_placement(editor: Editor, edit tx: Tx, id: Int) {
  tx.must_change("""
    update {access.placements_for(editor)} set removed_at = now()
    where id = {id} and removed_at is null
    """)
}

fn remove_all_placements(editor: Editor, edit tx: Tx, id: Int) {
  publication = find_publication(edit tx, id)
  tx.execute("""
    update {access.placements_for(editor)} set removed_at = now()
    where publication_id = {publication.id} and removed_at is null
    """)
}

data Replacement is Json { item_id: Int }

// A proposal may be out of date by now, so the item is checked again. If it's refused, the old
// placement stays.
fn replace_item(editor: Editor, edit tx: Tx, id: Int, new: Replacement) -> Created<Added> {
  current = error.found(tx.find<Placement>(placements().where("not is_removed"), id))
  remove_placement(editor, edit tx, id)
  Created(place(edit tx, editor, current.publication_id, current.page, new.item_id, current.uses))
}
