// How placements stand today, which is worked out from the records each time that it's asked.
import error
import json { Json }
import sql
import time { Date }
import server/db { Page, PageRequest, Tx }
import server/http
import server/verbs { Verbs }
import ./access { AnyRole }
import ./clearance { Gap, Purpose }
import ./fields
import ./items { Item }
import ./publications { Placement }
import ./records { People }
import ./replacements { Need }

pub fn add_routes(edit router: http.Router<Text>) {
  router.query("GET /flags", list_flagged)
  router.query("GET /placements/:id", show_placement)
}

// An editor has to act on one that's `flagged`, which is current and isn't cleared, or `overdue`,
// which is still on the web after its end date.
pub type Status = flagged | cleared | overdue | ended | removed

// Only a flagged or an overdue one has `lacks`, and only a flagged one has `replacements`.
pub data Standing is Json {
  placement: Placement,
  item: Item,
  status: Status,
  lacks: List<Gap> = [],
  replacements: List<Item> = [],
}

// It's only shown as cleared if it is, and whatever it lacks because of a withdrawal says so.
pub spec fn is_true_to(standing: Standing, people: People) -> Bool {
  purpose = Purpose { uses: standing.placement.uses, through: standing.placement.ends_on }
  (standing.status != :cleared or people.clears(standing.item, purpose))
    and every gap in standing.lacks {
      gap.reason == :withdrawn or people.may_ask(gap.person_id, gap.use)
    }
}

pub fn assess(edit tx: Tx, placements: [Placement], today: Date) -> List<Standing> {
  claim if succeeds { result.map(standing => standing.placement) == placements }
  claim if succeeds {
    last items.find_all returned found
      and last records.people_in returned loaded
      and every standing in result {
        found.has(standing.item)
          and standing.item.id == standing.placement.item_id
          and is_true_to(standing, loaded)
      }
  }

  shown = items.find_all(edit tx, placements.map(placement => placement.item_id))
  by_id = Map.of(shown, item => (item.id, item))
  people = records.people_in(edit tx, shown)

  placements.map(placement => {
    item = by_id.get(placement.item_id) else panic("a foreign key keeps the item")
    standing_of(placement, item, people, today)
  })
}

fn standing_of(placement: Placement, item: Item, people: People, today: Date) -> Standing {
  claim result.placement == placement and result.item == item

  // A placement is flagged exactly when it's still published and isn't cleared.
  spec is_current = not placement.is_removed and today <= placement.ends_on
  spec is_cleared =
    people.clears(item, Purpose { uses: placement.uses, through: placement.ends_on })
  claim (result.status == :flagged) == (is_current and not is_cleared)
  claim (result.status == :cleared) == (is_current and is_cleared)

  // It's overdue exactly when it's up after its end date, and is on the web.
  spec is_overdue =
    not placement.is_removed and placement.ends_on < today and placement.uses.has(:web)
  claim (result.status == :overdue) == is_overdue

  // It then lacks nothing exactly when its uses other than print are covered today.
  claim if is_overdue {
    result.lacks.is_empty() == every id in item.people {
      every use in placement.uses { use == :print or people.has_consent(id, use, today) }
    }
  }

  claim is_true_to(result, people)

  if placement.is_removed { return Standing { placement, item, status: :removed } }
  if placement.ends_on < today {
    uses = clearance.lasting_uses(placement.uses)
    if uses.is_empty() { return Standing { placement, item, status: :ended } }

    lacks = people.gaps(item, Purpose { uses, through: today })
    return Standing { placement, item, status: :overdue, lacks }
  }

  lacks = people.gaps(item, placement.purpose())
  Standing { placement, item, status: if lacks.is_empty() { :cleared } else { :flagged }, lacks }
}

pub fn add_replacements(edit tx: Tx, edit standings: List<Standing>) {
  needs = standings.filter_map(standing => standing.need())
  proposals = replacements.propose(edit tx, needs)
  for edit standing in standings {
    need = standing.need() else continue
    standing.replacements = proposals.get(need) else panic("each need has an entry")
  }
}

fn Standing.need(self) -> Need? {
  if @status == :flagged { replacements.need_of(@placement, @item) } else { none }
}

pub type PageSize = Int where 1 <= it <= 100

// With no `limit` a list comes whole, so that a client who doesn't follow `next` misses nothing.
pub data Portion is http.Query { after: Text? = none, limit: PageSize? = none }

// Returns how the wanted placements stand, in the order of their ids.
pub fn list(
  edit tx: Tx,
  placements: sql.Rows<Placement>,
  portion: Portion,
  is_wanted: fn(Standing) -> Bool,
) -> Page<Standing> {
  var found = List<Standing>(), after = copy portion.after
  limit = portion.limit else records.items_per_load
  loop {
    page = tx.page<Placement>(placements, "id", PageRequest { after, limit })
    found.append(
      assess(edit tx, page.items, fields.today()).filter(standing => is_wanted(standing))
    )
    after = page.next
    if after is none or portion.limit is not none { break }
  }

  add_replacements(edit tx, edit found)
  Page { items: found, next: after }
}

// The editors' list of what to act on, whether a withdrawal, a correction or the date is the cause.
fn list_flagged(_: AnyRole, edit tx: Tx, portion: Portion) -> Page<Standing> {
  in_use = publications.current_or_overdue(fields.today())
  list(edit tx, in_use, portion, standing => standing.status is :flagged | :overdue)
}

fn show_placement(_: AnyRole, edit tx: Tx, id: Int) -> Standing {
  placement = error.found(tx.find<Placement>(publications.placements(), id))
  var standings = assess(edit tx, [placement], fields.today())
  add_replacements(edit tx, edit standings)
  standings[0]
}
