// Renewing a publication, to run it for longer or for more uses, with the placements that it has.
import error
import json { Json }
import time { Date }
import server/db { Tx }
import server/http
import server/verbs { Verbs }
import ./access { AnyRole, Editor }
import ./clearance { Purpose }
import ./consent { Use }
import ./fields { Day }
import ./flags { Standing }
import ./items
import ./publications { Placement, Publication }
import ./records
import ./visits { Visit }

pub fn add_routes(edit router: http.Router<Text>) {
  router.change("POST /publications/:id/renewal", renew)
  router.query("GET /publications/:id/renewal", check_renewal)
}

// Returns the publication on its new terms.
fn extend(publication: Publication, ends_on: Date, add_uses: [Use], today: Date) -> Publication {
  claim succeeds == (today <= ends_on and publication.ends_on <= ends_on)
  claim if succeeds {
    result.id == publication.id and result.ends_on == ends_on and every use: Use {
      result.uses.has(use) == (publication.uses.has(use) or add_uses.has(use))
    }
  }

  error.check(ends_on >= today, "ends_on has passed")
  error.check(ends_on >= publication.ends_on, "ends_on is before the publication's end date")
  Publication { ..publication, uses: consent.each_once(publication.uses + add_uses), ends_on }
}

fn on_terms_of(renewed: Publication, placement: Placement) -> Placement {
  uses = consent.each_once(placement.uses + renewed.uses)
  Placement { ..placement, uses, ends_on: renewed.ends_on }
}

// A publication, and its placements that are up, as they would be once it's renewed.
data Draft { publication: Publication, placements: List<Placement> }

fn draft(edit tx: Tx, id: Int, ends_on: Date, add_uses: [Use], today: Date) -> Draft {
  publication = extend(publications.find_publication(edit tx, id), ends_on, add_uses, today)
  placements = find_placements_up(edit tx, publication.id)
  Draft {
    publication,
    placements: placements.map(placement => on_terms_of(publication, placement)),
  }
}

// The records that were read show its item as cleared for these uses, through that day.
pub spec fn was_cleared(item_id: Int, uses: [Use], through: Date) -> Bool {
  any items.find_all returned shown {
    any item in shown {
      item.id == item_id
        and any records.people_in returned people { people.clears(item, Purpose { uses, through }) }
    }
  }
}

data Renewal is Json { ends_on: Day, add_uses: List<Use> = [] }

// Transactions are serializable, so a withdrawal that's recorded at the same moment either stops
// this or lists the placements on their new terms. No list needs updating here, since a withdrawal
// doesn't affect a placement that's cleared.
fn renew(editor: Editor, edit tx: Tx, id: Int, wanted: Renewal) -> Publication {
  // It's saved as it was asked for, and never drops a use or brings the end date forward.
  claim before save_renewal(_, _, saved) {
    last publications.find_publication(id: id) returned found
      and saved.id == found.id
      and saved.ends_on == wanted.ends_on
      and found.ends_on <= saved.ends_on
      and every use: Use {
        saved.uses.has(use) == (found.uses.has(use) or wanted.add_uses.has(use))
      }
  }

  claim if succeeds { save_renewal(renewed: result) returned _ }

  today = fields.today()
  renewed = draft(edit tx, id, wanted.ends_on, wanted.add_uses, today)
  require_cleared(edit tx, renewed.placements, today)
  save_renewal(edit tx, editor, renewed.publication)
  renewed.publication
}

fn require_cleared(edit tx: Tx, placements: [Placement], today: Date) {
  claim if succeeds {
    every placement in placements {
      was_cleared(placement.item_id, placement.uses, placement.ends_on)
    }
  }

  for batch in placements.chunks(records.items_per_load) {
    invariant every placement in placements {
      was_cleared(placement.item_id, placement.uses, placement.ends_on)
        or any later in _rest.remaining() { later.has(placement) }
    }

    if find_blocked(edit tx, batch, today).first() is some(blocked) {
      fail error.conflict(
        "placement {blocked.placement.id} isn't cleared on those terms",
        code: "not_cleared",
      )
    }
  }
}

// By the records that were read, asking for these consents would go against no withdrawal.
spec fn is_safe_to_ask_about(standing: Standing) -> Bool {
  every gap in standing.lacks {
    gap.reason == :withdrawn or was_open_to(gap.person_id, gap.use)
  }
}

spec fn was_open_to(person_id: Int, use: Use) -> Bool {
  any records.people_in returned people { people.may_ask(person_id, use) }
}

fn find_blocked(edit tx: Tx, batch: [Placement], today: Date) -> List<Standing> {
  claim if succeeds and result.is_empty() {
    every placement in batch {
      was_cleared(placement.item_id, placement.uses, placement.ends_on)
    }
  }

  claim if succeeds {
    every standing in result { is_safe_to_ask_about(standing) }
  }

  flags.assess(edit tx, batch, today).filter(standing => standing.status != :cleared)
}

// This reads ?ends_on=2035-12-31&add_uses=web&add_uses=name.
data Proposal is http.Query { ends_on: Day, add_uses: List<Use> = [] }
data Obstacles is Json { blocked: List<Standing>, ask: List<Visit> }

fn check_renewal(_: AnyRole, edit tx: Tx, id: Int, wanted: Proposal) -> Obstacles {
  // Nobody is told to ask me for a use that I've withdrawn and haven't agreed to again.
  claim if succeeds {
    every visit in result.ask {
      every use in visit.uses { was_open_to(visit.person_id, use) }
    }
  }

  today = fields.today()
  renewed = draft(edit tx, id, wanted.ends_on, wanted.add_uses, today)

  var blocked = List<Standing>()
  for batch in renewed.placements.chunks(records.items_per_load) {
    invariant every standing in blocked { is_safe_to_ask_about(standing) }

    blocked.append(find_blocked(edit tx, batch, today))
  }

  ask = visits.plan(blocked)
  prove every visit in ask {
    every use in visit.uses { was_open_to(visit.person_id, use) }
  }

  flags.add_replacements(edit tx, edit blocked)
  Obstacles { blocked, ask }
}

// ## Statements

fn find_placements_up(edit tx: Tx, publication_id: Int) -> List<Placement> {
  tx.all<Placement>("""
    select * from {publications.placements()}
    where publication_id = {publication_id} and not is_removed order by id
    """)
}

// Gives the new terms to the publication, and to its placements that are up.
fn save_renewal(edit tx: Tx, editor: Editor, renewed: Publication) {
  // This has to come first, while the publication still has the date that these keep.
  tx.execute("""
    update {access.placements_for(editor)}
    set kept_ends_on = (select ends_on from {access.publications()} where publication.id = {renewed.id})
    where publication_id = {renewed.id} and removed_at is not null and kept_ends_on is null
    """)

  tx.execute("""
    update {access.placements_for(editor)} set uses = array(
      select use from unnest({Use.all}::text[]) with ordinality as usual (use, rank)
      where use = any(placement.uses || {renewed.uses}::text[]) order by rank)
    where publication_id = {renewed.id} and removed_at is null and not uses @> {renewed.uses}::text[]
    """)

  tx.must_change("""
    update {access.publications_for(editor)}
    set uses = {renewed.uses}::text[], ends_on = {renewed.ends_on} where id = {renewed.id}
    """)
}
