// Renewing a publication, to run it for longer or for more uses, with the placements that it has.
import error
import json { Json }
import time { Date }
import server/db { Tx }
import server/http { SignedIn }
import server/verbs { Verbs }
import ./access { Editor }
import ./consent { Use }
import ./fields { Day }
import ./flags { Standing }
import ./publications { Placement, Publication }
import ./visits { Visit }

pub fn add_routes(edit router: http.Router<Text>) {
  router.change("POST /publications/:id/renewal", renew)
  router.query("GET /publications/:id/renewal", check_renewal)
}

// Any item may be a crowd, so only this many placements' people are loaded at once.
const batch_size = 100

// Returns the publication on its new terms.
fn extend(publication: Publication, ends_on: Date, add_uses: [Use], today: Date) -> Publication {
  error.check(ends_on >= today, "ends_on has passed")
  error.check(ends_on >= publication.ends_on, "ends_on is before the publication's end date")
  Publication { ..publication, uses: consent.each_once(publication.uses + add_uses), ends_on }
}

fn on_terms_of(renewed: Publication, placement: Placement) -> Placement {
  uses = consent.each_once(placement.uses + renewed.uses)
  Placement { ..placement, uses, ends_on: renewed.ends_on }
}

data Renewal is Json { ends_on: Day, add_uses: List<Use> = [] }

// Transactions are serializable, so a withdrawal that's recorded at the same moment either stops
// this or lists the placements on their new terms. No list needs updating here, since a withdrawal
// doesn't affect a placement that's cleared.
fn renew(editor: Editor, edit tx: Tx, id: Int, wanted: Renewal) -> Publication {
  today = fields.today()
  renewed =
    extend(publications.find_publication(edit tx, id), wanted.ends_on, wanted.add_uses, today)
  placements = find_placements_up(edit tx, id).map(placement => on_terms_of(renewed, placement))
  for batch in placements.chunks(batch_size) { require_cleared(edit tx, batch, today) }

  save_renewal(edit tx, editor, renewed)
  renewed
}

fn require_cleared(edit tx: Tx, placements: [Placement], today: Date) {
  for standing in flags.assess(edit tx, placements, today) {
    if standing.status != :cleared {
      fail error.conflict(
        "placement {standing.placement.id} isn't cleared on those terms",
        code: "not_cleared",
      )
    }
  }
}

// This reads ?ends_on=2035-12-31&add_uses=web&add_uses=name.
data Proposal is http.Query { ends_on: Day, add_uses: List<Use> = [] }
data Obstacles is Json { blocked: List<Standing>, ask: List<Visit> }

fn check_renewal(_: SignedIn<Text>, edit tx: Tx, id: Int, wanted: Proposal) -> Obstacles {
  today = fields.today()
  renewed =
    extend(publications.find_publication(edit tx, id), wanted.ends_on, wanted.add_uses, today)
  placements = find_placements_up(edit tx, id).map(placement => on_terms_of(renewed, placement))

  var blocked = List<Standing>()
  for batch in placements.chunks(batch_size) {
    blocked.append(
      flags.assess(edit tx, batch, today).filter(standing => standing.status != :cleared)
    )
  }

  ask = visits.plan(blocked)
  flags.add_replacements(edit tx, edit blocked)
  Obstacles { blocked, ask }
}

// ## Statements

fn find_placements_up(edit tx: Tx, publication_id: Int) -> List<Placement> {
  tx.all<Placement>("""
    select * from {publications.placements()}
    where publication_id = {publication_id} and not is_removed order by id
    """)
}

// Gives the new terms to the publication, and to its placements that are up.
fn save_renewal(edit tx: Tx, editor: Editor, renewed: Publication) {
  // This has to come first, while the publication still has the date that these keep.
  tx.execute("""
    update {access.placements_for(editor)}
    set kept_ends_on = (select ends_on from {access.publications()} where publication.id = {renewed.id})
    where publication_id = {renewed.id} and removed_at is not null and kept_ends_on is null
    """)

  tx.execute("""
    update {access.placements_for(editor)} set uses = array(
      select use from unnest({Use.all}::text[]) with ordinality as usual (use, rank)
      where use = any(placement.uses || {renewed.uses}::text[]) order by rank)
    where publication_id = {renewed.id} and removed_at is null and not uses @> {renewed.uses}::text[]
    """)

  tx.must_change("""
    update {access.publications_for(editor)}
    set uses = {renewed.uses}::text[], ends_on = {renewed.ends_on} where id = {renewed.id}
    """)
}
