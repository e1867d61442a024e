// An editor's search of one project, for what's cleared and what lacks just one consent.
import json { Json }
import sql
import server/db { Page, PageRequest, Tx }
import server/http
import server/verbs { Verbs }
import ./access { AnyRole }
import ./clearance { Gap, Purpose }
import ./consent { Person, Use }
import ./fields { Day, Paging }
import ./items { Item, Kind }
import ./phrases { Phrase, Typed }
import ./projects
import ./records { Named, People }
import ./sieve

pub fn add_routes(edit router: http.Router<Text>) {
  router.query("GET /projects/:id/search", search)
}

// This reads ?use=print&use=web&through=2027-12-31&kind=photo.
data Wanted is http.Query { use: List<Use>, through: Day, kind: Kind? = none }

// This reads ?q=pump. It's apart from the rest because an empty `q` is refused, unlike an empty
// `kind`.
data Words { q: Typed? = none }
Words is http.Query { null_is_none = false }

// `names` is empty unless `name` is one of the uses. There's an `excerpt` only if there's a `q`.
data Cleared is Json { item: Item, excerpt: Text? = none, names: List<Named> }
data NearMiss is Json { item: Item, excerpt: Text? = none, lacks: Gap }
data Found is Json { cleared: List<Cleared>, lacking_one: List<NearMiss>, next: Text? }

// The item's text is withheld, or else nobody in it has withdrawn what's being searched for.
spec fn hides_withdrawn_text(item: Item, people: People, purpose: Purpose) -> Bool {
  (item.title == "" and item.content == "") or not people.has_withdrawn_from(item, purpose)
}

fn search(_: AnyRole, edit tx: Tx, id: Int, wanted: Wanted, words: Words, paging: Paging) -> Found {
  // A search for a use that I've withdrawn never gives out the text of an item that I'm in.
  spec asked = Purpose { uses: wanted.use, through: wanted.through }
  claim if succeeds {
    last records.people_in returned loaded
      and (every entry in result.cleared { hides_withdrawn_text(entry.item, loaded, asked) })
      and every entry in result.lacking_one { hides_withdrawn_text(entry.item, loaded, asked) }
  }

  // Nor does a search for a word give out such an item at all, or an excerpt of it.
  claim if succeeds and words.q is not none {
    last records.people_in returned loaded
      and (every entry in result.cleared { not loaded.has_withdrawn_from(entry.item, asked) })
      and every entry in result.lacking_one { not loaded.has_withdrawn_from(entry.item, asked) }
  }

  // A word only narrows what the loaded items would give without it.
  claim if succeeds {
    last sort_out returned all
      and if words.q is some(typed) {
        last Phrase.new(typed) returned sought and result.narrows(all, sought)
      } else {
        result == all
      }
  }

  projects.require_known(edit tx, id)
  purpose = fields.purpose(wanted.use, wanted.through)
  phrase = words.q.map(typed => Phrase(typed))

  var rows = items.all().where("project_id = {id}")
  if wanted.kind is some(kind) { rows = rows.where("kind = {kind}") }
  if phrase is some(sought) { rows = rows.where(items.may_have(sought)) }

  // If a withdrawn item took a place in the page, `next` would tell that it has the phrase.
  page = find_page(edit tx, rows, purpose, paging.page(), skips_withdrawn: phrase is not none)

  people = records.people_in(edit tx, page.items)
  names = people.consented_names(edit tx, purpose)
  found = sort_out(page, people, purpose, names)
  if phrase is some(sought) { found.narrowed(sought) } else { found }
}

// Returns a page of the items that lack one consent at most.
fn find_page(
  edit tx: Tx,
  rows: sql.Rows<Item>,
  purpose: Purpose,
  wanted: PageRequest,
  skips_withdrawn: Bool,
) -> Page<Item> {
  // One more than a page tells whether there's a next.
  enough = wanted.limit + 1
  var ids = List<Int>(), sifting = sieve.start<Lack>(PageRequest { ..wanted, limit: enough })
  while ids.size < enough {
    batch = sifting.next_batch(
      edit tx,
      rows,
      person => Lack.of(person, purpose),
      lacks => {
        lack = Lack.total(lacks)
        if lack.count > 1 or (skips_withdrawn and lack.is_withdrawn) { none } else { lack }
      },
    ) else break
    ids.extend(batch.map(((id, _)) => id))
  }

  tx.page<Item>(items.all().where("id = any({ids.first_items(enough)})"), "id desc", wanted)
}

// How many consents some people lack, and whether any of those was withdrawn.
data Lack { count: Int, is_withdrawn: Bool }

fn Lack.of(person: Person, purpose: Purpose) -> Lack {
  reasons = purpose.uses.filter_map(use => person.missing(use, purpose.through))
  Lack { count: reasons.size, is_withdrawn: reasons.has(:withdrawn) }
}

fn Lack.total(lacks: [Lack]) -> Lack {
  Lack { count: lacks.sum(lack => lack.count), is_withdrawn: lacks.any(lack => lack.is_withdrawn) }
}

// Each list has just those of its own entries that have the phrase, in order, each with its
// excerpt.
spec fn Found.narrows(self, all: Found, phrase: Phrase) -> Bool {
  @cleared.map(entry => (entry.item, entry.names))
      == all.cleared.filter(entry => entry.item.has(phrase)).map(entry => (entry.item, entry.names))
    and @lacking_one.map(entry => (entry.item, entry.lacks))
      == all.lacking_one
        .filter(entry => entry.item.has(phrase))
        .map(entry => (entry.item, entry.lacks))
    and (every entry in @cleared {
      entry.excerpt is some(excerpt) and entry.item.has_excerpt(excerpt, phrase)
    })
    and (every entry in @lacking_one {
      entry.excerpt is some(excerpt) and entry.item.has_excerpt(excerpt, phrase)
    })
    and @next == all.next
}

// Keeps the entries that have the phrase. One whose text is withheld has none, so it's left out.
fn Found.narrowed(self, phrase: Phrase) -> Found {
  claim result.narrows(self, phrase)

  Found {
    cleared: @cleared.filter_map(entry => Cleared {
      ..entry,
      excerpt: try entry.item.excerpt(phrase),
    }),
    lacking_one: @lacking_one.filter_map(entry => NearMiss {
      ..entry,
      excerpt: try entry.item.excerpt(phrase),
    }),
    next: @next,
  }
}

// Its text is withheld if it was withdrawn, and nothing else about it changes.
spec fn as_found(item: Item, people: People, purpose: Purpose) -> Item {
  if people.has_withdrawn_from(item, purpose) {
    Item { ..item, title: "", content: "" }
  } else {
    item
  }
}

fn sort_out(page: Page<Item>, people: People, purpose: Purpose, names: Map<Int, Named>) -> Found {
  // Each list has exactly the items that belong in it, in the page's order.
  claim result.cleared.map(entry => entry.item)
    == page.items.filter(item => people.clears(item, purpose))
  claim result.lacking_one.map(entry => entry.item)
    == page.items
      .filter(item => people.count_lacking(item, purpose) == 1)
      .map(item => as_found(item, people, purpose))

  claim every entry in result.cleared { hides_withdrawn_text(entry.item, people, purpose) }
  claim every entry in result.lacking_one { hides_withdrawn_text(entry.item, people, purpose) }

  claim every entry in result.cleared { entry.excerpt is none }
  claim every entry in result.lacking_one { entry.excerpt is none }

  // The consent that an editor is told to ask for is the one that's lacking.
  claim every entry in result.lacking_one {
    entry.item.people.has(entry.lacks.person_id)
      and purpose.uses.has(entry.lacks.use)
      and not people.has_consent(entry.lacks.person_id, entry.lacks.use, purpose.through)
  }

  var found = Found { cleared: [], lacking_one: [], next: page.next }
  for item in page.items {
    match people.gaps(item, purpose) {
      [] => found.cleared.push(Cleared {
        item,
        names: item.people.filter_map(who => names.get(who)),
      })
      [gap] => found.lacking_one.push(near_miss(item, gap))
      else => {}
    }
  }

  found
}

// A withdrawn item is still listed, so that nobody asks again, but with no text to paste.
fn near_miss(item: Item, lacks: Gap) -> NearMiss {
  if lacks.reason != :withdrawn { return NearMiss { item, lacks } }
  NearMiss { item: Item { ..item, title: "", content: "" }, lacks }
}
