// Photos and quotations, and who appears in each.
import error
import json { Json }
import sql { Row }
import server/db { Page, Tx }
import server/http { Created }
import server/row
import server/verbs { Verbs }
import ./access { FieldWorker }
import ./excerpt { is_excerpt }
import ./fields { Added, Name, Paging }
import ./phrases { Phrase }
import ./projects

pub fn add_routes(edit router: http.Router<Text>) {
  router.change("POST /projects/:id/items", add_item)
  router.query("GET /projects/:id/items", list_items)
}

pub type Kind = photo | quotation
pub Kind is Json
pub Kind is Row

// `content` is a quotation's words, or where a photo's file is kept.
pub data Item is Json, Row {
  id: Int,
  project_id: Int,
  kind: Kind,
  title: Text,
  content: Text,
  people: List<Int>,
}

pub fn all() -> sql.Rows<Item> {
  """
    select id, project_id, kind, title, content,
      array(select person_id from {access.appearances()} where item_id = item.id order by 1) as people
    from {access.items()}
    """
}

// Returns the items that have these ids, newest first.
pub fn find_all(edit tx: Tx, ids: [Int]) -> List<Item> {
  tx.all<Item>("select * from {all()} where id = any({ids}) order by id desc")
}

// It's from the title if that has the phrase, and otherwise from a quotation's words.
pub spec fn Item.has_excerpt(self, excerpt: Str, phrase: Phrase) -> Bool {
  if phrase.is_in(@title) {
    is_excerpt(excerpt, @title, phrase)
  } else {
    @kind == :quotation and is_excerpt(excerpt, @content, phrase)
  }
}

pub spec fn Item.has(self, phrase: Phrase) -> Bool {
  phrase.is_in(@title) or (@kind == :quotation and phrase.is_in(@content))
}

// A photo's content is only where its file is kept, so it isn't searched.
pub fn Item.excerpt(self, phrase: Phrase) -> Text? {
  claim (result is not none) == @has(phrase)
  claim if result is some(excerpt) { @has_excerpt(excerpt, phrase) }

  if excerpt.cut(@title, phrase) is some(in_title) { return in_title }
  if @kind == :quotation { excerpt.cut(@content, phrase) } else { none }
}

// Skips the items that certainly have no excerpt, so that a search needn't load them.
pub fn may_have(phrase: Phrase) -> sql.Where<Item> {
  pattern = phrase.pattern()
  "title ~ {pattern} or (kind = {Kind.quotation} and content ~ {pattern})"
}

type Content = Text
  where not it.is_blank() and it.char_count() <= 10_000, "must have 1 to 10,000 characters"

pub type Cast = List<Int> where it.size <= 1000, "must have at most 1,000 people"

// `people` has no default, since a photo of nobody is cleared for everything.
data NewItem is Json { kind: Kind, title: Name, content: Content, people: Cast }

fn add_item(worker: FieldWorker, edit tx: Tx, id: Int, new: NewItem) -> Created<Added> {
  projects.require_known(edit tx, id)
  added = row.required(tx.execute_one<Added>("""
    insert into {access.items_for(worker)} (project_id, kind, title, content)
    values ({id}, {new.kind}, {new.title}, {new.content}) returning id
    """))
  add_people(edit tx, worker, added.id, new.kind, new.people)
  Created(added)
}

data Appearance is Row { item_id: Int, person_id: Int }

pub fn add_people(edit tx: Tx, worker: FieldWorker, item_id: Int, kind: Kind, people: [Int]) {
  error.check(kind != :quotation or not people.is_empty(), "a quotation needs whoever said it")

  known = tx.all<Int>("select id from {access.people_for(worker)} where id = any({people})")
  for id in people { error.check(known.has(id), "there's no person {id}") }

  appearances = known.map(person_id => Appearance { item_id, person_id })
  _ = tx.insert_all(access.appearances_for(worker), appearances)
}

// This has uncleared items too, so editors use the search instead.
fn list_items(_: FieldWorker, edit tx: Tx, id: Int, paging: Paging) -> Page<Item> {
  projects.require_known(edit tx, id)
  tx.page<Item>(all().where("project_id = {id}"), "id", paging.page())
}
