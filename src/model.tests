// A plain model of the requirements, which uses none of the server's code, and a random history
// that's played on both. A day is its number in March 2027, and an id is a position plus one.
import json
import random
import sql
import server/db { Db }
import server/scenarios { Reply }
import server/test_db
import ./charity {
  Charity, Wording, added, affected, blocked, cleared, excerpts, expect_not_cleared, form_end, ints,
  lacking_one, skip_days, texts, withheld, wording_at,
}

const all_uses: List<Text> = ["print", "web", "name"]

table Age  | born_on: Str | adult_from: Int {
  adult    | "1980-01-01" | 0
  teenager | "2009-03-03" | 3
  child    | "2018-01-01" | 99
}

// Only the first two are ever guardians, and only of the last two.
const everyone: List<Int> = [1, 2, 3, 4]

fn name_of(person: Int) -> Text { "Person number {person}" }

fn wording_of(item: Int) -> Wording {
  Wording { title: "Photo {item} of the {if item % 2 == 0 { "Pump" } else { "Well" }}" }
}

fn either(a: [Text], b: [Text]) -> List<Text> { all_uses.filter(use => a.has(use) or b.has(use)) }
fn date(day: Int) -> Text { "2027-03-{day.zero_pad(2)}" }

data Grant { person: Int, use: Text, giver: Int, given_on: Int, last_day: Int }
data Publication { id: Int, uses: List<Text>, ends_on: Int }
data Placed { id: Int, publication: Publication, page: Text, item: Int, uses: List<Text> }

// `listed` has the id of each placement that it has affected at any time.
data Withdrawal { person: Int, uses: List<Text>, day: Int, listed: List<Int> = [] }

// `signed` has every grant. A withdrawal deletes from `grants` those that it ends, and keeps out
// later ones unless they're dated at least two days after it. `placed` has the placements that are
// up, and `removed` has the rest.
data Model {
  today: Int = 1,
  ages: List<Age> = [:adult, :adult, :teenager, :child],
  guardians: Set<(Int, Int)> = Set(),  // the child, and then the guardian
  signed: List<Grant> = [],
  grants: List<Grant> = [],
  withdrawals: List<Withdrawal> = [],
  items: List<List<Int>> = [],
  publications: List<Publication> = [],
  placed: List<Placed> = [],
  removed: List<Placed> = [],
}

fn Model.is_child(self, person: Int, day: Int) -> Bool { day < @ages[person - 1].adult_from }

fn Model.may_give(self, giver: Int, person: Int, day: Int) -> Bool {
  if not @is_child(person, day) { return giver == person }
  @guardians.has((person, giver)) and not @is_child(giver, day)
}

fn Model.covers(self, grant: Grant, person: Int, use: Str, through: Int) -> Bool {
  grant.person == person
    and grant.use == use
    and grant.last_day >= through
    and @may_give(grant.giver, person, grant.given_on)
}

// Each is a person and a use, as in "3 web".
fn Model.lacking(self, item: Int, uses: [Text], through: Int) -> List<Text> {
  @items[item - 1].flat_map(person => {
    uses
      .filter(use => not @grants.any(grant => @covers(grant, person, use, through)))
      .map(use => "{person} {use}")
  })
}

// They've withdrawn the use, and no grant since then counts, however short it is.
fn Model.has_withdrawn(self, person: Int, use: Text) -> Bool {
  @withdrawals.any(withdrawal => withdrawal.person == person and withdrawal.uses.has(use))
    and not @grants.any(grant => @covers(grant, person, use, grant.last_day))
}

fn Model.is_withdrawn(self, item: Int, uses: [Text]) -> Bool {
  @items[item - 1].any(person => uses.any(use => @has_withdrawn(person, use)))
}

fn Model.wording_in_search(self, item: Int, uses: [Text]) -> Wording {
  if @is_withdrawn(item, uses) { withheld } else { wording_of(item) }
}

fn Model.placement(self, id: Int) -> Placed {
  copy (@placed + @removed).first_where(placed => placed.id == id) else panic("it was placed")
}

fn Model.has_ended(self, publication: Publication) -> Bool { publication.ends_on < @today }

// The uses that a placement which is up is being put to today.
fn Model.uses_today(self, placed: Placed) -> List<Text> {
  if not @has_ended(placed.publication) { return placed.uses }
  placed.uses.filter(use => placed.uses.has("web") and use != "print")
}

fn Model.lacking_for(self, placed: Placed) -> List<Text> {
  if @removed.has(placed) { return [] }
  @lacking(placed.item, @uses_today(placed), max(placed.publication.ends_on, @today))
}

fn Model.status(self, placed: Placed) -> Text {
  if @removed.has(placed) { return "removed" }
  if @has_ended(placed.publication) {
    return if placed.uses.has("web") { "overdue" } else { "ended" }
  }

  if @lacking_for(placed).is_empty() { "cleared" } else { "flagged" }
}

fn Model.items_lacking(self, count: Int, uses: [Text], through: Int) -> List<Int> {
  ids = List.filled_by(@items.size, at => @items.size - at)
  ids.filter(item => @lacking(item, uses, through).size == count)
}

fn Model.flagged(self) -> List<Placed> {
  @placed.filter(each => @status(each) is "flagged" | "overdue")
}

fn Model.replacements(self, placed: Placed) -> List<Int> {
  if @status(placed) != "flagged" { return [] }

  beside = @placed.filter(other => other.publication == placed.publication)
  unused = @items_lacking(0, placed.uses, placed.publication.ends_on)
    .filter(item => not beside.any(other => other.item == item))
  copy unused.first_items(3)
}

// Returns the code that a new placement is refused with, or none if it's allowed.
fn Model.refusal(self, new: Placed) -> Text? {
  if @has_ended(new.publication) { return "ended" }
  if not @lacking_for(new).is_empty() { return "not_cleared" }
  is_there = @placed.any(other => {
    other.publication == new.publication and other.page == new.page and other.item == new.item
  })

  if is_there { "already_placed" } else { none }
}

fn Model.withdraw(edit self, person: Int, uses: [Text]) {
  @grants.retain(grant => grant.person != person or not uses.has(grant.use))
  @withdrawals.push(Withdrawal { person, uses, day: @today })
}

// The placement puts the person to a use that they withdrew, and haven't agreed to since.
fn Model.affects(self, withdrawal: Withdrawal, placed: Placed) -> Bool {
  since = @signed.filter(grant => grant.given_on >= withdrawal.day + 2)
  @items[placed.item - 1].has(withdrawal.person) and @uses_today(placed).any(use => {
    withdrawal.uses.has(use)
      and not since.any(grant => @covers(grant, withdrawal.person, use, placed.publication.ends_on))
  })
}

// This follows every step, so the model needn't know which of them can add to a list.
fn Model.update_lists(edit self) {
  for at in 0..@withdrawals.size {
    hit = @placed.filter(placed => @affects(@withdrawals[at], placed))
    for placed in hit { @withdrawals[at].listed.push_unique(placed.id) }
    @withdrawals[at].listed.sort()
  }
}

// Changes the terms, whether or not anyone has agreed to them.
fn Model.renew(edit self, id: Int, ends_on: Int, add_uses: [Text]) {
  edit publication = @publications[id - 1]
  publication = Publication { id, uses: either(publication.uses, add_uses), ends_on }
  for edit placed in @placed {
    if placed.publication.id == id {
      placed = Placed { ..placed, publication, uses: either(placed.uses, add_uses) }
    }
  }
}

data Visit is json.Json { person_id: Int, uses: List<Text>, placements: Int }

fn Model.visits(self, stuck: [Placed]) -> List<Visit> {
  lacks = stuck
    .filter(placed => not @is_withdrawn(placed.item, placed.uses))
    .map(placed => @lacking_for(placed))
  visits = everyone.map(person => Visit {
    person_id: person,
    uses: all_uses.filter(use => lacks.any(each => each.has("{person} {use}"))),
    placements: lacks.count(each => all_uses.any(use => each.has("{person} {use}"))),
  })

  visits.filter(visit => visit.placements > 0).sorted_by(visit => -visit.placements)
}

// ## The steps of a history

type Play { team: Charity, rng: random.Rng, model: Model = Model {} }

fn Play.some_person(edit self) -> Int { 1 + @rng.below(4) }
fn Play.some_people(edit self) -> List<Int> { everyone.filter(_ => @rng.below(3) == 0) }
fn Play.some_item(edit self) -> Int { 1 + @rng.below(@model.items.size) }
fn Play.some_end(edit self) -> Int { @model.today + @rng.below(3) }

fn Play.some_uses(edit self) -> List<Text> {
  first = copy all_uses[@rng.below(3)]
  all_uses.filter(use => use == first or @rng.below(3) == 0)
}

fn Play.consent(edit self) {
  (person, uses) = (@some_person(), @some_uses())
  giver = if @rng.below(3) == 0 or person == 4 { 1 + @rng.below(2) } else { person }
  (given_on, last_day) = (max(@model.today - @rng.below(2), 1), @some_end() + @rng.below(3))
  reply = @team.send_consent(person, uses, giver, date(given_on), date(last_day))
  if not @model.may_give(giver, person, given_on) {
    expect reply.status() == 409
    return
  }

  expect reply.status() == 201
  for use in uses {
    grant = Grant { person, use, giver, given_on, last_day }
    @model.signed.push(grant)
    ended = @model.withdrawals.filter(each => each.person == person and each.uses.has(use))
    if ended.all(withdrawal => given_on >= withdrawal.day + 2) { @model.grants.push(grant) }
  }
}

fn Play.withdraw(edit self) {
  (person, uses) = (@some_person(), @some_uses())
  @model.withdraw(person, uses)

  expected = @model.placed.filter(placed => {
    @model.items[placed.item - 1].has(person)
      and @model.uses_today(placed).any(use => uses.has(use))
  })

  report = @team.withdraw(person, uses)
  expect affected(report) == expected.map(placed => placed.id)
  for at, placed in expected { @compare_standing(report, "affected.{at}", placed) }
}

fn Play.add_item(edit self) {
  people = @some_people()
  @model.items.push(people)
  expect @team.add_titled(wording_of(@model.items.size).title, people) == @model.items.size
}

fn Play.correct_item(edit self) {
  (item, people) = (@some_item(), @some_people())
  @model.items[item - 1] = people
  expect @team.set_people(item, people).status() == 204
}

fn Play.correct_birth(edit self) {
  (person, age) = (@some_person(), Age.all[@rng.below(3)])
  @model.ages[person - 1] = age
  expect @team.set_birth(person, age.born_on, name_of(person)).status() == 204
}

fn Play.toggle_guardian(edit self, child: Int, guardian: Int) {
  if @model.guardians.has((child, guardian)) {
    @model.guardians.retain(pair => pair != (child, guardian))
    expect @team.remove_guardian(child, guardian).status() == 204
  } else if @model.is_child(guardian, @model.today) {
    expect @team.add_guardian(child, guardian).text_at("code") == "unfit_guardian"
  } else {
    @model.guardians.add((child, guardian))
    expect @team.add_guardian(child, guardian).status() == 204
  }
}

// It's usually a current one that's there already, so that publications get several items.
fn Play.some_publication(edit self) -> Publication {
  current = @model.publications.filter(each => not @model.has_ended(each))
  if not current.is_empty() and @rng.below(3) > 0 { return current[@rng.below(current.size)] }

  (uses, ends_on) = (@some_uses(), @some_end())
  publication = Publication { id: @team.add_publication(uses, date(ends_on)), uses, ends_on }
  @model.publications.push(publication)
  publication
}

fn Play.place(edit self) {
  (publication, item, page) = (@some_publication(), @some_item(), "{@rng.below(3)}")
  extra_uses = if @rng.below(3) == 0 { @some_uses() } else { [] }
  uses = either(publication.uses, extra_uses)
  reply = @team.place(publication.id, item, page, extra_uses)
  _ = @follow_placing(reply, Placed { id: 0, publication, page, item, uses })
}

// Checks the reply to a request for this placement, and returns whether it was made.
fn Play.follow_placing(edit self, reply: Reply, new: Placed) -> Bool {
  if @model.refusal(new) is some(code) {
    expect reply.text_at("code") == code
    return false
  }

  @model.placed.push(Placed { ..new, id: added(reply) })
  true
}

// An editor usually swaps out one that's flagged, and often for what was proposed.
fn Play.replace(edit self) {
  choices = if @rng.below(3) > 0 { @model.flagged() } else { copy @model.placed }
  current = copy @rng.choice(choices) else return
  proposed = @model.replacements(current)
  item = if @rng.below(2) == 0 and proposed.first() is some(first) { first } else { @some_item() }

  before = copy @model.placed
  @model.placed.retain(placed => placed.id != current.id)
  if @follow_placing(@team.replace(current.id, item), Placed { ..current, item }) {
    @model.removed.push(current)
  } else {
    @model.placed = before
  }
}

fn Play.take_down(edit self) {
  placed = @model.placed.pop() else return
  @model.removed.push(placed)
  expect @team.editor.delete("/placements/{placed.id}").status() == 204
}

fn Play.take_all_down(edit self) {
  publication = copy @rng.choice(@model.publications) else return
  @model.removed.append(@model.placed.filter(placed => placed.publication == publication))
  @model.placed.retain(placed => placed.publication != publication)
  expect @team.take_all_down(publication.id).status() == 204
}

// It's one that still shows someone, so that there's often somebody to ask. It may have ended.
fn Play.renew(edit self) {
  with_people = @model.placed.filter(placed => not @model.items[placed.item - 1].is_empty())
  chosen = copy @rng.choice(with_people) else return
  (id, ends_on) = (chosen.publication.id, @some_end() + @rng.below(3))
  add_uses = if @rng.below(2) == 0 { @some_uses() } else { [] }
  checked = @team.check_renewal(id, date(ends_on), add_uses)
  reply = @team.renew(id, date(ends_on), add_uses)
  if ends_on < @model.publications[id - 1].ends_on {
    expect checked.status() == 400 and reply.status() == 400
    return
  }

  before = copy @model
  @model.renew(id, ends_on, add_uses)
  stuck = @model.flagged().filter(placed => placed.publication.id == id)
  expect blocked(checked) == stuck.map(placed => placed.id)
  for at, placed in stuck { @compare_standing(checked, "blocked.{at}", placed) }
  expect checked.json_at("ask") == json.encode(@model.visits(stuck))

  if stuck.is_empty() {
    expect reply.status() == 200
  } else {
    expect_not_cleared(reply)
    @model = before
  }

  for placed in @model.placed + @model.removed {
    if placed.publication.id == id { compare_terms(@team.show(placed.id), "placement", placed) }
  }
}

// Runs a statement behind the server's back, and returns the id that it gives.
fn save_directly(statement: sql.Statement<sql.Returning<Int>>) -> Int {
  with db.Pool = db.new_pool(), Db = test_db.of_scene() {
    db.execute_one<Int>(statement) else panic("each of these statements changes a row")
  }
}

// Another version may have had other rules, so it checks nothing and updates no list.
fn Play.save_as_another_version(edit self) {
  (person, item, uses) = (@some_person(), @some_item(), @some_uses())
  match @rng.below(3) {
    0 => {
      _ = save_directly("""
        insert into withdrawal (person_id, uses, withdrawn_on, recorded_by)
        values ({person}, {uses}::text[], {date(@model.today)}::text::date, 1) returning id
        """)
      @model.withdraw(person, uses)
    }
    1 if not @model.items[item - 1].has(person) => {
      _ = save_directly("insert into appearance values ({item}, {person}) returning item_id")
      @model.items[item - 1] = (@model.items[item - 1] + [person]).sorted()
    }
    else => {
      (publication, page) = (@some_publication(), "old {@rng.below(1_000_000_000)}")
      id = save_directly("""
        insert into placement (publication_id, page, item_id, uses)
        values ({publication.id}, {page}, {item}, {publication.uses}::text[]) returning id
        """)
      @model.placed.push(Placed { id, publication, page, item, uses: publication.uses })
    }
  }
}

// The server is started again overnight.
fn Play.next_day(edit self) {
  skip_days(1)
  @model.today += 1
}

// ## Comparing the server with the model

fn gap_at(reply: Reply, path: Str) -> Text {
  "{reply.int_at("{path}.person_id")} {reply.text_at("{path}.use")}"
}

fn compare_terms(reply: Reply, path: Str, placed: Placed) {
  expect reply.int_at("{path}.publication_id") == placed.publication.id
  expect reply.text_at("{path}.page") == placed.page
  expect reply.json_at("{path}.uses") == json.encode(placed.uses)
  expect reply.text_at("{path}.ends_on") == date(placed.publication.ends_on)
}

fn Play.compare_standing(self, reply: Reply, path: Str, placed: Placed) {
  compare_terms(reply, "{path}.placement", placed)
  expect reply.int_at("{path}.item.id") == placed.item
  expect wording_at(reply, "{path}.item") == wording_of(placed.item)

  lacks =
    List.filled_by(reply.int_at("{path}.lacks.size"), at => gap_at(reply, "{path}.lacks.{at}"))
  expect lacks == @model.lacking_for(placed)
  expect reply.text_at("{path}.status") == @model.status(placed)
  expect ints(reply, "{path}.replacements", "id") == @model.replacements(placed)
}

fn Play.compare_search(edit self) {
  (uses, through) = (@some_uses(), @some_end())
  found = @team.search(uses, date(through))
  expect cleared(found) == @model.items_lacking(0, uses, through)
  expect lacking_one(found) == @model.items_lacking(1, uses, through)

  for at, item in lacking_one(found) {
    expect [gap_at(found, "lacking_one.{at}.lacks")] == @model.lacking(item, uses, through)
    expect wording_at(found, "lacking_one.{at}.item") == @model.wording_in_search(item, uses)
  }

  var named = Set<Int>()
  for at, item in cleared(found) {
    expect wording_at(found, "cleared.{at}.item") == @model.wording_in_search(item, uses)
    people = @model.items[item - 1].filter(_ => uses.has("name"))
    expect ints(found, "cleared.{at}.names", "person_id") == people
    expect texts(found, "cleared.{at}.names", "name") == people.map(name_of)
    named.extend(people)
  }

  for person in everyone { expect found.contains(name_of(person)) == named.has(person) }
  @compare_word_search(uses, through)
}

// Each title is short enough to be its own excerpt, and each photo's file is in wells/.
fn Play.compare_word_search(edit self, uses: [Text], through: Int) {
  word = ["photo", "pump", "well"][@rng.below(3)]
  found = @team.search(uses, date(through), "&q={word}")
  for count, list in ["cleared", "lacking_one"] {
    expected = @model.items_lacking(count, uses, through).filter(item => {
      not @model.is_withdrawn(item, uses) and wording_of(item).title.lower_ascii().contains(word)
    })

    expect ints(found, list, "item.id") == expected
    expect excerpts(found, list) == expected.map(item => wording_of(item).title)
  }
}

fn Play.compare_lists(edit self) {
  @model.update_lists()
  for number, withdrawal in @model.withdrawals {
    report = @team.editor.get("/withdrawals/{number + 1}")
    expect affected(report) == withdrawal.listed
    for at, id in withdrawal.listed {
      @compare_standing(report, "affected.{at}", @model.placement(id))
    }
  }
}

fn Play.compare(edit self) {
  @compare_search()
  @compare_lists()

  (flags, flagged) = (@team.editor.get("/flags"), @model.flagged())
  expect ints(flags, "items", "placement.id") == flagged.map(placed => placed.id)
  for at, placed in flagged { @compare_standing(flags, "items.{at}", placed) }
}

pub fn play_history(seed: u64) {
  var play = Play { team: Charity(), rng: random.new(seed) }
  for at, age in play.model.ages { _ = play.team.add_person(name_of(at + 1), age.born_on) }
  for child in [3, 4] {
    for guardian in [1, 2] { play.toggle_guardian(child, guardian) }
  }

  for _ in 0..5 { play.add_item() }

  // That leaves time to withdraw, to agree again two days later, and to have that corrected.
  for _day in 0..5 {
    for _ in 0..8 { play.consent() }
    for _ in 0..15 {
      match play.rng.below(19) {
        0..=4 => play.place()
        5..=6 => play.withdraw()
        7 => play.consent()
        8 => play.add_item()
        9 => play.correct_item()
        10 => play.correct_birth()
        11 => play.toggle_guardian(3 + play.rng.below(2), 1 + play.rng.below(2))
        12..=13 => play.replace()
        14..=17 => play.renew()
        else => if play.rng.below(4) == 0 { play.take_all_down() } else { play.take_down() }
      }

      play.compare()
    }

    for _ in 0..play.rng.below(4) { play.save_as_another_version() }
    play.next_day()
    play.compare()
  }
}

// ## Searching random texts for a word

// Each row has the ways to write one letter.
const alphabet: List<List<Text>> = [
  ["e", "E"],
  ["é", "É", "e\u{301}", "E\u{341}"],
  ["ê", "E\u{302}"],
  ["ệ", "Ệ", "ê\u{323}", "Ẹ\u{302}", "e\u{302}\u{323}"],
  ["ハ"],
  ["パ", "ハ\u{309a}"],
  ["σ", "ς", "Σ"],
  ["k", "K", "\u{212a}"],
  ["𐐨", "𐐀"],
  ["🌍"],
  ["%"],
  ["_"],
  ["\\"],
  ["."],
  ["["],
  ["|"],
  [" "],
  ["\n"],
]

data Letter { row: Int, written: Text }

fn some_letters(edit rng: random.Rng, count: Int) -> List<Letter> {
  List.filled_by(count, _ => {
    row = rng.below(alphabet.size)
    Letter { row, written: alphabet[row][rng.below(alphabet[row].size)] }
  })
}

fn written(letters: [Letter]) -> Text { letters.map(letter => letter.written).join("") }

// `q` has nothing to drop at its ends.
fn excerpt_in(text: [Letter], q: [Letter]) -> Text? {
  for at in 0..text.size {
    if text[at..].first_items(q.size).map(letter => letter.row) == q.map(letter => letter.row) {
      (before, after) = (written(text[..at]).char_list(), written(text[at + q.size..]).char_list())
      found = written(text[at..at + q.size])
      return Text.from_chars(before.last_items(20)) + found + Text.from_chars(after.first_items(20))
    }
  }

  none
}

data Texts { is_quotation: Bool, title: List<Letter>, content: List<Letter> }

fn Texts.excerpt(self, q: [Letter]) -> Text? {
  excerpt_in(@title, q) else (if @is_quotation { excerpt_in(@content, q) } else { none })
}

pub fn search_random_texts(seed: u64) {
  var rng = random.new(seed), items = List<Texts>()
  team = Charity()
  amina = team.add_consenting("Amina", ["print"], form_end)

  while items.size < 6 {
    (title, content) = (some_letters(edit rng, 25), some_letters(edit rng, 90))
    if written(title).is_blank() or written(content).is_blank() { continue }

    is_quotation = rng.below(3) > 0
    wording = Wording { title: written(title), content: written(content) }
    _ = added(team.send_item([amina], if is_quotation { "quotation" } else { "photo" }, wording))
    items.push(Texts { is_quotation, title, content })
  }

  for attempt in 0..15 {
    q = some_letters(edit rng, 1 + attempt % 3)
    if written(q).trim() != written(q) { continue }

    var expected = List<(Int, Text)>()
    for at, item in reverse items {
      if item.excerpt(q) is some(excerpt) { expected.push((at + 1, excerpt)) }
    }

    pages = team.pages_for(written(q))
    expect pages.flat_map(page => cleared(page)) == expected.map(each => each.0)
    expect pages.flat_map(page => excerpts(page)) == expected.map(each => each.1)
    expect pages.size == max(expected.size, 1)
  }
}
