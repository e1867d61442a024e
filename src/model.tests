// A plain model of the requirements, which uses none of the server's code, and a random history
// that's played on both. A day is its number in March 2027, and an id is a position plus one.
import random
import ./charity { Charity, added, affected, cleared, ints, lacking_one, skip_days }

const all_uses: List<Text> = ["print", "web", "name"]

// The third comes of age on the 3rd. Only the first is ever a guardian.
const births: List<Text> = ["1980-01-01", "1990-01-01", "2009-03-03", "2018-01-01"]
const everyone: List<Int> = [1, 2, 3, 4]

fn is_child(person: Int, day: Int) -> Bool { person == 4 or (person == 3 and day < 3) }
fn date(day: Int) -> Text { "2027-03-{day.zero_pad(2)}" }

data Grant { person: Int, use: Text, giver: Int, given_on: Int, last_day: Int }
data Placed { id: Int, item: Int, uses: List<Text>, ends_on: Int }

// A withdrawal deletes the grants that it ends, and `withdrawn_on` keeps older forms out after it.
data Model {
  today: Int = 1,
  wards: Set<Int> = Set(),
  grants: List<Grant> = [],
  withdrawn_on: Map<(Int, Text), Int> = Map(),
  items: List<List<Int>> = [],
  placed: List<Placed> = [],
}

fn Model.may_give(self, giver: Int, person: Int, day: Int) -> Bool {
  if is_child(person, day) { giver == 1 and @wards.has(person) } else { giver == person }
}

fn Model.count_lacking(self, item: Int, uses: [Text], through: Int) -> Int {
  @items[item - 1].sum(person => uses.count(use => not @grants.any(grant => {
    grant.person == person
      and grant.use == use
      and grant.last_day >= through
      and @may_give(grant.giver, person, grant.given_on)
  })))
}

fn Model.items_lacking(self, count: Int, uses: [Text], through: Int) -> List<Int> {
  ids = List.filled_by(@items.size, at => @items.size - at)
  ids.filter(item => @count_lacking(item, uses, through) == count)
}

type Play { team: Charity, rng: random.Rng, model: Model = Model {} }

fn Play.some_person(edit self) -> Int { 1 + @rng.below(4) }
fn Play.some_people(edit self) -> List<Int> { everyone.filter(_ => @rng.below(3) == 0) }
fn Play.some_end(edit self) -> Int { @model.today + @rng.below(3) }

fn Play.some_uses(edit self) -> List<Text> {
  first = copy all_uses[@rng.below(3)]
  all_uses.filter(use => use == first or @rng.below(3) == 0)
}

fn Play.consent(edit self) {
  (person, uses) = (@some_person(), @some_uses())
  giver = if @rng.below(3) == 0 or person == 4 { 1 } else { person }
  (given_on, last_day) = (max(@model.today - @rng.below(2), 1), @some_end() + @rng.below(3))
  reply = @team.send_consent(person, uses, giver, date(given_on), date(last_day))
  if not @model.may_give(giver, person, given_on) {
    expect reply.status() == 409
    return
  }

  expect reply.status() == 201
  for use in uses {
    if given_on > (@model.withdrawn_on.get((person, use)) else 0) {
      @model.grants.push(Grant { person, use, giver, given_on, last_day })
    }
  }
}

fn Play.withdraw(edit self) {
  (person, uses) = (@some_person(), @some_uses())
  @model.grants.retain(grant => grant.person != person or not uses.has(grant.use))
  for use in uses { @model.withdrawn_on[(person, use)] = @model.today }

  expected = @model.placed.filter(placed => {
    @model.items[placed.item - 1].has(person) and placed.uses.any(use => uses.has(use))
  })

  report = @team.withdraw(person, uses)
  expect affected(report) == expected.map(placed => placed.id)

  for at, placed in expected {
    expect ints(report, "affected.{at}.replacements", "id")
      == @model.items_lacking(0, placed.uses, placed.ends_on).first_items(3)
  }
}

fn Play.add_item(edit self) {
  people = @some_people()
  @model.items.push(people)
  expect @team.add_item(people) == @model.items.size
}

fn Play.correct_item(edit self) {
  (item, people) = (1 + @rng.below(@model.items.size), @some_people())
  @model.items[item - 1] = people
  expect @team.set_people(item, people).status() == 204
}

fn Play.toggle_guardian(edit self, child: Int) {
  if @model.wards.has(child) {
    @model.wards.retain(ward => ward != child)
    expect @team.worker.delete("/people/{child}/guardians/1").status() == 204
  } else {
    @model.wards.add(child)
    expect @team.add_guardian(child, 1).status() == 204
  }
}

fn Play.place(edit self) {
  (item, uses, ends_on) = (1 + @rng.below(@model.items.size), @some_uses(), @some_end())
  reply = @team.place(@team.add_publication(uses, date(ends_on)), item)
  if @model.count_lacking(item, uses, ends_on) > 0 {
    expect reply.text_at("code") == "not_cleared"
    return
  }

  @model.placed.push(Placed { id: added(reply), item, uses, ends_on })
}

fn Play.take_down(edit self) {
  placed = @model.placed.pop() else return
  expect @team.editor.delete("/placements/{placed.id}").status() == 204
}

fn Play.next_day(edit self) {
  skip_days(1)
  today = @model.today + 1
  @model.today = today
  @model.placed.retain(placed => placed.ends_on >= today)
}

fn Play.compare(edit self) {
  (uses, through) = (@some_uses(), @some_end())
  found = @team.search(uses, date(through))
  expect cleared(found) == @model.items_lacking(0, uses, through)
  expect lacking_one(found) == @model.items_lacking(1, uses, through)

  flagged = @model.placed.filter(placed => {
    @model.count_lacking(placed.item, placed.uses, placed.ends_on) > 0
  })

  expect @team.flagged() == flagged.map(placed => placed.id)
}

pub fn play_history(seed: u64) {
  var play = Play { team: Charity(), rng: random.new(seed) }
  for born_on in births { _ = play.team.add_person("Someone", born_on) }
  for child in [3, 4] { play.toggle_guardian(child) }
  for _ in 0..5 { play.add_item() }

  for _day in 0..4 {
    for _ in 0..8 { play.consent() }
    for _ in 0..10 {
      match play.rng.below(12) {
        0..=4 => play.place()
        5..=6 => play.withdraw()
        7 => play.consent()
        8 => play.add_item()
        9 => play.correct_item()
        10 => play.toggle_guardian(3 + play.rng.below(2))
        else => play.take_down()
      }

      play.compare()
    }

    play.next_day()
  }
}
