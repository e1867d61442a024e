import ./consent { Consent }

const signed_on = Date { year: 2027, month: 1, day: 1 }
const year_end = Date { year: 2027, month: 12, day: 31 }

fn adult(id: Int, uses: [Use]) -> Person {
  given = Consent { given_by: id, given_on: signed_on, last_day: year_end, uses }
  Person { id, born_on: Date { year: 1990, month: 5, day: 5 }, consents: [given] }
}

fn for_uses(uses: [Use]) -> Purpose { Purpose { uses, through: year_end } }

test "everyone has to have agreed to every use" {
  people = [adult(1, [:web, :print]), adult(2, [:web])]
  expect gaps(people, for_uses([:web])).is_empty()
  expect gaps(people, for_uses([:web, :print]))
    == [Gap { person_id: 2, use: :print, reason: :never_given }]
  expect gaps(people, for_uses([:print, :name])).size == 3
}

test "a use that's asked for twice is lacking once" {
  expect gaps([adult(1, [:web])], for_uses([:print, :print])).size == 1
}

test "a photo of nobody is cleared" { expect gaps([], for_uses(Use.all)).is_empty() }
