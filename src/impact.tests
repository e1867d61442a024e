import ./consent { Consent }

fn march(day: time.Day) -> Date { Date { year: 2027, month: 3, day } }

const amina = Person { id: 1, born_on: Date { year: 1990, month: 5, day: 5 } }
const withdrawal = Withdrawal { withdrawn_on: march(10), uses: [:web, :name] }
const on_web = Showing { id: 7, person_id: 1, uses: [:web, :name], ends_on: march(20) }

fn listed(person: Person, showings: [Showing]) -> List<Int> {
  affected(person, withdrawal, showings, march(10)).keys()
}

test "a placement is listed once, however many ways it's affected" {
  expect listed(amina, [on_web, on_web]) == [7]
}

test "a placement is affected only if it still shows the person for a withdrawn use" {
  expect listed(amina, [Showing { ..on_web, ends_on: march(10) }]) == [7]
  expect listed(amina, [Showing { ..on_web, ends_on: march(9) }]) == [7]
  expect listed(amina, [Showing { ..on_web, uses: [:print, :name], ends_on: march(10) }]) == [7]
  expect listed(amina, [Showing { ..on_web, uses: [:print, :name], ends_on: march(9) }]) == []
  expect listed(amina, [Showing { ..on_web, person_id: 2 }]) == []
  expect listed(amina, [Showing { ..on_web, uses: [:print] }]) == []
}

test "a placement that the person has agreed to again isn't affected" {
  again = Consent { given_by: 1, given_on: march(12), last_day: march(20), uses: [:web, :name] }
  expect listed(Person { ..amina, consents: [again] }, [on_web]) == []
  expect listed(Person { ..amina, consents: [Consent { ..again, given_on: march(11) }] }, [on_web])
    == [7]
  expect listed(Person { ..amina, consents: [Consent { ..again, uses: [:web] }] }, [on_web]) == [7]
}

test "an overdue page is judged through its end date, and not through today" {
  again = Consent { given_by: 1, given_on: march(12), last_day: march(20), uses: [:web, :name] }
  longer = Showing { ..on_web, id: 8, ends_on: march(21) }
  expect affected(Person { ..amina, consents: [again] }, withdrawal, [on_web, longer], march(25))
      .keys()
    == [8]
}
