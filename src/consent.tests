fn day(text: Str) -> Date { Date.parse(text) else panic("a test's date is valid") }

fn web_consent(given_by: Int, given_on: Str, last_day: Str = "2030-12-31") -> Consent {
  Consent { given_by, given_on: day(given_on), last_day: day(last_day), uses: [:web] }
}

fn adult(consents: [Consent]) -> Person { Person { id: 1, born_on: day("1990-05-05"), consents } }

// She turns 18 on 2028-06-15, and her guardian's id is 2.
fn child(consents: [Consent]) -> Person {
  guardians = [Guardian { id: 2, born_on: day("1980-01-01") }]
  Person { id: 1, born_on: day("2010-06-15"), guardians, consents }
}

fn Person.missing_web(self) -> Reason? { @missing(:web, day("2029-12-31")) }

fn is_child_on(born_on: Str, on: Str) -> Bool { is_child(day(born_on), day(on)) }

test is_child_on {
  "2010-06-15", "2028-06-14" => true
  "2010-06-15", "2028-06-15" => false
  "2008-02-29", "2026-02-28" => true
  "2008-02-29", "2026-03-01" => false
  "9999-12-31", "9999-12-31" => true
}

test "a consent covers its own uses, through its last day" {
  person = adult([web_consent(1, "2027-01-01", last_day: "2027-12-31")])
  expect person.missing(:web, day("2027-12-31")) is none
  expect person.missing(:web, day("2028-01-01")) == :ends_too_soon
  expect person.missing(:print, day("2027-12-31")) == :never_given
  expect adult([]).missing_web() == :never_given
}

test "a child's consent counts only if an adult guardian gave it" {
  expect child([web_consent(2, "2027-01-01")]).missing_web() is none
  expect child([web_consent(1, "2027-01-01")]).missing_web() == :wrong_giver
  expect child([web_consent(3, "2027-01-01")]).missing_web() == :wrong_giver

  sibling = Guardian { id: 2, born_on: day("2009-01-02") }
  person = Person { ..child([web_consent(2, "2027-01-01")]), guardians: [sibling] }
  expect person.missing_web() == :wrong_giver
}

test "from the 18th birthday, only the person can consent" {
  expect child([web_consent(2, "2028-06-15")]).missing_web() == :wrong_giver
  expect child([web_consent(1, "2028-06-15")]).missing_web() is none
}

test "a withdrawal ends the consents of the next day and before, for its own uses" {
  var person = adult([web_consent(1, "2027-03-01"), web_consent(1, "2027-01-01")])
  person.withdrawals.push(Withdrawal { withdrawn_on: day("2027-04-01"), uses: [:print] })
  expect person.missing_web() is none

  person.withdrawals.push(Withdrawal { withdrawn_on: day("2027-03-01"), uses: [:web] })
  expect person.missing_web() == :withdrawn

  person.consents.push(web_consent(1, "2027-03-02"))
  expect person.missing_web() == :withdrawn

  person.consents.push(web_consent(1, "2027-03-03"))
  expect person.missing_web() is none
}

fn counts_after(withdrawn_on: Str, given_on: Str) -> Bool {
  withdrawals = [Withdrawal { withdrawn_on: day(withdrawn_on), uses: [:web] }]
  Person { ..adult([web_consent(1, given_on, "9999-12-31")]), withdrawals }.missing_web() is none
}

test counts_after {
  "2027-12-31", "2028-01-01" => false
  "2027-12-31", "2028-01-02" => true
  "2027-02-28", "2027-03-01" => false
  "2028-02-28", "2028-03-01" => true
  "9999-12-31", "9999-12-31" => false
}

test "a withdrawal ends a consent that another clock dated later" {
  var person = adult([web_consent(1, "2027-03-02")])
  expect person.withdraw([:web], day("2027-03-01")).withdrawn_on == day("2027-03-02")
  expect person.missing_web() == :withdrawn
}

test "the reason is still the withdrawal, if the only form since then doesn't count" {
  var person = child([web_consent(2, "2027-01-01"), web_consent(3, "2027-03-03")])
  person.withdrawals.push(Withdrawal { withdrawn_on: day("2027-03-01"), uses: [:web] })
  expect person.missing_web() == :withdrawn
}

// A corrected date of birth can leave such a form on record.
test "a form that's dated before the child was born doesn't count" {
  expect child([web_consent(2, "2010-06-14")]).missing_web() == :wrong_giver
  expect child([web_consent(2, "2010-06-15")]).missing_web() is none
}
