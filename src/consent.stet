// What one person has agreed to, and whether that covers a use. Nothing here reads the database or
// the clock. The spec functions say the rules in the requirements' terms, apart from the code.
import json { Json }
import sql { Row }
import time { Date, epoch_day }

// `name` is the use of the person's name beside the item.
pub type Use = print | web | fundraising | name
pub Use is Json
pub Use is Row

// Returns the same uses in their declared order, without repeats.
pub fn each_once(uses: [Use]) -> List<Use> {
  claim every use: Use { result.has(use) == uses.has(use) }

  Use.all.filter(use => uses.has(use))
}

pub data Guardian is Row { id: Int, born_on: Date }

// `last_day` is the last one that's covered.
pub data Consent is Row { given_by: Int, given_on: Date, last_day: Date, uses: List<Use> }

pub data Withdrawal is Row { withdrawn_on: Date, uses: List<Use> }

// All that decides what may be done with someone's picture or words. The lists have no order.
pub data Person {
  id: Int,
  born_on: Date,
  guardians: List<Guardian> = [],
  consents: List<Consent> = [],
  withdrawals: List<Withdrawal> = [],
}

// Why a use isn't covered.
pub type Reason = never_given | ends_too_soon | wrong_giver | withdrawn
pub Reason is Json

// ## The rules

spec fn age(born_on: Date, day: Date) -> Int {
  has_had_birthday =
    day.month > born_on.month or (day.month == born_on.month and day.day >= born_on.day)
  Int(day.year) - born_on.year - if has_had_birthday { 0 } else { 1 }
}

// An adult consents for themselves. A child's consent comes from a recorded guardian, who is adult.
// Nobody can consent for someone who isn't born yet.
spec fn is_rightful_giver(person: Person, giver: Int, day: Date) -> Bool {
  if day < person.born_on { return false }
  if age(person.born_on, day) >= 18 { return giver == person.id }
  any guardian in person.guardians { guardian.id == giver and age(guardian.born_on, day) >= 18 }
}

// It's dated at least two days after the withdrawal's day.
pub spec fn follows(consent: Consent, withdrawal: Withdrawal) -> Bool {
  epoch_day(withdrawal.withdrawn_on) + 2 <= epoch_day(consent.given_on)
}

// One consent has to cover the use through that day, and follow each withdrawal of the use.
pub spec fn has_consented(person: Person, use: Use, through: Date) -> Bool {
  any consent in person.consents {
    consent.uses.has(use)
      and through <= consent.last_day
      and is_rightful_giver(person, consent.given_by, consent.given_on)
      and every withdrawal in person.withdrawals {
        if withdrawal.uses.has(use) { follows(consent, withdrawal) }
      }
  }
}

// They've withdrawn the use, and nobody with the right to has agreed to it since.
pub spec fn has_withdrawn(person: Person, use: Use) -> Bool {
  (any withdrawal in person.withdrawals { withdrawal.uses.has(use) })
    and every consent in person.consents {
      if consent.uses.has(use) and is_rightful_giver(person, consent.given_by, consent.given_on) {
        any withdrawal in person.withdrawals {
          withdrawal.uses.has(use) and not follows(consent, withdrawal)
        }
      }
    }
}

// Somewhere on Earth, the form's date had begun before the withdrawal's day was over in UTC. The
// clocks that are furthest ahead are at UTC+14.
spec fn may_have_come_first(consent: Consent, withdrawal: Withdrawal) -> Bool {
  earliest_signing_hour = 24 * epoch_day(consent.given_on) - 14
  earliest_signing_hour < 24 * epoch_day(withdrawal.withdrawn_on) + 24
}

// ## The code

const age_of_consent = 18

pub fn is_child(born_on: Date, day: Date) -> Bool {
  claim result == (age(born_on, day) < 18)

  (Int(day.year), day.month, day.day) < (born_on.year + age_of_consent, born_on.month, born_on.day)
}

pub fn Person.accepts_consent_from(self, giver: Int, day: Date) -> Bool {
  claim result == is_rightful_giver(self, giver, day)

  if day < @born_on { return false }
  if not is_child(@born_on, day) { return giver == @id }
  @guardians.any(guardian => guardian.id == giver and not is_child(guardian.born_on, day))
}

// A form has only a local date, and a withdrawal has UTC's. So a form that's dated the next day may
// have been signed first.
const days_until_new_consent = 2

fn Withdrawal.ends(self, consent: Consent, use: Use) -> Bool {
  claim result == (@uses.has(use) and not follows(consent, self))

  days_later = consent.given_on.day_number() - @withdrawn_on.day_number()
  @uses.has(use) and days_later < days_until_new_consent
}

// Returns why `use` isn't covered through that day, or none if it is.
pub fn Person.missing(self, use: Use, through: Date) -> Reason? {
  claim (result is none) == has_consented(self, use, through)

  // A child is never covered unless a guardian has signed.
  claim if result is none and (every given in @consents { age(@born_on, given.given_on) < 18 }) {
    any given in @consents {
      any guardian in @guardians { guardian.id == given.given_by }
    }
  }

  // Nobody is covered by what was signed before they were born.
  claim if result is none {
    any given in @consents { given.uses.has(use) and @born_on <= given.given_on }
  }

  // Nobody is covered by what they may have signed before they withdrew, wherever they live.
  claim if result is none {
    any given in @consents {
      given.uses.has(use)
        and through <= given.last_day
        and is_rightful_giver(self, given.given_by, given.given_on)
        and every withdrawal in @withdrawals {
          if withdrawal.uses.has(use) { not may_have_come_first(given, withdrawal) }
        }
    }
  }

  // Editors are told of a withdrawal exactly when it's the person's last word, so that nobody asks
  // them again by mistake.
  claim (result == :withdrawn) == has_withdrawn(self, use)

  valid = @valid_consents(use)
  if valid.any(consent => through <= consent.last_day) { return none }
  if not valid.is_empty() { return :ends_too_soon }
  if @withdrawals.any(withdrawal => withdrawal.uses.has(use)) { return :withdrawn }
  if @consents.any(consent => consent.uses.has(use)) { :wrong_giver } else { :never_given }
}

// Returns the last day through which `use` is covered, if there is one.
pub fn Person.last_day(self, use: Use) -> Date? {
  claim every through: Date {
    has_consented(self, use, through) == (result is some(last) and through <= last)
  }

  @valid_consents(use).max_by(consent => consent.last_day)?.last_day
}

fn Person.valid_consents(self, use: Use) -> List<Consent> {
  given = @consents.filter(consent => consent.uses.has(use))
  standing =
    given.filter(consent => not @withdrawals.any(withdrawal => withdrawal.ends(consent, use)))
  standing.filter(consent => @accepts_consent_from(consent.given_by, consent.given_on))
}

// Ends every consent on record for these uses, and returns the withdrawal to save.
pub fn Person.withdraw(edit self, uses: [Use], today: Date) -> Withdrawal {
  claim every use: Use { result.uses.has(use) == uses.has(use) }
  claim every given in @consents { given.given_on <= result.withdrawn_on }

  // An earlier date would let in an old form that's entered late, and a later one would keep out
  // a new one.
  claim today <= result.withdrawn_on
  claim if every given in @consents { given.given_on <= today } { result.withdrawn_on == today }

  claim every use in uses {
    every through: Date { not has_consented(self, use, through) }
  }

  // A copy of the server whose clock is ahead may have taken a form that's dated tomorrow.
  var withdrawn_on = today
  for given in @consents {
    if given.given_on > withdrawn_on { withdrawn_on = given.given_on }
  }

  withdrawal = Withdrawal { withdrawn_on, uses: each_once(uses) }
  @withdrawals.push(withdrawal)
  withdrawal
}
