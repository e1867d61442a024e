// Which placements a withdrawal affects.
import sql { Row }
import time { Date }
import ./clearance
import ./consent { Person, Use, Withdrawal, follows, has_consented, has_withdrawn }

// A placement that's still on its page, and one person who is in its item.
pub data Showing is Row { id: Int, person_id: Int, uses: List<Use>, ends_on: Date }

// The person as they'd stand if this were their only withdrawal.
fn after_only(person: Person, withdrawal: Withdrawal) -> Person {
  Person { ..person, withdrawals: [withdrawal] }
}

// Every use lasts through the end date. On a web page, all but print go on after it.
spec fn goes_on(use: Use, showing: Showing, today: Date) -> Bool {
  today <= showing.ends_on or (showing.uses.has(:web) and use != :print)
}

// It still puts them to a withdrawn use that they haven't agreed to again.
spec fn is_affected(showing: Showing, person: Person, withdrawal: Withdrawal, today: Date) -> Bool {
  showing.person_id == person.id and any use in showing.uses {
    goes_on(use, showing, today)
      and withdrawal.uses.has(use)
      and not has_consented(person, use, showing.ends_on)
  }
}

// The placement with this id belongs on the withdrawal's list.
pub spec fn is_listed(
  id: Int,
  person: Person,
  withdrawal: Withdrawal,
  showings: [Showing],
  today: Date,
) -> Bool {
  any showing in showings {
    showing.id == id and is_affected(showing, after_only(person, withdrawal), withdrawal, today)
  }
}

// Returns the ids of the affected placements.
pub fn affected(
  person: Person,
  withdrawal: Withdrawal,
  showings: [Showing],
  today: Date,
) -> Set<Int> {
  claim every id: Int {
    result.has(id) == is_listed(id, person, withdrawal, showings, today)
  }

  // Whoever has signed nothing since is left on no current page for a use that they withdrew.
  claim if every given in person.consents { not follows(given, withdrawal) } {
    every showing in showings {
      every use in withdrawal.uses {
        if showing.person_id == person.id and showing.uses.has(use) and today <= showing.ends_on {
          result.has(showing.id)
        }
      }
    }
  }

  // Whoever hasn't agreed again is left on no web page against their withdrawal, however long ago
  // it was meant to end.
  claim every showing in showings {
    every use in withdrawal.uses {
      if showing.person_id == person.id
          and showing.uses.has(:web)
          and showing.uses.has(use)
          and use != :print
          and has_withdrawn(after_only(person, withdrawal), use) {
        result.has(showing.id)
      }
    }
  }

  // A placement that the person's records do allow is never listed, once the withdrawal is among
  // them.
  claim if person.withdrawals.has(withdrawal) {
    every id in result {
      any showing in showings {
        showing.id == id
          and any use in showing.uses { not has_consented(person, use, showing.ends_on) }
      }
    }
  }

  standing = after_only(person, withdrawal)
  var ids = Set<Int>()
  for showing in showings {
    if affects(showing, standing, withdrawal, today) { ids.add(showing.id) }
  }

  ids
}

fn affects(showing: Showing, person: Person, withdrawal: Withdrawal, today: Date) -> Bool {
  claim result == is_affected(showing, person, withdrawal, today)

  if showing.person_id != person.id { return false }
  uses = if today <= showing.ends_on { showing.uses } else { clearance.lasting_uses(showing.uses) }
  uses.any(use => {
    withdrawal.uses.has(use) and person.missing(use, showing.ends_on) is not none
  })
}
