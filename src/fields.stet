// The values that several routes read or reply with.
import error
import json { Json }
import sql { Row }
import time { Date }
import server/owned
import ./clearance { Purpose }
import ./consent { Use }

pub type Name = Text
  where not it.is_blank() and it.char_count() <= 200, "must have 1 to 200 characters"

pub type Uses = List<Use> where not it.is_empty(), "must have at least one use"

// An earlier year is a slip, and one in a date of birth would turn a child into an adult.
pub type Day = Date where it.year >= 1900, "must be in 1900 or later"

pub fn today() -> Date { time.date(Clock.now()) }

// With no use, everything would be cleared, and for a day that's past, a lapsed consent would
// count.
pub fn purpose(uses: [Use], through: Date) -> Purpose {
  claim if succeeds {
    result.through == through and every use: Use { result.uses.has(use) == uses.has(use) }
  }

  error.check(not uses.is_empty(), "name at least one use")
  error.check(through >= today(), "the publication's end date has passed")
  Purpose { uses: consent.each_once(uses), through }
}

// The reply to a request that adds a row.
pub data Added is Json, Row { id: Int }

// Reads a list's `after` and `limit` from the query string.
pub type Paging = owned.Wanted<100>
