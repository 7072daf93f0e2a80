// The types of fields that several requests have, and their limits.
import error { Sentence }
import time { Date }
import server/owned

pub type Name = Text where 1 <= it.char_count() <= 200 and not it.is_blank()
pub type Note = Text where 1 <= it.char_count() <= 4000 and not it.is_blank()

// A list's `after` and `limit`, from the query string.
pub type Paging = owned.Wanted<100>

// Postgres has no year 0.
pub type Day = Date where it.year >= 1

// How far ahead of UTC the office's clock can be.
const earliest_zone = 14h

// Neither work nor a payment can be dated after today.
pub fn check_has_come(day: Date, code: Sentence) {
  today = time.date(Clock.now() + earliest_zone)
  if day > today {
    fail error.bad_request("that day hasn't come yet", code: code)
  }
}
