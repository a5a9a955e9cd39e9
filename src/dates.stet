// Checks the dates that callers send.
import error
import time
import ./catalog { Catalog }

// Refuses a date that hasn't begun in any time zone.
pub fn check_has_begun(field: Str, date: time.Date, now: Moment) {
  if date > time.date(now + 14h) {
    fail error.with_field(error.bad_request("is in the future"), field)
  }
}

// Returns the last release that a player knew. She gives its number, or the day that she last
// played.
pub fn last_release(catalog: Catalog, day: time.Date?, number: Int?, now: Moment) -> Int {
  match (day, number) {
    (some(last_played), none) => {
      check_has_begun("last_played", last_played, now)
      catalog.release_before(last_played)
    }
    (none, some(release)) => {
      if 0 <= release <= catalog.latest_release() { return release }
      fail error.with_field(error.bad_request("hasn't been published"), "last_release")
    }
    else => fail error.bad_request("give either last_played or last_release")
  }
}
