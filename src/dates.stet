import error
import time

// Refuses a date that hasn't begun in any time zone.
pub fn check_has_begun(field: Str, date: time.Date, now: Moment) {
  if date > time.date(now + 14h) {
    fail error.with_field(error.bad_request("is in the future"), field)
  }
}
