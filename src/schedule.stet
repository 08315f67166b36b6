// When a campaign closes.
import calls

const longest_wait = 366 * 24h

pub fn check_closing_time(closes_at: Moment, now: Moment) {
  if closes_at <= now {
    fail calls.invalid("Choose a time in the future.", field: "closes_at")
  }

  if closes_at > now + longest_wait {
    fail calls.invalid("Choose a time within a year.", field: "closes_at")
  }
}
