// When a campaign closes.
import calls
import ./state { Campaign }

const longest_wait = 366 * 24h

pub fn check_closing_time(closes_at: Moment, now: Moment) {
  if closes_at <= now {
    fail calls.invalid("Choose a time in the future.", field: "closes_at")
  }

  if closes_at > now + longest_wait {
    fail calls.invalid("Choose a time within a year.", field: "closes_at")
  }
}

// Returns the closing time. This goes by the clock as well as the stage, since the count may be
// late.
pub fn check_open(campaign: Campaign, now: Moment) -> Moment {
  match campaign.stage {
    :open(closes_at) if now < closes_at => closes_at
    :draft => fail calls.forbidden("This campaign hasn't been launched.")
    :open(_) => fail calls.forbidden("This campaign has closed, and its rankings are locked.")
  }
}
