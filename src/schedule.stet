// When a campaign closes.
import calls
import ./state { Campaign }

const longest_wait = 366 * 24h

// Returns the time to save. A change's clock counts whole milliseconds, so with a finer time the
// rankings would lock just after it.
pub fn closing_time(asked: Moment, now: Moment) -> Moment {
  if asked > now + longest_wait {
    fail calls.invalid("Choose a time within a year.", field: "closes_at")
  }

  if Moment.checked_from_ms(asked.ms()) is some(closes_at) and now < closes_at { return closes_at }
  fail calls.invalid("Choose a time in the future.", field: "closes_at")
}

// Returns the closing time. This goes by the clock as well as the stage, since the count may be
// late.
pub fn check_open(campaign: Campaign, now: Moment) -> Moment {
  match campaign.stage {
    :open(closes_at) if now < closes_at => closes_at
    :called_off(_) => fail calls.forbidden("This campaign has been called off.")
    :draft => fail calls.forbidden("This campaign hasn't been launched.")
    :open(_) | :decided(_) =>
      fail calls.forbidden("This campaign has closed, and its rankings are locked.")
  }
}

pub fn is_open(campaign: Campaign, now: Moment) -> Bool {
  campaign.stage is :open(closes_at) and now < closes_at
}
