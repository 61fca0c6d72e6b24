// When a build that a machine is failing on is due for another try.
import ./catalog { Build, RetryAfter }
import ./track_record { Tally, TrackRecord }

// A build that a machine is failing on.
pub data Countdown { build: Build, failures: Size, trial_in: Size? }

// Returns how many more good startups a failing machine needs, or none if no number would do.
pub fn trial_in(record: TrackRecord, tally: Tally, retry_after: RetryAfter?) -> Size? {
  wait = try retry_after
  max(wait - (tally.good_startups - record.failed_at.good_startups), 0)
}
