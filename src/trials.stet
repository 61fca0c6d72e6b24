// When a build that a machine is failing on is due for another try.
import ./catalog { Build, RetryAfter }
import ./track_record { Tally, TrackRecord }

// Each failed trial doubles the wait, up to this many times.
const max_doublings = 4

// A build that a machine is failing on.
pub data Countdown { build: Build, failures: Size, trial_in: Size? }

// Returns how many more good startups a failing machine needs, or none if no number would do.
pub fn trial_in(record: TrackRecord, tally: Tally, retry_after: RetryAfter?) -> Size? {
  if tally.retries > record.failed_at.retries { return 0 }

  wait: Int = (try retry_after) * 2.pow(min(record.failed_trials, max_doublings))
  max(wait - (tally.good_startups - record.failed_at.good_startups), 0)
}

pub spec fn wait_after(failed_trials: Int, retry_after: Int) -> Int {
  match failed_trials {
    0 => retry_after
    1 => 2 * retry_after
    2 => 4 * retry_after
    3 => 8 * retry_after
    else => 16 * retry_after
  }
}

// What `is_due` means, written separately for the claims.
pub spec fn has_waited(
  record: TrackRecord,
  good_startups: Int,
  retries: Int,
  retry_after: RetryAfter?,
) -> Bool {
  record.failures >= 2
    and (retries > record.failed_at.retries
      or (retry_after is some(first_wait)
        and good_startups - record.failed_at.good_startups
          >= wait_after(record.failed_trials, first_wait)))
}

pub fn is_due(record: TrackRecord, tally: Tally, retry_after: RetryAfter?) -> Bool {
  claim result == has_waited(record, tally.good_startups, tally.retries, retry_after)

  record.verdict is :failing and trial_in(record, tally, retry_after) == 0
}
