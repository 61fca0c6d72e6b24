// Chooses among the images that a machine can run.
import ./catalog { Build }
import ./names { Component }
import ./track_record { max_failures }

pub data Candidate {
  build: Build,
  failures: Size,       // how many times in a row it has failed on this machine
  suspect: Component?,  // a component of this machine for which it has been withdrawn
  is_due: Bool,         // for a trial on this machine
  is_pinned: Bool,      // whether the catalog pins this machine to it
}

// Why a machine didn't get a build that it could run, and that's wanted more than the one it got.
pub type Doubt = failed_here(Build) | withdrawn(Build, Component)

fn Candidate.doubt(self) -> Doubt? {
  if @failures >= max_failures { :failed_here(@build) } else { :withdrawn(@build, try @suspect) }
}

// The candidates go from the most wanted to the safest, and `previous` is what the machine was last
// offered. If all are in doubt it still gets one, since a doubtful image is better than none.
pub fn choose(candidates: [Candidate], previous: Build?) -> Candidate? {
  claim if result is some(chosen) { candidates.has(chosen) } else { candidates.is_empty() }

  // **Falling back and steering.** The machine gets the first build that hasn't failed on it twice
  // in a row and isn't withdrawn from it.
  spec sound =
    candidates.find_where(candidate => candidate.failures < 2 and candidate.suspect is none)
  claim if sound is some(position) { result == candidates[position] }

  // If there's none, it gets one that has failed least. But once all have failed twice, a third
  // failure moves it on to another.
  spec must_move_on = (every candidate in candidates { candidate.failures >= 2 })
    and any candidate in candidates { candidate.build == previous and candidate.failures >= 3 }
  claim if sound is none and result is some(chosen) {
    every other in candidates {
      if must_move_on {
        chosen.build != previous or other.build == previous
      } else {
        chosen.failures <= other.failures
      }
    }
  }

  if candidates.first_where(candidate => candidate.doubt() is none) is some(best) { return best }
  least_failed = try candidates.reversed().min_by(candidate => candidate.failures)
  if least_failed.failures < max_failures { return least_failed }

  // The counts can be far apart, so going by them alone could keep a machine on one build for long.
  next_in_turn(candidates, previous) else least_failed
}

// Once the previous build has failed its extra try, the turn passes to the next more wanted one, or
// from the most wanted back to the safest.
fn next_in_turn(candidates: [Candidate], previous: Build?) -> Candidate? {
  at = try candidates.find_where(
    candidate => candidate.build == previous and candidate.failures > max_failures
  )
  (candidates[at..] + candidates[..at]).last_where(candidate => candidate.build != previous)
}

// Returns the most wanted candidate that's due, if that's wanted more than the usual choice.
pub fn trial(candidates: [Candidate], usual: Candidate?) -> Candidate? {
  claim if result is some(chosen) {
    any i, candidate in candidates {
      candidate == chosen
        and candidate.is_due
        and candidate != usual
        and every j in 0..i { not candidates[j].is_due and candidates[j] != usual }
    }
  }

  claim if result is none and usual is some(kept) and candidates.has(kept) {
    any i, candidate in candidates {
      candidate == kept and every j in 0..i { not candidates[j].is_due }
    }
  }

  position = try candidates.find_where(candidate => candidate == usual)
  candidates[..position].first_where(candidate => candidate.is_due)
}

pub data PinnedOffer { build: Build, is_trial: Bool }

// Returns none unless the machine is to get its pinned build. One that keeps failing has to give
// way to the usual choice until its trial, or the pin would leave the machine hanging for ever.
pub fn pinned(candidates: [Candidate], usual: Candidate?, may_have_trial: Bool) -> PinnedOffer? {
  wanted = try candidates.first_where(candidate => candidate.is_pinned)
  is_trial = wanted.failures >= max_failures and wanted != usual
  if is_trial and not (may_have_trial and wanted.is_due) { return none }
  PinnedOffer { build: wanted.build, is_trial }
}

pub fn explain(candidates: [Candidate], chosen: Candidate?) -> List<Doubt> {
  position = candidates.find_where(candidate => candidate == chosen) else return []
  candidates[..position].filter_map(candidate => candidate.doubt())
}
