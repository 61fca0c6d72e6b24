// Chooses among the images that a machine can run.
import ./catalog { Build }
import ./names { Component }
import ./track_record { max_failures }

pub data Candidate {
  build: Build,
  failures: Size,       // how many times in a row it has failed on this machine
  suspect: Component?,  // a component of this machine for which it has been withdrawn
  is_due: Bool,         // for a trial on this machine
}

// Why a machine didn't get a build that it could run, and that's wanted more than the one it got.
pub type Doubt = failed_here(Build) | withdrawn(Build, Component)

fn Candidate.doubt(self) -> Doubt? {
  if @failures >= max_failures { :failed_here(@build) } else { :withdrawn(@build, try @suspect) }
}

pub type SkipReason = requirements | failing

// The build that a machine was pinned to at a startup, and why it didn't get that.
pub data SkippedPin { build: Build, reason: SkipReason }

pub data Choice {
  build: Build?,  // This is none if there are no candidates.
  passed_over: List<Doubt>,
  is_trial: Bool,
  is_pinned: Bool,
  skipped_pin: SkippedPin?,
}

// A pin comes first, then a trial, and then the usual choice. The candidates go from the most
// wanted to the safest, and `previous` is what the machine was last offered.
pub fn choose(
  candidates: [Candidate],
  pin: Build?,
  previous: Build?,
  may_have_trial: Bool,
) -> Choice {
  usual = usual_choice(candidates, previous)
  var pinned: Candidate? = none, skipped_pin: SkippedPin? = none
  if pin is some(build) {
    pinned = some(pinned_choice(candidates, build, usual, may_have_trial)) catch reason {
      skipped_pin = SkippedPin { build, reason }
      none
    }
  }

  trial = if pinned is none and may_have_trial { trial_choice(candidates, usual) } else { none }
  chosen = pinned else trial else usual
  Choice {
    build: chosen?.build,
    passed_over: if pinned is none { explain(candidates, chosen) } else { [] },
    is_trial: chosen is some(candidate) and candidate.needs_trial(usual),
    is_pinned: pinned is not none,
    skipped_pin,
  }
}

// A machine only gets a build that it's failing on by a trial, unless that's the usual choice.
fn Candidate.needs_trial(self, usual: Candidate?) -> Bool {
  @failures >= max_failures and self != usual
}

// A pinned build that keeps failing has to give way until its trial, or the pin would leave the
// machine hanging for ever.
fn pinned_choice(
  candidates: [Candidate],
  pin: Build,
  usual: Candidate?,
  may_have_trial: Bool,
) -> Candidate fails SkipReason {
  wanted = candidates.first_where(candidate => candidate.build == pin) else fail :requirements
  if wanted.needs_trial(usual) and not (may_have_trial and wanted.is_due) { fail :failing }
  wanted
}

// Returns the most wanted candidate that's due, if that's wanted more than the usual choice.
fn trial_choice(candidates: [Candidate], usual: Candidate?) -> Candidate? {
  claim if result is some(chosen) {
    any i, candidate in candidates {
      candidate == chosen
        and candidate.is_due
        and candidate != usual
        and every j in 0..i { not candidates[j].is_due and candidates[j] != usual }
    }
  }

  claim if result is none and usual is some(kept) and candidates.has(kept) {
    any i, candidate in candidates {
      candidate == kept and every j in 0..i { not candidates[j].is_due }
    }
  }

  position = try candidates.find_where(candidate => candidate == usual)
  candidates[..position].first_where(candidate => candidate.is_due)
}

// If all are in doubt the machine still gets one, since a doubtful image is better than none.
fn usual_choice(candidates: [Candidate], previous: Build?) -> Candidate? {
  claim if result is some(chosen) { candidates.has(chosen) } else { candidates.is_empty() }

  // **Falling back and steering.** The machine gets the first build that hasn't failed on it twice
  // in a row and isn't withdrawn from it.
  spec sound =
    candidates.find_where(candidate => candidate.failures < 2 and candidate.suspect is none)
  claim if sound is some(position) { result == candidates[position] }

  // If there's none, it gets one that has failed least. But once all have failed twice, a third
  // failure moves it on to another.
  spec must_move_on = (every candidate in candidates { candidate.failures >= 2 })
    and any candidate in candidates { candidate.build == previous and candidate.failures >= 3 }
  claim if sound is none and result is some(chosen) {
    every other in candidates {
      if must_move_on {
        chosen.build != previous or other.build == previous
      } else {
        chosen.failures <= other.failures
      }
    }
  }

  if candidates.first_where(candidate => candidate.doubt() is none) is some(best) { return best }
  least_failed = try candidates.reversed().min_by(candidate => candidate.failures)
  if least_failed.failures < max_failures { return least_failed }

  // The counts can be far apart, so going by them alone could keep a machine on one build for long.
  next_in_turn(candidates, previous) else least_failed
}

// Once the previous build has failed its extra try, the turn passes to the next more wanted one, or
// from the most wanted back to the safest.
fn next_in_turn(candidates: [Candidate], previous: Build?) -> Candidate? {
  at = try candidates.find_where(
    candidate => candidate.build == previous and candidate.failures > max_failures
  )
  (candidates[at..] + candidates[..at]).last_where(candidate => candidate.build != previous)
}

fn explain(candidates: [Candidate], chosen: Candidate?) -> List<Doubt> {
  position = candidates.find_where(candidate => candidate == chosen) else return []
  candidates[..position].filter_map(candidate => candidate.doubt())
}
