// Chooses among the images that a machine can run.
import ./catalog { Build }
import ./names { Component }
import ./track_record { max_failures }

pub data Candidate {
  build: Build,
  failures: Size,       // how many times in a row it has failed on this machine
  suspect: Component?,  // a component of this machine for which it has been withdrawn
}

// Why a machine didn't get a build that it could run, and that's wanted more than the one it got.
pub type Doubt = failed_here(Build) | withdrawn(Build, Component)

fn Candidate.doubt(self) -> Doubt? {
  if @failures >= max_failures { :failed_here(@build) } else { :withdrawn(@build, try @suspect) }
}

// The candidates go from the most wanted to the safest. If all are in doubt, the machine takes them
// in turn, beginning with the safest, since a doubtful image is better than none.
pub fn choose(candidates: [Candidate]) -> Candidate? {
  claim if result is some(chosen) { candidates.has(chosen) } else { candidates.is_empty() }

  // **Falling back and steering.** The machine gets the first build that hasn't failed on it twice
  // in a row and isn't withdrawn from it.
  spec sound =
    candidates.find_where(candidate => candidate.failures < 2 and candidate.suspect is none)
  claim if sound is some(position) { result == candidates[position] }

  // If there's none, it isn't kept on one build while another has failed less.
  claim if sound is none and result is some(chosen) {
    every other in candidates { chosen.failures <= other.failures }
  }

  if candidates.first_where(candidate => candidate.doubt() is none) is some(best) { return best }
  candidates.reversed().min_by(candidate => candidate.failures)
}

pub fn explain(candidates: [Candidate], chosen: Candidate?) -> List<Doubt> {
  position = candidates.find_where(candidate => candidate == chosen) else return []
  candidates[..position].filter_map(candidate => candidate.doubt())
}
