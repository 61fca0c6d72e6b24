// Chooses among the images that a machine can run.
import ./catalog { Build }
import ./names { Component }
import ./track_record { max_failures }

pub data Candidate {
  build: Build,
  failures: Size,       // how many times in a row it has failed on this machine
  suspect: Component?,  // a component of this machine for which it has been withdrawn
}

fn Candidate.is_trusted(self) -> Bool { @failures < max_failures and @suspect is none }

// The candidates go from the most wanted to the safest. If none is trusted, the machine takes them
// in turn, beginning with the safest, since a doubtful image is better than none.
pub fn choose(candidates: [Candidate]) -> Candidate? {
  if candidates.first_where(candidate => candidate.is_trusted()) is some(best) { return best }
  candidates.reversed().min_by(candidate => candidate.failures)
}
