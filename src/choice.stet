// Chooses among the images that a machine can run.
import ./catalog { Build }
import ./evidence { max_failures }

pub data Candidate {
  build: Build,
  failures: Size,  // how many times in a row it has failed on this machine
}

fn Candidate.is_trusted(self) -> Bool { @failures < max_failures }

// The candidates go from the most wanted to the safest. If none is trusted, the machine takes them
// in turn, beginning with the safest, since a doubtful image is better than none.
pub fn choose(candidates: [Candidate]) -> Candidate? {
  if candidates.first_where(candidate => candidate.is_trusted()) is some(best) { return best }
  candidates.reversed().min_by(candidate => candidate.failures)
}
