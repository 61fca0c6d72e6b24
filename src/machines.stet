// One machine's recent startups.
import server/store
import ./hardware { Hardware }
import ./names { ImageName, StartupId }

// A datagram would have to be delayed through this many startups to be mistaken for a new one.
const remembered_attempts = 16

pub data Attempt {
  startup: StartupId,
  began: Moment,
  image: ImageName?,  // This is none if the machine met no image's requirements.
}

pub type Machine {
  pub readonly hardware: Hardware,            // as of the latest attempt
  pub readonly attempts: List<Attempt> = [],  // the oldest first
}

pub Machine is store.Row

pub fn Machine.new(hardware: Hardware) -> Machine { Machine { hardware } }

pub fn Machine.attempt(self, startup: StartupId) -> Attempt? {
  @attempts.first_where(attempt => attempt.startup == startup)
}

pub fn Machine.begin(edit self, take attempt: Attempt, hardware: Hardware) {
  require @attempt(attempt.startup) is none

  if @attempts.size >= remembered_attempts { _ = @attempts.remove(0) }
  @attempts.push(attempt)
  @hardware = hardware
}
