// One machine's recent startups.
import server/store
import ./catalog { Build }
import ./choice { Doubt, SkippedPin }
import ./evidence { Finding }
import ./hardware { Hardware }
import ./names { StartupId }

// A datagram would have to be delayed through this many startups to be mistaken for a new one.
const remembered_attempts = 16

// A record outlasts its build by this many startups, in case that's put back in the catalog. A
// success stays longer, for as long as dropping it would bring a withdrawal into force.
const max_absence = 16

pub type Outcome =
  | pending
  | succeeded
  | failed
  | silent  // The machine started up again without saying how it went.

// What a machine says about one of its startups.
pub data Report { startup: StartupId, is_success: Bool }

pub data Attempt {
  startup: StartupId,
  began: Moment,
  build: Build?,  // This is none if the machine met no image's requirements.
  passed_over: List<Doubt>,
  outcome: Outcome = :pending,
  is_outdated: Bool = false,  // whether the machine's components have changed since
  is_trial: Bool = false,
  is_pinned: Bool = false,  // whether it got its build by a pin
  skipped_pin: SkippedPin? = none,
}

pub fn Attempt.is_reported(self) -> Bool { @outcome is :succeeded | :failed }

pub spec fn Attempt.came_up(self) -> Bool { @outcome is :succeeded and @build is not none }

// Whether this is the same attempt, of which more may have become known. The first report stands.
pub spec fn Attempt.continues(self, earlier: Attempt) -> Bool {
  @startup == earlier.startup
    and @build == earlier.build
    and @is_trial == earlier.is_trial
    and @is_pinned == earlier.is_pinned
    and @skipped_pin == earlier.skipped_pin
    and (if earlier.outcome is :succeeded | :failed { @outcome == earlier.outcome })
}

// How many startups a machine has made since a build left the catalog.
data Absence { build: Build, startups: Int }

pub type Machine {
  pub readonly hardware: Hardware,            // as of the latest attempt
  pub readonly attempts: List<Attempt> = [],  // the oldest first
  absences: List<Absence> = [],               // An empty Map would take a kilobyte.
  pub readonly good_startups: Size = 0,       // those that had an image, and a success that counted
}
  claim @attempts.size <= 16
  // A startup has one attempt.
  // allow(slow-guard): There are at most 16.
  claim every j in 0..@attempts.size {
    every i in 0..j { @attempts[i].startup != @attempts[j].startup }
  }
  // Only the latest attempt can still be waiting for its result.
  claim every i in 1..@attempts.size { @attempts[i - 1].outcome is not :pending }
  claim every attempt in @attempts { not (attempt.outcome is :pending and attempt.is_outdated) }

pub Machine is store.Row

pub fn Machine.new(hardware: Hardware) -> Machine { Machine { hardware } }

pub fn Machine.attempt(self, startup: StartupId) -> Attempt? {
  @attempts.first_where(attempt => attempt.startup == startup)
}

// The latest attempt is never outdated, so its success has counted.
pub fn Machine.has_just_started_well(self) -> Bool {
  @attempts.last() is some(latest) and latest.outcome is :succeeded and latest.build is not none
}

pub spec fn Machine.has_same_offers(self, earlier: Machine) -> Bool {
  @attempts.size == earlier.attempts.size and every i, attempt in @attempts {
    attempt.continues(earlier.attempts[i])
      and attempt.is_outdated == earlier.attempts[i].is_outdated
  }
}

fn Machine.absence(self, build: Build) -> Int? {
  @absences.first_where(absence => absence.build == build)?.startups
}

// Counts a startup at which the catalog lacked these builds. Any other build's count starts again.
pub fn Machine.count_absences(edit self, unlisted: [Build]) {
  @absences = unlisted.map(build => Absence { build, startups: (@absence(build) else 0) + 1 })
}

// Whether an unlisted build was tried, or left the catalog, too recently to drop its record.
pub fn Machine.still_needs(self, build: Build) -> Bool {
  @attempts.any(attempt => attempt.build == build)
    or (@absence(build) is some(startups) and startups < max_absence)
}

pub fn Machine.begin(edit self, take attempt: Attempt, hardware: Hardware) {
  proved require @attempt(attempt.startup) is none and not attempt.is_outdated
  proved require every earlier in @attempts { earlier.outcome is not :pending }

  // The latest 16 are kept.
  spec kept = (old @attempts)[if old @attempts.size >= 16 { 1 } else { 0 }..]
  claim @attempts.size == kept.size + 1 and @attempts[kept.size] == attempt
  claim @hardware == hardware

  // They stay as they were, except that a change of components outdates them for good.
  spec has_changed = not (old @hardware).lists_same_components(hardware)
  claim every i, earlier in kept {
    @attempts[i] == Attempt { ..earlier, is_outdated: earlier.is_outdated or has_changed }
  }

  if @attempts.size >= remembered_attempts { _ = @attempts.remove(0) }
  if not @hardware.has_same_components(hardware) {
    for edit earlier in @attempts { earlier.is_outdated = true }
  }

  @attempts.push(attempt)
  @hardware = hardware
}

// Returns what the report shows that wasn't known. The first report of an attempt stands, and a
// failure isn't news if the attempt has already been counted as one for its silence. An outdated
// attempt shows nothing about the components that the machine has now.
pub fn Machine.report(edit self, report: Report) -> Finding? {
  claim @has_same_offers(old self)
  claim every attempt in @attempts {
    if attempt.startup == report.startup { attempt.is_reported() }
  }

  claim if every attempt in old @attempts {
    attempt.startup != report.startup or attempt.is_reported()
  } {
    result is none and identical(self, old self)
  }

  // What it shows is about the components of that very startup.
  claim if result is some(finding) {
    finding.components == @hardware.components and any attempt in old @attempts {
      attempt.startup == report.startup and not attempt.is_outdated
    }
  }

  // Only a startup's first report can make it a good one.
  claim @good_startups == old @good_startups + if result?.is_success == true { 1 } else { 0 }
  claim if result is some(finding) {
    finding.is_success == report.is_success and any i, attempt in old @attempts {
      attempt.startup == report.startup
        and attempt.build == finding.build
        and attempt.is_trial == finding.is_trial
        and not attempt.is_reported()
        and if not report.is_success {
          attempt.outcome is :pending and @attempts[i].outcome is :failed
        }
    }
  }

  edit attempt =
    @attempts.first_where(attempt => attempt.startup == report.startup) else return none
  if attempt.outcome is :succeeded | :failed { return none }
  is_news = report.is_success or attempt.outcome is :pending
  attempt.outcome = if report.is_success { :succeeded } else { :failed }
  if attempt.is_outdated or not is_news { return none }
  build = try attempt.build
  if report.is_success { @good_startups += 1 }
  Finding {
    build,
    is_success: report.is_success,
    is_trial: attempt.is_trial,
    components: @hardware.components,
  }
}

// Counts the latest attempt as a failure, if the machine hasn't reported on it.
pub fn Machine.stop_waiting(edit self) -> Finding? {
  claim @has_same_offers(old self)
  claim every attempt in @attempts { attempt.outcome is not :pending }
  claim if result is not none { @attempts.last()?.outcome == :silent }

  edit attempt = @attempts.last_where(attempt => attempt.outcome is :pending) else return none
  attempt.outcome = :silent
  Finding {
    build: try attempt.build,
    is_success: false,
    is_trial: attempt.is_trial,
    components: @hardware.components,
  }
}
