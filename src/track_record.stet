// How one build has done on one machine.
import server/store
import ./names { Component }

// A machine gives up on a build after this many failures in a row. One could be a power cut.
pub const max_failures = 2

pub type Verdict = undecided | working | failing

// Running totals. A record notes them at a failure, and so needn't be saved again as they grow.
pub data Tally {
  good_startups: Size = 0,  // the machine's, on any build
  retries: Size = 0,        // the operator's, for this build and the failure's components
}

pub type TrackRecord {
  pub readonly failures: Size = 0,  // since the last success
  pub readonly verdict: Verdict = :undecided,
  pub readonly components: List<Component> = [],  // what the machine had when it earned the verdict
  pub readonly failed_trials: Size = 0,           // since the last success
  pub readonly failed_at: Tally = Tally {},       // as of the latest failure
}
  claim (@verdict is :failing) == (@failures >= 2)

pub TrackRecord is store.Row

pub fn TrackRecord.new() -> TrackRecord { TrackRecord {} }

pub fn TrackRecord.after(
  self,
  is_success: Bool,
  is_trial: Bool,
  components: List<Component>,
  tally: Tally,
) -> TrackRecord {
  // A single failure never makes a machine a witness.
  claim (result.verdict is :failing)
    == (not is_success and (@failures >= 1 or @verdict is :failing))
  claim result.failures == if is_success { 0 } else { @failures + 1 }

  if is_success {
    return TrackRecord { failures: 0, verdict: :working, components }
  }

  failures = @failures + 1
  failed_trials = @failed_trials + if is_trial { 1 } else { 0 }
  if failures < max_failures {
    return TrackRecord { ..self, failures, failed_trials, failed_at: tally }
  }

  TrackRecord { failures, verdict: :failing, components, failed_trials, failed_at: tally }
}

pub fn TrackRecord.works_with(self, component: Component) -> Bool {
  @verdict is :working and @components.has(component)
}

pub fn TrackRecord.fails_with(self, component: Component) -> Bool {
  @verdict is :failing and @components.has(component)
}

pub fn TrackRecord.failing_components(self) -> List<Component> {
  if @verdict is :failing { @components } else { [] }
}
