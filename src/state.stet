// The saved data, and the rules that the store checks at each change. What changes it is in the
// parts, and nothing there waits.
part state/requests
part state/next_attempt
part state/commands
part state/terms
part state/promises
part state/guarantees

import server/saved_state
import server/store
import ./catalog { Build, Catalog, Image, meets_requirements, runnable_names_differ }
import ./choice { Candidate, SkippedPin }
import ./evidence { Evidence, Finding, Pairing, unlike_machine_is_not_steered }
import ./hardware { Hardware }
import ./machines { Attempt, Machine, Report }
import ./names { Component, MachineId, StartupId }
import ./pins { Pins }
import ./protocol { Boot, Reply, Request }
import ./reports
import ./retries { Retries }
import ./track_record { Tally }
import ./trials { Countdown }

const max_machines = 100_000

pub type State {
  pub readonly machines: store.Table<MachineId, Machine> = store.Table(max_rows: max_machines),
  pub readonly evidence: Evidence = Evidence(),
  retries: Retries = Retries(),
}

pub State is store.Tables

pub const database = saved_state.Database<State>.new()

pub fn State.new() -> State {
  claim result.evidence.is_sound()

  State {}
}

pub State is saved_state.Stored {
  fn add_to_change(before: State, edit after: State, edit tx: saved_state.Tx) {
    _ = after.evidence.withdrawals.all_changes(before.evidence.withdrawals, (pairing, _, row) => {
      if row is some(withdrawal) {
        tx.log_after_commit(reports.withdrawal_log_line(pairing, withdrawal))
      }

      true
    })
  }

  // This runs after every change, and nothing is saved if a rule is broken.
  fn rules(before: State, after: State, edit tx: saved_state.Tx) {
    is_witnessed = after.evidence.are_withdrawals_witnessed(before.evidence)
    tx.guard_rule("a withdrawal names several machines that fail with its component", is_witnessed)

    // **One faulty machine,** or two, can't get a build withdrawn or keep it so. This is proved for
    // every change, including any that's added later.
    proved require if before.evidence.is_fair() { after.evidence.is_fair() }

    // Nor can any change leave the roster out of step with the records.
    proved require if before.evidence.has_true_roster() { after.evidence.has_true_roster() }
  }
}

// After each start, new startups have to wait until enough calls of this have filled the roster.
pub fn State.fill_roster(edit self, records: Size) { @evidence.fill_roster(records) }
