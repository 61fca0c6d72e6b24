// What the server has learned about how each build does on each machine.
import server/store
import ./catalog { Build }
import ./names { MachineId }

// A machine gives up on a build after this many failures in a row. One could be a power cut.
pub const max_failures = 2

// The end of one attempt.
pub data Finding { build: Build, is_success: Bool }

// How one build has done on one machine.
data TrackRecord {
  failures: Size = 0,  // since the last success
}

pub type Evidence { records: store.Table<(MachineId, Build), TrackRecord> = store.Table() }

pub Evidence is store.Tables

pub fn Evidence.new() -> Evidence { Evidence {} }

pub fn Evidence.failures(self, machine: MachineId, build: Build) -> Size {
  @records.get((machine, build))?.failures else 0
}

pub fn Evidence.learn(edit self, machine: MachineId, finding: Finding) {
  failures = if finding.is_success { 0 } else { @failures(machine, finding.build) + 1 }
  @records.put((machine, finding.build), TrackRecord { failures })
}
