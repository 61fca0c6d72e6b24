// What the server has learned about each build, and the withdrawals that follow from it.
part evidence/filling, evidence/typical

import server/store
import ./catalog { Build }
import ./names { Component, MachineId }
import ./roster { Roster }
import ./track_record { Tally, TrackRecord }

// It takes this many different machines to get a build withdrawn.
const min_witnesses = 3
const max_named_witnesses = 10

// The end of one attempt.
pub data Finding { build: Build, is_success: Bool, is_trial: Bool, components: List<Component> }

// Why a build is withdrawn for a component. The facts are as of `since`.
pub data Withdrawal {
  since: Moment,
  witnesses: Set<MachineId>,  // some or all of the failing machines
  failing: Int,
  working: Int,
  lifted: Moment? = none,
}

type RecordKey = (MachineId, Build)
pub type Pairing = (Build, Component)

// A machine has one record for a build, so it counts once here however often it fails.
data RecordIndexes {
  failing: store.Index<Pairing>,
  working: store.Index<Pairing>,
  failing_build: store.Index<Build>,
}

RecordIndexes is store.Indexes<RecordKey, TrackRecord> {
  fn add_keys(edit self, key: RecordKey, record: TrackRecord) {
    claim every pairing: Pairing {
      @failing.has(pairing)
        == ((old @failing).has(pairing) or (pairing.0 == key.1 and record.fails_with(pairing.1)))
    }

    claim every pairing: Pairing {
      @working.has(pairing)
        == ((old @working).has(pairing) or (pairing.0 == key.1 and record.works_with(pairing.1)))
    }

    (_, build) = key
    if record.verdict is :failing { @failing_build.add(build) }
    for component in record.components {
      match record.verdict {
        :failing => @failing.add((build, component))
        :working => @working.add((build, component))
        :undecided => {}
      }
    }
  }
}

pub type Evidence {
  records: store.Table<RecordKey, TrackRecord, store.InMemory, RecordIndexes> = store.Table(),
  pub readonly withdrawals: store.Table<Pairing, Withdrawal> = store.Table(),
  roster: Roster = Roster(),
}

pub Evidence is store.Tables

pub fn Evidence.new() -> Evidence { Evidence {} }

// ## Reading the records

pub fn Evidence.record(self, machine: MachineId, build: Build) -> TrackRecord {
  @records.get((machine, build)) else TrackRecord()
}

// The builds of which the machine has a record.
pub fn Evidence.builds_of(self, machine: MachineId) -> List<Build> {
  @records.all().under(machine).keys().map(((_, build)) => build)
}

// Counts the machines that are failing on the build, with this component if there is one.
pub fn Evidence.count_failing(self, build: Build, component: Component?) -> Int {
  match component {
    some(part) => @records.count_by(it => it.failing, (build, part))
    none => @records.count_by(it => it.failing_build, build)
  }
}

pub spec fn Evidence.row(self, machine: MachineId, build: Build) -> TrackRecord? {
  @records.row((machine, build))
}

// How many times in a row the build has failed on the machine.
pub spec fn Evidence.failures(self, machine: MachineId, build: Build) -> Int {
  @records.row((machine, build))?.failures else 0
}

pub spec fn Evidence.failed_trials(self, machine: MachineId, build: Build) -> Int {
  @records.row((machine, build))?.failed_trials else 0
}

pub spec fn Evidence.works_with(self, machine: MachineId, pairing: Pairing) -> Bool {
  @records.row((machine, pairing.0)) is some(record)
    and record.verdict is :working
    and record.components.has(pairing.1)
}

// Whether the same is known of this build in both.
pub spec fn Evidence.agrees_on(self, other: Evidence, build: Build) -> Bool {
  has_same_records = every machine: MachineId {
    @records.row((machine, build)) == other.records.row((machine, build))
  }

  has_same_records and every component: Component {
    pairing: Pairing = (build, component)
    @is_withdrawn(pairing) == other.is_withdrawn(pairing)
      and @failing_count(pairing) == other.failing_count(pairing)
      and @working_count(pairing) == other.working_count(pairing)
  }
}

pub spec fn Evidence.differs_only_for(self, earlier: Evidence, machine: MachineId) -> Bool {
  every key: RecordKey {
    key.0 == machine or @records.row(key) == earlier.records.row(key)
  }
}

pub spec fn Evidence.fails_with(self, machine: MachineId, pairing: Pairing) -> Bool {
  @records.row((machine, pairing.0)) is some(record) and record.fails_with(pairing.1)
}

spec fn Evidence.failing_count(self, pairing: Pairing) -> Int {
  @records.rows_with(it => it.failing, pairing).size()
}

spec fn Evidence.working_count(self, pairing: Pairing) -> Int {
  @records.rows_with(it => it.working, pairing).size()
}

// ## When a build is withdrawn

fn Evidence.is_withdrawn(self, pairing: Pairing) -> Bool {
  @withdrawals.get(pairing) is some(withdrawal) and withdrawal.lifted is none
}

// The failing machines have to outnumber the working ones, or a part that nearly every machine has
// would be blamed for any three failures.
fn is_blamed(failing: Int, working: Int) -> Bool { failing >= min_witnesses and failing > working }

// Withdraws or restores a build for one component.
fn Evidence.review(edit self, pairing: Pairing, now: Moment) {
  claim @is_withdrawn(pairing) == @justifies_withdrawal(pairing)
  claim @withdrawals.differs_only_at(old @withdrawals, pairing)

  failing = @records.count_by(it => it.failing, pairing)
  working = @records.count_by(it => it.working, pairing)
  is_suspect = is_blamed(failing, working)
  if is_suspect == @is_withdrawn(pairing) { return }

  if is_suspect {
    keys = @records.all_with_key(it => it.failing, pairing).limit(max_named_witnesses).keys()
    witnesses = Set.of(keys.map(((machine, _)) => machine))
    @withdrawals.put(pairing, Withdrawal { since: now, witnesses, failing, working })
  } else {
    _ = @withdrawals.update(pairing, withdrawal => { withdrawal.lifted = now })
  }
}

// Whether the build would be withdrawn for a further component, but for this machine's success.
pub fn Evidence.holds_off_withdrawal(self, machine: MachineId, build: Build) -> Bool {
  claim result == @rests_on_success(machine, build)

  record = @record(machine, build)
  record.verdict is :working and record.components.any(component => {
    failing = @records.count_by(it => it.failing, (build, component))
    working = @records.count_by(it => it.working, (build, component))
    is_blamed(failing, working - 1) and not @is_withdrawn((build, component))
  })
}

// What `holds_off_withdrawal` means, written separately for the claims.
pub spec fn Evidence.rests_on_success(self, machine: MachineId, build: Build) -> Bool {
  any component: Component {
    pairing: Pairing = (build, component)
    failing = as_counted(@failing_count(pairing))
    @works_with(machine, pairing)
      and not @is_withdrawn(pairing)
      and failing >= 3
      and failing >= as_counted(@working_count(pairing))
  }
}

// Checks each new withdrawal against its machines' own records, without relying on the indexes.
pub fn Evidence.are_withdrawals_witnessed(self, before: Evidence) -> Bool {
  @withdrawals.all_changes(before.withdrawals, ((build, component), _, row) => {
    withdrawal = row else return false  // The reason is never erased.
    if withdrawal.lifted is not none { return true }
    withdrawal.witnesses.size >= min_witnesses
      and withdrawal.witnesses.all(machine => @record(machine, build).fails_with(component))
  })
}

// The store only promises that `count_by` is exact up to this many rows, and a proof can't tell
// that there are far fewer. So a claim has to cap a count in the same way to speak of what the code
// sees.
spec fn as_counted(rows: Int) -> Int { min(rows, 1 << 50) }

pub spec fn Evidence.justifies_withdrawal(self, pairing: Pairing) -> Bool {
  failing = as_counted(@failing_count(pairing))
  failing >= 3 and failing > @working_count(pairing)
}

// A build is withdrawn for a component exactly while the records justify that.
pub spec fn Evidence.is_up_to_date(self) -> Bool {
  every pairing: Pairing { @is_withdrawn(pairing) == @justifies_withdrawal(pairing) }
}

pub spec fn Evidence.adds_no_withdrawal_to(self, earlier: Evidence) -> Bool {
  every pairing: Pairing {
    if @is_withdrawn(pairing) { earlier.is_withdrawn(pairing) }
  }
}

// Whether no machine with the component is failing on the build, except perhaps these two.
pub spec fn Evidence.fails_only_on(
  self,
  pairing: Pairing,
  one: MachineId,
  other: MachineId,
) -> Bool {
  every machine: MachineId {
    if @records.row((machine, pairing.0)) is some(record) and record.fails_with(pairing.1) {
      machine == one or machine == other
    }
  }
}

// No withdrawal that's in force rests on just one or two machines. This reads the records
// themselves, and not their indexes.
pub spec fn Evidence.is_fair(self) -> Bool {
  every pairing: Pairing {
    every one: MachineId {
      every other: MachineId {
        if @fails_only_on(pairing, one, other) { not @is_withdrawn(pairing) }
      }
    }
  }
}

// **One faulty machine,** or two, can't justify a withdrawal, however often they fail.
pub proof fn two_machines_are_too_few(
  evidence: Evidence,
  pairing: Pairing,
  one: MachineId,
  other: MachineId,
) {
  require evidence.fails_only_on(pairing, one, other)
  claim not evidence.justifies_withdrawal(pairing)

  keys = evidence.records.rows_with(it => it.failing, pairing).keys()

  // The index can only hold these two machines' records.
  prove every key in keys { key == (one, pairing.0) or key == (other, pairing.0) }
  pigeonhole_in_range(keys, key => if key.0 == one { 0 } else { 1 }, 0, 2)
}

// ## What always holds

// The withdrawals and the roster are both worked out from the records, and the choice of an image
// relies on them. Together these say that neither has drifted from the records, and so that no
// withdrawal rests on one or two faulty machines.
pub spec fn Evidence.is_sound(self) -> Bool {
  @is_up_to_date() and @is_fair() and @has_true_roster()
}

// What each change to the records has to leave true. It keeps each part of `is_sound` by itself,
// since only the roster's is known of loaded data. It leaves the roster filled as far as it was.
pub spec fn Evidence.stays_sound(self, earlier: Evidence) -> Bool {
  (if earlier.is_up_to_date() { @is_up_to_date() })
    and (if earlier.is_fair() { @is_fair() })
    and (if earlier.has_true_roster() { @has_true_roster() })
    and @roster.progress() == earlier.roster.progress()
}

// ## Changing the records

pub fn Evidence.learn(edit self, machine: MachineId, finding: Finding, tally: Tally, now: Moment) {
  // A machine only changes its own record, and only a justified withdrawal can follow.
  claim @records.differs_only_at(old @records, (machine, finding.build))
  claim every pairing: Pairing {
    if @is_withdrawn(pairing) and not (old self).is_withdrawn(pairing) {
      @justifies_withdrawal(pairing)
    }
  }

  claim @stays_sound(old self)
  claim @failures(machine, finding.build)
    == if finding.is_success { 0 } else { (old self).failures(machine, finding.build) + 1 }
  claim every pairing: Pairing {
    if @works_with(machine, pairing) and not (old self).works_with(machine, pairing) {
      finding.is_success and finding.components.has(pairing.1)
    }
  }

  claim every build: Build {
    if build != finding.build { @agrees_on(old self, build) }
  }

  // A failure begins a new wait.
  claim if not finding.is_success {
    @row(machine, finding.build) is some(record)
      and record.failed_at == tally
      and record.failed_trials
        == (old self).failed_trials(machine, finding.build) + (if finding.is_trial { 1 } else { 0 })
      and if record.failures >= 2 { record.components == finding.components }
  }

  before = @record(machine, finding.build)
  after = before.after(finding.is_success, finding.is_trial, finding.components, tally)
  if after != before { @set_record((machine, finding.build), after, now) }
}

// Removes a machine's records for the builds that `is_wanted` rejects.
pub fn Evidence.retain(edit self, machine: MachineId, now: Moment, is_wanted: fn(Build) -> Bool) {
  claim @stays_sound(old self)
  claim every key: RecordKey {
    @records.row(key)
      == if key.0 == machine and not is_wanted(key.1) { none } else { (old @records).row(key) }
  }

  claim every build: Build {
    if is_wanted(build) { @agrees_on(old self, build) }
  }

  spec is_harmless = (old self).is_up_to_date() and every build: Build {
    is_wanted(build) or not (old self).rests_on_success(machine, build)
  }

  claim if is_harmless { @adds_no_withdrawal_to(old self) }

  keys = @records.all().under(machine).keys()
  for done, key in keys {
    invariant every build: Build {
      if is_wanted(build) or not keys[..done].has((machine, build)) { @agrees_on(old self, build) }
    }

    invariant if is_harmless { @adds_no_withdrawal_to(old self) }

    invariant every other: RecordKey {
      @records.row(other)
        == if keys[..done].has(other) and not is_wanted(other.1) {
          none
        } else {
          (old @records).row(other)
        }
    }

    invariant if (old self).is_up_to_date() { @is_up_to_date() }

    if not is_wanted(key.1) { @set_record(key, none, now) }
  }
}

// Every change to a record goes through here, so that the withdrawals follow it.
fn Evidence.set_record(edit self, key: RecordKey, record: TrackRecord?, now: Moment) {
  claim @records.row(key) == record
  claim @records.differs_only_at(old @records, key)
  claim every build: Build {
    if build != key.1 { @agrees_on(old self, build) }
  }

  claim every pairing: Pairing {
    @is_withdrawn(pairing) == @justifies_withdrawal(pairing)
      or (@is_withdrawn(pairing) == (old self).is_withdrawn(pairing)
        and @justifies_withdrawal(pairing) == (old self).justifies_withdrawal(pairing))
  }

  claim @stays_sound(old self)

  claim if record is none
      and (old self).is_up_to_date()
      and not (old self).rests_on_success(key.0, key.1) {
    @adds_no_withdrawal_to(old self)
  }

  (machine, build) = key
  earlier = @record(machine, build)
  affected = Set.of(earlier.components + (record?.components else [])).keys()
  @roster.replace(
    machine,
    build,
    earlier.failing_components(),
    record?.failing_components() else [],
  )
  match record {
    some(row) => @records.put(key, row)
    none => @records.remove(key)
  }

  // This step makes the next one's proof quicker and steadier.
  prove every component: Component {
    affected.has(component)
      == (earlier.components.has(component)
        or (record is some(row) and row.components.has(component)))
  }

  // So only the affected components have to be reviewed.
  prove every pairing: Pairing {
    if pairing.0 != build or not affected.has(pairing.1) {
      @justifies_withdrawal(pairing) == (old self).justifies_withdrawal(pairing)
    }
  }

  // Removing a record adds no failure, so only the loss of its success can tip a count.
  prove every pairing: Pairing {
    if record is none
        and @justifies_withdrawal(pairing)
        and not (old self).justifies_withdrawal(pairing) {
      pairing.0 == build
        and (old self).works_with(machine, pairing)
        and as_counted((old self).failing_count(pairing))
          >= max(as_counted((old self).working_count(pairing)), 3)
    }
  }

  spec edited = self
  for done, component in affected {
    invariant every pairing: Pairing {
      if pairing.0 == build and affected[..done].has(pairing.1) {
        @is_withdrawn(pairing) == edited.justifies_withdrawal(pairing)
      } else {
        @is_withdrawn(pairing) == (old self).is_withdrawn(pairing)
      }
    }

    @review((build, component), now)
  }

  prove every pairing: Pairing {
    every one: MachineId {
      every other: MachineId {
        if (old self).is_fair() and @fails_only_on(pairing, one, other) {
          not @is_withdrawn(pairing)
        }
      }
    }
  } by {
    if (old self).is_fair() and @fails_only_on(pairing, one, other) {
      two_machines_are_too_few(self, pairing, one, other)

      // A pairing that wasn't reviewed has the same failing machines as before.
      prove if pairing.0 != build or not affected.has(pairing.1) {
        (old self).fails_only_on(pairing, one, other)
      }
    }
  }
}
