// What the server has learned about each build, and the withdrawals that follow from it.
import server/store
import ./catalog { Build }
import ./names { Component, MachineId }
import ./roster { Roster }
import ./track_record { Tally, TrackRecord }

// It takes this many different machines to get a build withdrawn.
const min_witnesses = 3
const max_named_witnesses = 10

// The end of one attempt.
pub data Finding { build: Build, is_success: Bool, is_trial: Bool, components: List<Component> }

// Why a build is withdrawn for a component. The facts are as of `since`.
pub data Withdrawal {
  since: Moment,
  witnesses: Set<MachineId>,  // some or all of the failing machines
  failing: Int,
  working: Int,
  lifted: Moment? = none,
}

type RecordKey = (MachineId, Build)
pub type Pairing = (Build, Component)

// A machine has one record for a build, so it counts once here however often it fails.
data RecordIndexes {
  failing: store.Index<Pairing>,
  working: store.Index<Pairing>,
  failing_build: store.Index<Build>,
}

RecordIndexes is store.Indexes<RecordKey, TrackRecord> {
  fn add_keys(edit self, key: RecordKey, record: TrackRecord) {
    claim every pairing: Pairing {
      @failing.has(pairing)
        == ((old @failing).has(pairing) or (pairing.0 == key.1 and record.fails_with(pairing.1)))
    }

    claim every pairing: Pairing {
      @working.has(pairing)
        == ((old @working).has(pairing) or (pairing.0 == key.1 and record.works_with(pairing.1)))
    }

    (_, build) = key
    if record.verdict is :failing { @failing_build.add(build) }
    for component in record.components {
      match record.verdict {
        :failing => @failing.add((build, component))
        :working => @working.add((build, component))
        :undecided => {}
      }
    }
  }
}

pub type Evidence {
  records: store.Table<RecordKey, TrackRecord, store.InMemory, RecordIndexes> = store.Table(),
  pub readonly withdrawals: store.Table<Pairing, Withdrawal> = store.Table(),
  roster: Roster = Roster(),
}

pub Evidence is store.Tables

pub fn Evidence.new() -> Evidence { Evidence {} }

pub fn Evidence.record(self, machine: MachineId, build: Build) -> TrackRecord {
  @records.get((machine, build)) else TrackRecord()
}

// The builds of which the machine has a record.
pub fn Evidence.builds_of(self, machine: MachineId) -> List<Build> {
  @records.all().under(machine).keys().map(((_, build)) => build)
}

// Counts the machines that are failing on the build, with this component if there is one.
pub fn Evidence.count_failing(self, build: Build, component: Component?) -> Int {
  match component {
    some(part) => @records.count_by(it => it.failing, (build, part))
    none => @records.count_by(it => it.failing_build, build)
  }
}

pub spec fn Evidence.row(self, machine: MachineId, build: Build) -> TrackRecord? {
  @records.row((machine, build))
}

// How many times in a row the build has failed on the machine.
pub spec fn Evidence.failures(self, machine: MachineId, build: Build) -> Int {
  @records.row((machine, build))?.failures else 0
}

pub spec fn Evidence.failed_trials(self, machine: MachineId, build: Build) -> Int {
  @records.row((machine, build))?.failed_trials else 0
}

pub spec fn Evidence.works_with(self, machine: MachineId, pairing: Pairing) -> Bool {
  @records.row((machine, pairing.0)) is some(record)
    and record.verdict is :working
    and record.components.has(pairing.1)
}

// Whether the same is known of this build in both.
pub spec fn Evidence.agrees_on(self, other: Evidence, build: Build) -> Bool {
  has_same_records = every machine: MachineId {
    @records.row((machine, build)) == other.records.row((machine, build))
  }

  has_same_records and every component: Component {
    pairing: Pairing = (build, component)
    @is_withdrawn(pairing) == other.is_withdrawn(pairing)
      and @failing_count(pairing) == other.failing_count(pairing)
      and @working_count(pairing) == other.working_count(pairing)
  }
}

pub spec fn Evidence.differs_only_for(self, earlier: Evidence, machine: MachineId) -> Bool {
  every key: RecordKey {
    key.0 == machine or @records.row(key) == earlier.records.row(key)
  }
}

fn Evidence.is_withdrawn(self, pairing: Pairing) -> Bool {
  @withdrawals.get(pairing) is some(withdrawal) and withdrawal.lifted is none
}

pub spec fn Evidence.fails_with(self, machine: MachineId, pairing: Pairing) -> Bool {
  @records.row((machine, pairing.0)) is some(record) and record.fails_with(pairing.1)
}

// The roster has no failure that the records lack, and all of those in the records that it has
// read.
pub spec fn Evidence.has_true_roster(self) -> Bool {
  @roster.is_consistent() and every machine: MachineId {
    every pairing: Pairing {
      if @roster.has(machine, pairing.0, pairing.1) {
        @fails_with(machine, pairing)
      } else {
        not @roster.has_read((machine, pairing.0)) or not @fails_with(machine, pairing)
      }
    }
  }
}

// The roster then has exactly the records' failures. Code can test that it's filled, but only a
// proof can show that it's true.
pub spec fn Evidence.has_true_filled_roster(self) -> Bool {
  @has_true_roster() and @has_filled_roster()
}

// Whatever data is loaded, it comes with an empty roster.
pub proof fn empty_roster_is_true(loaded: Evidence) {
  claim Evidence { ..loaded, roster: Roster() }.has_true_roster()
}

spec fn Evidence.failing_count(self, pairing: Pairing) -> Int {
  @records.rows_with(it => it.failing, pairing).size()
}

spec fn Evidence.working_count(self, pairing: Pairing) -> Int {
  @records.rows_with(it => it.working, pairing).size()
}

// Whether the machine is failing with the pairing's component, but without this other one.
spec fn Evidence.lacks(self, machine: MachineId, pairing: Pairing, other: Component) -> Bool {
  @fails_with(machine, pairing) and not @fails_with(machine, (pairing.0, other))
}

// Of the machines failing with the pairing's component, at least three have this one, and at most
// one lacks it.
pub spec fn Evidence.is_typical(self, pairing: Pairing, component: Component) -> Bool {
  failing = @failing_count(pairing)
  if every machine: MachineId { not @lacks(machine, pairing, component) } { return failing >= 3 }

  failing >= 4 and every one: MachineId {
    every other: MachineId {
      if @lacks(one, pairing, component) and @lacks(other, pairing, component) { one == other }
    }
  }
}

// Any typical component is among those of any two of the failing machines.
fn Evidence.shortlist(self, pairing: Pairing) -> List<Component> {
  claim every component: Component {
    if @is_typical(pairing, component) { result.has(component) }
  }

  two = @records.all_with_key(it => it.failing, pairing).limit(2).keys()
  two.flat_map(((machine, build)) => @record(machine, build).components)
}

fn Evidence.typifies(self, pairing: Pairing, component: Component) -> Bool {
  require @has_filled_roster()
  claim if @has_true_roster() { result == @is_typical(pairing, component) }

  lacking = @roster.count_lacking(pairing.0, pairing.1, component)
  lacking <= 1 and @records.count_by(it => it.failing, pairing) - lacking >= min_witnesses
}

// The pairing's own component is left out. They're in byte order.
pub fn Evidence.other_typical_components(self, pairing: Pairing) -> List<Component> {
  claim every component: Component {
    if @has_true_roster() {
      result.has(component) == (component != pairing.1 and @is_typical(pairing, component))
    }
  }

  others = Set.of(@shortlist(pairing)).keys().sorted()
  prove every component: Component {
    if @is_typical(pairing, component) { others.has(component) }
  }

  candidates = others.filter(component => component != pairing.1)
  if not @has_filled_roster() { return @typical_by_records(pairing, candidates) }
  candidates.filter(component => @typifies(pairing, component))
}

// Keeps the candidates that are typical. This is slow, but needs no roster and little memory.
fn Evidence.typical_by_records(
  self,
  pairing: Pairing,
  take candidates: List<Component>,
) -> List<Component> {
  claim every component: Component {
    result.has(component) == ((old candidates).has(component) and @is_typical(pairing, component))
  }

  var lacked = Set<Component>()  // by one of the failing machines so far
  for row in @records.all_with_key(it => it.failing, pairing) {
    spec left = _rest.rows_left()

    invariant every component: Component {
      candidates.has(component)
        == ((old candidates).has(component) and every one: MachineId {
          every other: MachineId {
            if @lacks(one, pairing, component)
                and left.get((one, pairing.0)) is none
                and @lacks(other, pairing, component)
                and left.get((other, pairing.0)) is none {
              one == other
            }
          }
        })
    }

    invariant every component in candidates {
      lacked.has(component) == any one: MachineId {
        @lacks(one, pairing, component) and left.get((one, pairing.0)) is none
      }
    }

    if candidates.is_empty() { break }
    components = row.value().components
    prove @records.rows_with(it => it.failing, pairing).get(row.key()) == row.value()
    prove @records.row(row.key()) == row.value()
    prove row.key().1 == pairing.0 and @fails_with(row.key().0, pairing)
    prove every component: Component {
      @lacks(row.key().0, pairing, component) == not components.has(component)
    }

    missing = candidates.filter(candidate => not components.has(candidate))
    candidates.retain(candidate => not (missing.has(candidate) and lacked.has(candidate)))
    lacked.extend(missing)
  }

  failing = @records.count_by(it => it.failing, pairing)
  candidates.filter(candidate => {
    failing - (if lacked.has(candidate) { 1 } else { 0 }) >= min_witnesses
  })
}

pub spec fn Evidence.has_all_typical(self, pairing: Pairing, components: [Component]) -> Bool {
  every other: Component {
    if @is_typical(pairing, other) { components.has(other) }
  }
}

fn Evidence.resembles_failing(self, pairing: Pairing, components: [Component]) -> Bool {
  claim if @has_true_filled_roster() { result == @has_all_typical(pairing, components) }

  @shortlist(pairing).all(other => components.has(other) or not @typifies(pairing, other))
}

// Whether the withdrawal is in force, the machine has all of its typical components, and the
// machine hasn't shown that the build works with the one that it's for.
pub spec fn Evidence.steers(
  self,
  machine: MachineId,
  components: [Component],
  pairing: Pairing,
) -> Bool {
  @withdrawals.row(pairing) is some(withdrawal)
    and withdrawal.lifted is none
    and @has_all_typical(pairing, components)
    and not @works_with(machine, pairing)
}

// Whether the build hasn't failed twice in a row on the machine, and isn't withdrawn from it.
pub spec fn Evidence.trusts(
  self,
  machine: MachineId,
  build: Build,
  components: [Component],
) -> Bool {
  @failures(machine, build) < 2
    and every component in components { not @steers(machine, components, (build, component)) }
}

pub proof fn trust_only_depends_on_build(
  one: Evidence,
  other: Evidence,
  machine: MachineId,
  build: Build,
  components: [Component],
) {
  require one.agrees_on(other, build)
  claim one.trusts(machine, build, components) == other.trusts(machine, build, components)

  prove every component: Component {
    every another: Component {
      one.is_typical((build, component), another) == other.is_typical((build, component), another)
    }
  }
}

// Returns the component for which this machine should avoid the build, if there is one. A machine's
// own success with a component outweighs other machines' failures.
pub fn Evidence.suspect(
  self,
  machine: MachineId,
  build: Build,
  components: [Component],
) -> Component? {
  claim if @has_true_filled_roster() {
    match result {
      some(component) =>
        components.has(component) and @steers(machine, components, (build, component))
      none => every component in components { not @steers(machine, components, (build, component)) }
    }
  }

  record = @record(machine, build)
  components.first_where(component => {
    @is_withdrawn((build, component))
      and not record.works_with(component)
      and @resembles_failing((build, component), components)
  })
}

pub spec fn Evidence.justifies_withdrawal(self, pairing: Pairing) -> Bool {
  failing = min(@records.rows_with(it => it.failing, pairing).size(), 1 << 50)
  failing >= 3 and failing > @records.rows_with(it => it.working, pairing).size()
}

// A build is withdrawn for a component exactly while the records justify that.
pub spec fn Evidence.is_up_to_date(self) -> Bool {
  every pairing: Pairing { @is_withdrawn(pairing) == @justifies_withdrawal(pairing) }
}

pub spec fn Evidence.adds_no_withdrawal_to(self, earlier: Evidence) -> Bool {
  every pairing: Pairing {
    if @is_withdrawn(pairing) { earlier.is_withdrawn(pairing) }
  }
}

// Whether no machine with the component is failing on the build, except perhaps these two.
pub spec fn Evidence.fails_only_on(
  self,
  pairing: Pairing,
  one: MachineId,
  other: MachineId,
) -> Bool {
  every machine: MachineId {
    if @records.row((machine, pairing.0)) is some(record) and record.fails_with(pairing.1) {
      machine == one or machine == other
    }
  }
}

// Whether every machine that's failing on the build has the component.
pub spec fn Evidence.fails_only_with(self, build: Build, component: Component) -> Bool {
  every machine: MachineId {
    if @records.row((machine, build)) is some(record) and record.verdict is :failing {
      record.components.has(component)
    }
  }
}

// What all of a build's failing machines have is typical of each of its withdrawals.
pub proof fn unlike_machine_is_not_steered(
  evidence: Evidence,
  machine: MachineId,
  build: Build,
  components: [Component],
  lacked: Component,
) {
  require evidence.is_up_to_date() and evidence.fails_only_with(build, lacked)
  require not components.has(lacked) and evidence.failures(machine, build) < 2
  claim evidence.trusts(machine, build, components)
}

// No withdrawal that's in force rests on just one or two machines. This reads the records
// themselves, and not their indexes.
pub spec fn Evidence.is_fair(self) -> Bool {
  every pairing: Pairing {
    every one: MachineId {
      every other: MachineId {
        if @fails_only_on(pairing, one, other) { not @is_withdrawn(pairing) }
      }
    }
  }
}

// **One faulty machine,** or two, can't justify a withdrawal, however often they fail.
pub proof fn two_machines_are_too_few(
  evidence: Evidence,
  pairing: Pairing,
  one: MachineId,
  other: MachineId,
) {
  require evidence.fails_only_on(pairing, one, other)
  claim not evidence.justifies_withdrawal(pairing)

  keys = evidence.records.rows_with(it => it.failing, pairing).keys()

  // The index can only hold these two machines' records.
  prove every key in keys { key == (one, pairing.0) or key == (other, pairing.0) }
  pigeonhole_in_range(keys, key => if key.0 == one { 0 } else { 1 }, 0, 2)
}

pub fn Evidence.learn(edit self, machine: MachineId, finding: Finding, tally: Tally, now: Moment) {
  // A machine only changes its own record, and only a justified withdrawal can follow.
  claim @records.differs_only_at(old @records, (machine, finding.build))
  claim every pairing: Pairing {
    if @is_withdrawn(pairing) and not (old self).is_withdrawn(pairing) {
      @justifies_withdrawal(pairing)
    }
  }

  claim if (old self).is_up_to_date() { @is_up_to_date() }
  claim if (old self).is_fair() { @is_fair() }
  claim if (old self).has_true_roster() { @has_true_roster() }
  claim @roster.progress() == (old @roster).progress()
  claim @failures(machine, finding.build)
    == if finding.is_success { 0 } else { (old self).failures(machine, finding.build) + 1 }
  claim every pairing: Pairing {
    if @works_with(machine, pairing) and not (old self).works_with(machine, pairing) {
      finding.is_success and finding.components.has(pairing.1)
    }
  }

  claim every build: Build {
    if build != finding.build { @agrees_on(old self, build) }
  }

  // A failure begins a new wait.
  claim if not finding.is_success {
    @row(machine, finding.build) is some(record)
      and record.failed_at == tally
      and record.failed_trials
        == (old self).failed_trials(machine, finding.build) + (if finding.is_trial { 1 } else { 0 })
      and if record.failures >= 2 { record.components == finding.components }
  }

  before = @record(machine, finding.build)
  after = before.after(finding.is_success, finding.is_trial, finding.components, tally)
  if after != before { @set_record((machine, finding.build), after, now) }
}

// Whether the build would be withdrawn for a further component, but for this machine's success.
pub fn Evidence.holds_off_withdrawal(self, machine: MachineId, build: Build) -> Bool {
  claim result == @rests_on_success(machine, build)

  record = @record(machine, build)
  record.verdict is :working and record.components.any(component => {
    failing = @records.count_by(it => it.failing, (build, component))
    working = @records.count_by(it => it.working, (build, component))
    is_blamed(failing, working - 1) and not @is_withdrawn((build, component))
  })
}

// What `holds_off_withdrawal` means, written separately for the claims.
pub spec fn Evidence.rests_on_success(self, machine: MachineId, build: Build) -> Bool {
  any component: Component {
    pairing: Pairing = (build, component)
    failing = min(@failing_count(pairing), 1 << 50)
    @works_with(machine, pairing)
      and not @is_withdrawn(pairing)
      and failing >= 3
      and failing >= min(@working_count(pairing), 1 << 50)
  }
}

// Removes a machine's records for the builds that `is_wanted` rejects.
pub fn Evidence.retain(edit self, machine: MachineId, now: Moment, is_wanted: fn(Build) -> Bool) {
  claim if (old self).is_up_to_date() { @is_up_to_date() }
  claim if (old self).is_fair() { @is_fair() }
  claim if (old self).has_true_roster() { @has_true_roster() }
  claim @roster.progress() == (old @roster).progress()
  claim every key: RecordKey {
    @records.row(key)
      == if key.0 == machine and not is_wanted(key.1) { none } else { (old @records).row(key) }
  }

  claim every build: Build {
    if is_wanted(build) { @agrees_on(old self, build) }
  }

  spec is_harmless = (old self).is_up_to_date() and every build: Build {
    is_wanted(build) or not (old self).rests_on_success(machine, build)
  }

  claim if is_harmless { @adds_no_withdrawal_to(old self) }

  keys = @records.all().under(machine).keys()
  for done, key in keys {
    invariant every build: Build {
      if is_wanted(build) or not keys[..done].has((machine, build)) { @agrees_on(old self, build) }
    }

    invariant if is_harmless { @adds_no_withdrawal_to(old self) }

    invariant every other: RecordKey {
      @records.row(other)
        == if keys[..done].has(other) and not is_wanted(other.1) {
          none
        } else {
          (old @records).row(other)
        }
    }

    invariant if (old self).is_up_to_date() { @is_up_to_date() }

    if not is_wanted(key.1) { @set_record(key, none, now) }
  }
}

// Every change to a record goes through here, so that the withdrawals follow it.
fn Evidence.set_record(edit self, key: RecordKey, record: TrackRecord?, now: Moment) {
  claim @records.row(key) == record
  claim @records.differs_only_at(old @records, key)
  claim every build: Build {
    if build != key.1 { @agrees_on(old self, build) }
  }

  claim every pairing: Pairing {
    @is_withdrawn(pairing) == @justifies_withdrawal(pairing)
      or (@is_withdrawn(pairing) == (old self).is_withdrawn(pairing)
        and @justifies_withdrawal(pairing) == (old self).justifies_withdrawal(pairing))
  }

  claim if (old self).is_up_to_date() { @is_up_to_date() }
  claim if (old self).is_fair() { @is_fair() }
  claim if (old self).has_true_roster() { @has_true_roster() }
  claim @roster.progress() == (old @roster).progress()

  claim if record is none
      and (old self).is_up_to_date()
      and not (old self).rests_on_success(key.0, key.1) {
    @adds_no_withdrawal_to(old self)
  }

  (machine, build) = key
  earlier = @record(machine, build)
  affected = Set.of(earlier.components + (record?.components else [])).keys()
  @roster.replace(
    machine,
    build,
    earlier.failing_components(),
    record?.failing_components() else [],
  )
  match record {
    some(row) => @records.put(key, row)
    none => @records.remove(key)
  }

  // This step makes the next one's proof quicker and steadier.
  prove every component: Component {
    affected.has(component)
      == (earlier.components.has(component)
        or (record is some(row) and row.components.has(component)))
  }

  // So only the affected components have to be reviewed.
  prove every pairing: Pairing {
    if pairing.0 != build or not affected.has(pairing.1) {
      @justifies_withdrawal(pairing) == (old self).justifies_withdrawal(pairing)
    }
  }

  // Removing a record adds no failure, so only the loss of its success can tip a count.
  prove every pairing: Pairing {
    if record is none
        and @justifies_withdrawal(pairing)
        and not (old self).justifies_withdrawal(pairing) {
      pairing.0 == build
        and (old self).works_with(machine, pairing)
        and min((old self).failing_count(pairing), 1 << 50)
          >= max(min((old self).working_count(pairing), 1 << 50), 3)
    }
  }

  spec edited = self
  for done, component in affected {
    invariant every pairing: Pairing {
      if pairing.0 == build and affected[..done].has(pairing.1) {
        @is_withdrawn(pairing) == edited.justifies_withdrawal(pairing)
      } else {
        @is_withdrawn(pairing) == (old self).is_withdrawn(pairing)
      }
    }

    @review((build, component), now)
  }

  prove every pairing: Pairing {
    every one: MachineId {
      every other: MachineId {
        if (old self).is_fair() and @fails_only_on(pairing, one, other) {
          not @is_withdrawn(pairing)
        }
      }
    }
  } by {
    if (old self).is_fair() and @fails_only_on(pairing, one, other) {
      two_machines_are_too_few(self, pairing, one, other)

      // A pairing that wasn't reviewed has the same failing machines as before.
      prove if pairing.0 != build or not affected.has(pairing.1) {
        (old self).fails_only_on(pairing, one, other)
      }
    }
  }
}

pub fn Evidence.has_filled_roster(self) -> Bool { @roster.is_filled() }

// Reads up to `limit` more records into the roster, which is empty after each start.
pub fn Evidence.fill_roster(edit self, limit: Size) {
  require limit > 0
  claim identical(self, Evidence { ..old self, roster: @roster })
  claim if (old self).has_true_roster() { @has_true_roster() }
  claim if (old self).has_filled_roster() { @has_filled_roster() }

  last_read: RecordKey? = match @roster.progress() {
    :empty => none
    :through(key) => key
    :filled => return
  }

  // There's no end if fewer than `limit` are left.
  end = @records.all().after(last_read).limit(limit).keys().get(limit - 1)
  unread = @records.all().after(last_read)
  keys = if end is some(key) { unread.through(key).keys() } else { unread.keys() }
  for done, key in keys {
    invariant @roster.progress() == (old @roster).progress()
    invariant if (old self).has_true_roster() { @has_true_roster() }
    invariant every machine: MachineId {
      every pairing: Pairing {
        if (old self).has_true_roster()
            and keys[..done].has((machine, pairing.0))
            and @fails_with(machine, pairing) {
          @roster.has(machine, pairing.0, pairing.1)
        }
      }
    }

    @roster.replace(key.0, key.1, [], @record(key.0, key.1).failing_components())
  }

  @roster.set_progress(if end is some(key) { :through(key) } else { :filled })
}

// The failing machines have to outnumber the working ones, or a part that nearly every machine has
// would be blamed for any three failures.
fn is_blamed(failing: Int, working: Int) -> Bool { failing >= min_witnesses and failing > working }

// Withdraws or restores a build for one component.
fn Evidence.review(edit self, pairing: Pairing, now: Moment) {
  claim @is_withdrawn(pairing) == @justifies_withdrawal(pairing)
  claim @withdrawals.differs_only_at(old @withdrawals, pairing)

  failing = @records.count_by(it => it.failing, pairing)
  working = @records.count_by(it => it.working, pairing)
  is_suspect = is_blamed(failing, working)
  if is_suspect == @is_withdrawn(pairing) { return }

  if is_suspect {
    keys = @records.all_with_key(it => it.failing, pairing).limit(max_named_witnesses).keys()
    witnesses = Set.of(keys.map(((machine, _)) => machine))
    @withdrawals.put(pairing, Withdrawal { since: now, witnesses, failing, working })
  } else {
    _ = @withdrawals.update(pairing, withdrawal => { withdrawal.lifted = now })
  }
}

// Checks each new withdrawal against its machines' own records, without relying on the indexes.
pub fn Evidence.are_withdrawals_witnessed(self, before: Evidence) -> Bool {
  @withdrawals.all_changes(before.withdrawals, ((build, component), _, row) => {
    withdrawal = row else return false  // The reason is never erased.
    if withdrawal.lifted is not none { return true }
    withdrawal.witnesses.size >= min_witnesses
      and withdrawal.witnesses.all(machine => @record(machine, build).fails_with(component))
  })
}
