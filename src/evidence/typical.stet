// The components that are typical of a withdrawal, which decide the machines that it steers.
part of evidence

// ## Typical components

// Whether the machine is failing with the pairing's component, but without this other one.
spec fn Evidence.lacks(self, machine: MachineId, pairing: Pairing, other: Component) -> Bool {
  @fails_with(machine, pairing) and not @fails_with(machine, (pairing.0, other))
}

// Of the machines failing with the pairing's component, at least three have this one, and at most
// one lacks it.
pub spec fn Evidence.is_typical(self, pairing: Pairing, component: Component) -> Bool {
  failing = @failing_count(pairing)
  if every machine: MachineId { not @lacks(machine, pairing, component) } { return failing >= 3 }

  failing >= 4 and every one: MachineId {
    every other: MachineId {
      if @lacks(one, pairing, component) and @lacks(other, pairing, component) { one == other }
    }
  }
}

// Any typical component is among those of any two of the failing machines.
fn Evidence.shortlist(self, pairing: Pairing) -> List<Component> {
  claim every component: Component {
    if @is_typical(pairing, component) { result.has(component) }
  }

  two = @records.all_with_key(it => it.failing, pairing).limit(2).keys()
  two.flat_map(((machine, build)) => @record(machine, build).components)
}

fn Evidence.typifies(self, pairing: Pairing, component: Component) -> Bool {
  require @has_filled_roster()
  claim if @has_true_roster() { result == @is_typical(pairing, component) }

  lacking = @roster.count_lacking(pairing.0, pairing.1, component)
  lacking <= 1 and @records.count_by(it => it.failing, pairing) - lacking >= min_witnesses
}

// The pairing's own component is left out. They're in byte order.
pub fn Evidence.other_typical_components(self, pairing: Pairing) -> List<Component> {
  claim every component: Component {
    if @has_true_roster() {
      result.has(component) == (component != pairing.1 and @is_typical(pairing, component))
    }
  }

  others = Set.of(@shortlist(pairing)).keys().sorted()
  prove every component: Component {
    if @is_typical(pairing, component) { others.has(component) }
  }

  candidates = others.filter(component => component != pairing.1)
  if not @has_filled_roster() { return @typical_by_records(pairing, candidates) }
  candidates.filter(component => @typifies(pairing, component))
}

// Keeps the candidates that are typical. This is slow, but needs no roster and little memory.
fn Evidence.typical_by_records(
  self,
  pairing: Pairing,
  take candidates: List<Component>,
) -> List<Component> {
  claim every component: Component {
    result.has(component) == ((old candidates).has(component) and @is_typical(pairing, component))
  }

  var lacked = Set<Component>()  // by one of the failing machines so far
  for row in @records.all_with_key(it => it.failing, pairing) {
    spec left = _rest.rows_left()

    invariant every component: Component {
      candidates.has(component)
        == ((old candidates).has(component) and every one: MachineId {
          every other: MachineId {
            if @lacks(one, pairing, component)
                and left.get((one, pairing.0)) is none
                and @lacks(other, pairing, component)
                and left.get((other, pairing.0)) is none {
              one == other
            }
          }
        })
    }

    invariant every component in candidates {
      lacked.has(component) == any one: MachineId {
        @lacks(one, pairing, component) and left.get((one, pairing.0)) is none
      }
    }

    if candidates.is_empty() { break }
    components = row.value().components
    prove @records.rows_with(it => it.failing, pairing).get(row.key()) == row.value()
    prove @records.row(row.key()) == row.value()
    prove row.key().1 == pairing.0 and @fails_with(row.key().0, pairing)
    prove every component: Component {
      @lacks(row.key().0, pairing, component) == not components.has(component)
    }

    missing = candidates.filter(candidate => not components.has(candidate))
    candidates.retain(candidate => not (missing.has(candidate) and lacked.has(candidate)))
    lacked.extend(missing)
  }

  failing = @records.count_by(it => it.failing, pairing)
  candidates.filter(candidate => {
    failing - (if lacked.has(candidate) { 1 } else { 0 }) >= min_witnesses
  })
}

// ## Steering

pub spec fn Evidence.has_all_typical(self, pairing: Pairing, components: [Component]) -> Bool {
  every other: Component {
    if @is_typical(pairing, other) { components.has(other) }
  }
}

fn Evidence.resembles_failing(self, pairing: Pairing, components: [Component]) -> Bool {
  claim if @has_true_filled_roster() { result == @has_all_typical(pairing, components) }

  @shortlist(pairing).all(other => components.has(other) or not @typifies(pairing, other))
}

// Whether the withdrawal is in force, the machine has all of its typical components, and the
// machine hasn't shown that the build works with the one that it's for.
pub spec fn Evidence.steers(
  self,
  machine: MachineId,
  components: [Component],
  pairing: Pairing,
) -> Bool {
  @withdrawals.row(pairing) is some(withdrawal)
    and withdrawal.lifted is none
    and @has_all_typical(pairing, components)
    and not @works_with(machine, pairing)
}

// Whether the build hasn't failed twice in a row on the machine, and isn't withdrawn from it.
pub spec fn Evidence.trusts(
  self,
  machine: MachineId,
  build: Build,
  components: [Component],
) -> Bool {
  @failures(machine, build) < 2
    and every component in components { not @steers(machine, components, (build, component)) }
}

// Returns the component for which this machine should avoid the build, if there is one. A machine's
// own success with a component outweighs other machines' failures.
pub fn Evidence.suspect(
  self,
  machine: MachineId,
  build: Build,
  components: [Component],
) -> Component? {
  claim if @has_true_filled_roster() {
    match result {
      some(component) =>
        components.has(component) and @steers(machine, components, (build, component))
      none => every component in components { not @steers(machine, components, (build, component)) }
    }
  }

  record = @record(machine, build)
  components.first_where(component => {
    @is_withdrawn((build, component))
      and not record.works_with(component)
      and @resembles_failing((build, component), components)
  })
}

pub proof fn trust_only_depends_on_build(
  one: Evidence,
  other: Evidence,
  machine: MachineId,
  build: Build,
  components: [Component],
) {
  require one.agrees_on(other, build)
  claim one.trusts(machine, build, components) == other.trusts(machine, build, components)

  prove every component: Component {
    every another: Component {
      one.is_typical((build, component), another) == other.is_typical((build, component), another)
    }
  }
}

// Whether every machine that's failing on the build has the component.
pub spec fn Evidence.fails_only_with(self, build: Build, component: Component) -> Bool {
  every machine: MachineId {
    if @records.row((machine, build)) is some(record) and record.verdict is :failing {
      record.components.has(component)
    }
  }
}

// What all of a build's failing machines have is typical of each of its withdrawals.
pub proof fn unlike_machine_is_not_steered(
  evidence: Evidence,
  machine: MachineId,
  build: Build,
  components: [Component],
  lacked: Component,
) {
  require evidence.is_up_to_date() and evidence.fails_only_with(build, lacked)
  require not components.has(lacked) and evidence.failures(machine, build) < 2
  claim evidence.trusts(machine, build, components)
}
