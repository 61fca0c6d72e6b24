// Claims about histories of any length. The server never calls these functions. Each plays out a
// history with the server's own code, so that a claim can say how it ends.
part of state

// A request may meet any catalog, and the clock may do anything.
pub type Event =
  | request(Catalog, Request, Moment)
  | forget(MachineId, Moment)
  | retry(Build, Component?)
  | fill_roster

fn State.apply(edit self, event: Event) {
  // Only a new startup or a FORGET changes which attempts a machine has.
  claim every id: MachineId {
    if event is :request(_, :boot(boot), _)
        and boot.machine == id
        and (old @evidence).has_filled_roster()
        and not (old self).remembers(id, boot.startup) {
      @continues(old self, id, if (old self).attempts_of(id).size >= 16 { 1 } else { 0 }, 1)
        and @attempts_of(id).last()?.startup == boot.startup
    } else {
      (event is :forget(other, _) and other == id) or @continues(old self, id, 0, 0)
    }
  }

  claim if event is :request(_, :up(id, startup), _) { @awaits_no_report(id, startup) }
  claim if (old @evidence).has_filled_roster() { @evidence.has_filled_roster() }

  match event {
    :request(catalog, request, now) => _ = @handle(catalog, request, now)
    :forget(id, now) => _ = @forget(id, now)
    :retry(build, component) => _ = @retry(build, component)
    :fill_roster => @fill_roster(1)
  }
}

// ## Retransmissions

// Whether the event leaves this BOOT's machine known, and begins no startup of it but these.
spec fn Event.stays_within(self, boot: Boot, later_startups: [StartupId]) -> Bool {
  match self {
    :request(_, :boot(other), _) => other.machine != boot.machine
      or other.startup == boot.startup
      or later_startups.has(other.startup)
    :request(_, :up(_, _), _) | :retry(_, _) | :fill_roster => true
    :forget(id, _) => id != boot.machine
  }
}

spec fn Event.confirms(self, boot: Boot) -> Bool {
  self is :request(_, :up(id, startup), _) and id == boot.machine and startup == boot.startup
}

pub data Repeat { catalog: Catalog, hardware: Hardware, previous: Report?, now: Moment }

// **A startup is remembered** through 15 later ones. A copy of its BOOT then changes nothing and
// gets the same image, or perhaps none if the catalog or the hardware differs. Nor does a second UP
// change anything.
pub fn repeat_startup(
  edit state: State,
  catalog: Catalog,
  boot: Boot,
  now: Moment,
  events: [Event],
  later_startups: [StartupId],
  repeat: Repeat,
) -> ProofOnly<Bool> {
  proved require state.evidence.has_filled_roster()
    and not state.remembers(boot.machine, boot.startup)
  proved require later_startups.size <= 15
  proved require every event in events { event.stays_within(boot, later_startups) }
  claim result

  first_reply = state.handle(catalog, :boot(boot), now).reply

  spec var position = state.attempts_of(boot.machine).size - 1
  spec attempt = state.attempts_of(boot.machine)[position]

  // The first reply is the one that this attempt records.
  prove attempt.startup == boot.startup
  prove if first_reply is :offer(first, _) {
    attempt.build?.image == first
      and any image in catalog.runnable(boot.hardware) { image.build() == attempt.build }
  } else {
    attempt.build is none
  }

  for done, event in events {
    spec attempts = state.attempts_of(boot.machine)

    invariant state.evidence.has_filled_roster()
    invariant 0 <= position < attempts.size and attempts[position].continues(attempt)
    invariant every i in position + 1..attempts.size { later_startups.has(attempts[i].startup) }
    invariant if any i in 0..done { events[i].confirms(boot) } { attempts[position].is_reported() }

    // To push it out, there would have to be 16 different later startups.
    if event is :request(_, :boot(other), _) {
      spec drops_oldest = other.machine == boot.machine
        and attempts.size == 16
        and not state.remembers(other.machine, other.startup)
      prove if drops_oldest { position > 0 } by {
        if position == 0 {
          pigeonhole(
            attempts[1..].map(it => it.startup) + [other.startup],
            it => it,
            later_startups,
          )
        }
      }

      spec position -= if drops_oldest { 1 } else { 0 }
    }

    state.apply(event)
  }

  // The attempt is still there, and decides both replies.
  spec before = state
  spec kept = state.attempts_of(boot.machine)[position]
  prove kept.startup == boot.startup and kept.build == attempt.build
  prove state.remembers(boot.machine, boot.startup)

  again = Boot { ..boot, hardware: repeat.hardware, previous: repeat.previous }
  reply = state.handle(repeat.catalog, :boot(again), repeat.now).reply
  spec changed_nothing = identical(state, before)
  prove changed_nothing

  // A copy that's offered anything is offered the first image.
  spec is_same_image = if reply is :offer(image, _) {
    first_reply is :offer(first, _) and image == first
  }

  prove if reply is :offer(image, _) { attempt.build?.image == image }
  prove is_same_image

  // It is offered that, if nothing that the offer depends on has changed.
  spec is_exact_copy =
    identical(repeat.catalog, catalog) and identical(repeat.hardware, boot.hardware)
  spec is_answered = if is_exact_copy and first_reply is :offer(_, _) { reply is :offer(_, _) }
  prove (reply is :offer(_, _))
    == any image in repeat.catalog.runnable(repeat.hardware) { image.build() == attempt.build }
  prove is_answered

  up_reply = state.handle(repeat.catalog, :up(boot.machine, boot.startup), repeat.now).reply
  spec was_confirmed = any event in events { event.confirms(boot) }
  proof_only(
    changed_nothing
      and is_same_image
      and is_answered
      and up_reply is :noted
      and if was_confirmed { identical(state, before) }
  )
}

// ## Late successes

// Whether the event gives this BOOT's startup id to other hardware.
spec fn Event.reuses(self, boot: Boot) -> Bool {
  self is :request(_, :boot(other), _)
    and other.machine == boot.machine
    and other.startup == boot.startup
    and other.hardware != boot.hardware
}

spec fn reports_success_of(request: Request, boot: Boot) -> Bool {
  match request {
    :boot(next) => next.machine == boot.machine and next.previous?.startup == boot.startup
    :up(id, startup) => id == boot.machine and startup == boot.startup
  }
}

// **A success never speaks for a component that the machine didn't have at that startup,** whatever
// happens before its UP or its `ok` arrives.
pub fn report_late(
  edit state: State,
  catalog: Catalog,
  boot: Boot,
  now: Moment,
  events: [Event],
  report: Event,
) -> ProofOnly<Bool> {
  proved require state.evidence.has_filled_roster()
    and not state.remembers(boot.machine, boot.startup)
  proved require every event in events { not event.reuses(boot) }
  proved require report is :request(_, request, _) and reports_success_of(request, boot)
  claim result

  _ = state.handle(catalog, :boot(boot), now)
  for event in events {
    invariant every component: Component {
      if state.is_current(boot.machine, boot.startup) {
        state.has_component(boot.machine, component) == boot.hardware.components.has(component)
      }
    }

    state.apply(event)
  }

  spec before = state
  state.apply(report)

  // The machine only comes to count as working with components that it had then.
  spec is_credited_fairly = every pairing: Pairing {
    if state.evidence.works_with(boot.machine, pairing) {
      before.evidence.works_with(boot.machine, pairing) or boot.hardware.components.has(pairing.1)
    }
  }

  // If it has gained or lost a component since, an UP changes no record and no withdrawal.
  spec has_changed = before.machines.row(boot.machine) is some(machine)
    and not machine.hardware.lists_same_components(boot.hardware)
  proof_only(
    is_credited_fairly
      and if has_changed and report is :request(_, :up(_, _), _) {
        identical(state.evidence, before.evidence)
      }
  )
}

// ## Trials

// Whether the event makes one of the machine's startups a good one.
spec fn Event.brings_success(self, state: State, id: MachineId) -> Bool {
  match self {
    :request(_, :boot(boot), _) =>
      boot.machine == id and is_new_success(boot.previous, state.attempts_of(id))
    :request(_, :up(machine, startup), _) =>
      machine == id and is_new_success(Report { startup, is_success: true }, state.attempts_of(id))
    :forget(_, _) | :retry(_, _) | :fill_roster => false
  }
}

// **After a failed trial, there's no other of that build until the whole wait has passed,** unless
// the operator sends RETRY for it, or the machine stops failing on it. `boot` is the startup after
// the trial, and `next` is any later one. A repeated report doesn't count toward the wait.
pub fn wait_after_failed_trial(
  edit state: State,
  build: Build,
  catalog: Catalog,
  boot: Boot,
  now: Moment,
  events: [Event],
  next_catalog: Catalog,
  next: Boot,
) -> ProofOnly<Bool> {
  proved require state.evidence.has_filled_roster()
  proved require not state.remembers(boot.machine, boot.startup) and next.machine == boot.machine
  proved require state.attempts_of(boot.machine).last() is some(trial)
    and trial.is_trial
    and trial.build == build
    and trial.outcome is :pending
  proved require every event in events { not (event is :retry(other, _) and other == build) }
  claim result

  spec id = boot.machine
  spec failed_trials = state.evidence.failed_trials(id, build) + 1
  _ = state.handle(catalog, :boot(boot), now)

  spec var successes = 0
  spec var is_still_failing = state.evidence.failures(id, build) >= 2
  for event in events {
    invariant successes >= 0 and state.evidence.has_filled_roster()
    invariant if is_still_failing { state.is_waiting(id, build, failed_trials, successes) }

    spec before = state
    spec gained = if event.brings_success(state, id) { 1 } else { 0 }
    spec successes += gained
    state.apply(event)

    // An event keeps the wait or begins a new one, and only a new success shortens it.
    prove state.keeps_waits(before, id, state.good_startups(id))
    prove state.good_startups(id) <= before.good_startups(id) + gained
    prove every components: List<Component> {
      state.retries.total(build, components) == before.retries.total(build, components)
    }

    spec is_still_failing = is_still_failing and state.evidence.failures(id, build) >= 2
  }

  spec is_new = not state.remembers(id, next.startup)
  spec successes += if is_new_success(next.previous, state.attempts_of(id)) { 1 } else { 0 }
  _ = state.handle(next_catalog, :boot(next), now)

  spec is_tried_again =
    is_new and state.is_on_trial(id) and state.attempts_of(id).last()?.build == build
  proof_only(
    if is_still_failing and is_tried_again {
      next_catalog.retry_after is some(retry_after)
        and successes >= trials.wait_after(failed_trials, retry_after)
    }
  )
}

// Whether the machine is failing on the build after at least this many failed trials, and has had
// no RETRY and at most this many good startups since its latest failure.
spec fn State.is_waiting(
  self,
  id: MachineId,
  build: Build,
  failed_trials: Int,
  successes: Int,
) -> Bool {
  @evidence.row(id, build) is some(record)
    and record.failures >= 2
    and record.failed_trials >= failed_trials
    and record.failed_at.retries == @retries.total(build, record.components)
    and @good_startups(id) - record.failed_at.good_startups <= successes
}

// ## Pins

// **Adding or removing a pin changes no failure, standing or withdrawal.** A reload doesn't touch
// the saved data, and what a BOOT then saves about a listed build is the same whatever the pins.
pub fn boot_with_other_pins(
  edit one: State,
  edit other: State,
  catalog: Catalog,
  pins: Pins,
  boot: Boot,
  now: Moment,
) {
  proved require identical(one, other)
  claim every image in catalog.images { one.evidence.agrees_on(other.evidence, image.build()) }

  _ = one.handle(catalog, :boot(boot), now)
  _ = other.handle(Catalog { ..catalog, pins }, :boot(boot), now)
}

// ## Falling back and steering

// Whether the reply offers this image or one that's wanted more.
spec fn offers_at_least(reply: Reply, images: [Image], wanted: Int) -> Bool {
  reply is :offer(name, _) and any i, image in images { i <= wanted and image.name == name }
}

spec fn offers_pinned(reply: Reply, catalog: Catalog, id: MachineId) -> Bool {
  reply is :offer(name, _) and name == catalog.pins.image_of(id)
}

spec fn Event.involves_only(self, machine: MachineId) -> Bool {
  match self {
    :request(_, :boot(boot), _) => boot.machine == machine
    :request(_, :up(id, _), _) | :forget(id, _) => id == machine
    :retry(_, _) | :fill_roster => true
  }
}

// **One faulty machine** can't take an image from mine, whatever it sends and however often, and
// nor can forgetting it or any RETRY. That's so even if a second is already failing on that image.
// Only a pin of its own can give mine a less wanted one.
pub fn boot_after_faulty_machine(
  edit state: State,
  faulty: MachineId,
  second: MachineId,
  events: [Event],
  catalog: Catalog,
  boot: Boot,
  now: Moment,
  wanted: Size,
) -> Reply {
  spec images = catalog.runnable(boot.hardware)
  proved require state.evidence.is_fair() and state.evidence.has_true_filled_roster()
  proved require every event in events { event.involves_only(faulty) }
  proved require boot.machine != faulty and not state.remembers(boot.machine, boot.startup)
  proved require wanted < images.size
  proved require state.evidence.failures(boot.machine, images[wanted].build()) == 0
  proved require every component in boot.hardware.components {
    state.evidence.fails_only_on((images[wanted].build(), component), faulty, second)
  }

  claim offers_at_least(result, images, wanted) or offers_pinned(result, catalog, boot.machine)

  for event in events {
    invariant state.evidence.is_fair() and state.evidence.has_true_filled_roster()
    invariant state.evidence.differs_only_for(old state.evidence, faulty)
    invariant not state.remembers(boot.machine, boot.startup)

    state.apply(event)
  }

  reply = state.handle(catalog, :boot(boot), now).reply
  spec build = images[wanted].build()
  prove state.evidence.failures(boot.machine, build) < 2
  prove every component in boot.hardware.components {
    state.evidence.fails_only_on((build, component), faulty, second)
  }

  prove state.evidence.trusts(boot.machine, build, boot.hardware.components)
  reply
}

// After any history at all, a build is withdrawn for a component exactly if the records justify it.
pub fn state_after(events: [Event]) -> State {
  claim result.evidence.is_sound()

  var state = State()
  for event in events { state.apply(event) }

  state
}

// The harms that a new startup is spared, in any state that `state_after` could return with its
// roster filled.
pub fn start_up(take state: State, catalog: Catalog, boot: Boot, now: Moment) -> (State, Reply) {
  proved require state.evidence.is_up_to_date() and state.evidence.has_true_filled_roster()
  proved require not state.remembers(boot.machine, boot.startup)
  spec images = catalog.runnable(boot.hardware)
  spec evidence = result.0.evidence
  spec offered = result.0.attempts_of(boot.machine).last()?.build
  claim if result.1 is :offer(name, _) { offered?.image == name } else { images.is_empty() }

  // **A trial** only comes straight after a success, and is of an image that this machine is
  // failing on.
  spec is_trial = result.0.is_on_trial(boot.machine)
  claim if is_trial {
    result.0.follows_success(boot.machine)
      and offered is some(build)
      and evidence.failures(boot.machine, build) >= 2
  }

  // Otherwise **an image that has failed twice in a row** isn't offered until all the others have
  // too.
  claim if result.1 is :offer(_, _)
      and not is_trial
      and offered is some(build)
      and evidence.failures(boot.machine, build) >= 2 {
    every image in images { evidence.failures(boot.machine, image.build()) >= 2 }
  }

  // **A third failure in a row always brings a change of image,** however often the others have
  // failed, unless the machine can run nothing else.
  spec previous = (old state).attempts_of(boot.machine).last()?.build
  claim if result.1 is :offer(_, _)
      and offered is some(build)
      and previous == build
      and not is_trial
      and evidence.failures(boot.machine, build) >= 3 {
    every image in images { image.build() == build }
  }

  // **Nothing but its own failures takes a machine off a pinned image** that it can run.
  claim every image in images {
    if image.name == catalog.pins.image_of(boot.machine)
        and evidence.failures(boot.machine, image.build()) < 2 {
      offered == image.build() and not is_trial
    }
  }

  // **Other machines aren't steered away.** One that lacks a component that all of an image's
  // failing machines have gets that image, a more wanted one or its pinned one, unless it has
  // failed there itself.
  claim every i, image in images {
    every component: Component {
      if evidence.fails_only_with(image.build(), component)
          and not boot.hardware.components.has(component)
          and evidence.failures(boot.machine, image.build()) < 2 {
        offers_at_least(result.1, images, i) or offers_pinned(result.1, catalog, boot.machine)
      }
    }
  }

  // **Similar machines are steered away.** If an image is failing on several machines with one of
  // this one's components, and this one has all that's typical of them, the image is only offered
  // if it has worked here, no other is trusted, it's a trial or it's pinned.
  claim every component in boot.hardware.components {
    if result.1 is :offer(_, _)
        and not is_trial
        and not offers_pinned(result.1, catalog, boot.machine)
        and offered is some(build)
        and evidence.justifies_withdrawal((build, component))
        and evidence.has_all_typical((build, component), boot.hardware.components) {
      evidence.record(boot.machine, build).works_with(component) or every image in images {
        not evidence.trusts(boot.machine, image.build(), boot.hardware.components)
      }
    }
  }

  reply = state.handle(catalog, :boot(boot), now).reply
  prove every image in images {
    every component: Component {
      if state.evidence.fails_only_with(image.build(), component)
          and not boot.hardware.components.has(component)
          and state.evidence.failures(boot.machine, image.build()) < 2 {
        state.evidence.trusts(boot.machine, image.build(), boot.hardware.components)
      }
    }
  } by {
    unlike_machine_is_not_steered(
      state.evidence,
      boot.machine,
      image.build(),
      boot.hardware.components,
      component,
    )
  }

  (state, reply)
}
