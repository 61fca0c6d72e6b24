// A slow model of the server, written from README.md and NOTES.md. It shares no code with the
// server, and works out each machine's standing again from its whole history.

pub data Parts { memory_mb: Int, components: List<Text> }

pub data Release { name: Text, revision: Int }

// An image in the catalog. A component that ends with a star matches all that begin that way.
pub data Listing {
  name: Text,
  revision: Int = 1,
  min_memory_mb: Int,
  requires: List<Text> = [],
  incompatible: List<Text> = [],
  options: List<Text> = [],
}

pub data Fix { component: Text, images: List<Text>?, options: List<Text> }

pub data Pin { image: Text, machines: List<Text> }

// What a machine says about one of its startups.
pub data Report { startup: Text, worked: Bool }

pub type Ending = pending | succeeded | failed | silent

pub data Startup {
  pc: Text,
  id: Text,
  began: Moment,
  parts: Parts,
  listed: List<Release>,  // all that the catalog had at the time
  release: Release?,
  reasons: List<Text>,
  is_trial: Bool,
  is_pinned: Bool,
  pin_note: Text,  // why it didn't get its pinned image, in the operator's words
  ending: Ending = :pending,
  is_good: Bool = false,
}

data Known { pc: Text, release: Release, worked: Bool, is_trial: Bool, components: List<Text> }

// What a machine's waits go by. Unlike what's known, it outlasts the record of a release.
type Entry = good_startup(Text) | failure(Text, Release) | retry(Text, Release)

data Reason { since: Moment, lifted: Moment?, failing: List<Text>, working: Int }

// The cases that a history has to reach for the comparison to mean much.
pub type Event =
  | withdrawn
  | withdrawn_again
  | lifted
  | steered
  | kept_despite_withdrawal
  | spared_as_unlike
  | typical_despite_one
  | all_in_doubt
  | turn_despite_more_failures
  | late_success
  | late_failure
  | success_on_old_parts
  | record_dropped
  | old_success_kept
  | stale
  | nothing_fits
  | trial_succeeded
  | trial_after_failed_trial
  | trial_despite_withdrawal
  | trial_of_a_fallback
  | due_without_good_startup
  | trial_by_retry
  | retry_of_only_some
  | pinned_below_usual
  | pinned_despite_withdrawal
  | pinned_despite_due_trial
  | pin_does_not_fit
  | pin_keeps_failing
  | pin_takes_its_turn
  | trial_of_pin_below_usual

pub data Model {
  images: List<Listing>,
  workarounds: List<Fix> = [],
  retry_after: Int? = none,
  pins: List<Pin> = [],
  now: Moment = Moment.epoch(),
  startups: List<Startup> = [],
  known: List<Known> = [],
  journal: List<Entry> = [],
  reasons: Map<(Release, Text), Reason> = Map(),
  events: Set<Event> = Set(),
}

fn Listing.release(self) -> Release { Release { name: @name, revision: @revision } }

fn Startup.outcome(self) -> Text {
  @ending.name
    + (if @is_pinned { " pinned=yes" } else { "" })
    + (if @is_trial { " trial=yes" } else { "" })
    + @pin_note
}

fn Release.label(self) -> Text { "{@name}/{@revision}" }

fn Parts.has(self, pattern: Str) -> Bool {
  (start, rest) = pattern.cut('*')
  @components.any(part => if rest is none { part == start } else { part.starts_with(start) })
}

fn Parts.can_run(self, image: Listing) -> Bool {
  @memory_mb >= image.min_memory_mb
    and image.requires.all(pattern => @has(pattern))
    and image.incompatible.all(pattern => not @has(pattern))
}

// ## What's known

// The latest comes first.
fn Model.results(self, pc: Str, release: Release) -> List<Known> {
  @known.filter(entry => entry.pc == pc and entry.release == release).reversed()
}

fn Model.failures(self, pc: Str, release: Release) -> Int {
  results = @results(pc, release)
  results.find_where(entry => entry.worked) else results.size
}

fn Model.fails_with(self, pc: Str, release: Release, part: Text) -> Bool {
  @failures(pc, release) >= 2 and @results(pc, release)[0].components.has(part)
}

fn Model.works_with(self, pc: Str, release: Release, part: Text) -> Bool {
  success = @results(pc, release).first_items(2).first_where(entry => entry.worked)
  success?.components.has(part) else false
}

// Returns the reason to withdraw a release for a component now, if there is one.
fn Model.case_against(self, release: Release, part: Text) -> Reason? {
  pcs = Set.of(@known.filter(entry => entry.release == release).map(entry => entry.pc)).keys()
  failing = pcs.filter(pc => @fails_with(pc, release, part)).sorted()
  working = pcs.count(pc => @works_with(pc, release, part))
  if failing.size < 3 or failing.size <= working { return none }
  Reason { since: @now, lifted: none, failing, working }
}

// The components that are typical of a withdrawal now, sorted.
fn Model.typical(self, release: Release, part: Text) -> List<Text> {
  failing = @case_against(release, part)?.failing else []
  parts = Set.of(@known.flat_map(entry => entry.components)).keys().sorted()
  parts.filter(other => {
    having = failing.count(pc => @fails_with(pc, release, other))
    having >= 3 and failing.size - having <= 1
  })
}

// Brings the operator's record up to date, after any change to what's known about a release.
fn Model.record_reasons(edit self, release: Release) {
  var parts = Set.of(@known.flat_map(entry => entry.components))
  for (_, part), _ in @reasons { parts.add(part) }

  for part in parts {
    earlier = copy @reasons.get((release, part))
    match (@case_against(release, part), earlier) {
      (some(reason), none) => {
        @reasons[(release, part)] = reason
        @events.add(:withdrawn)
      }
      (some(reason), some(last)) if last.lifted is not none => {
        @reasons[(release, part)] = reason
        @events.add(:withdrawn_again)
      }
      (none, some(last)) if last.lifted is none => {
        @reasons[(release, part)] = Reason { ..last, lifted: @now }
        @events.add(:lifted)
      }
      else => {}
    }
  }
}

// ## Trials

// What has happened since the machine's latest failure on a release that it's failing on.
fn Model.since_failure(self, pc: Text, release: Release) -> List<Entry> {
  at = @journal.find_last_where(entry => entry == :failure(pc, release)) else panic("it's failing")
  copy @journal[at + 1..]
}

fn Model.was_retried(self, pc: Text, release: Release) -> Bool {
  @since_failure(pc, release).has(:retry(pc, release))
}

fn Model.failed_trials(self, pc: Text, release: Release) -> Int {
  @results(pc, release)[..@failures(pc, release)].count(entry => entry.is_trial)
}

// How many good startups it still needs, or none for never.
fn Model.trial_in(self, pc: Text, release: Release) -> Int? {
  if @was_retried(pc, release) { return 0 }

  good = @since_failure(pc, release).count(entry => entry == :good_startup(pc))
  retry_after = try @retry_after
  var wait = retry_after
  for _ in 0..@failed_trials(pc, release) { wait = min(2 * wait, 16 * retry_after) }

  if good >= wait { 0 } else { wait - good }
}

fn Model.is_due(self, pc: Text, release: Release) -> Bool {
  @failures(pc, release) >= 2 and @trial_in(pc, release) == 0
}

fn Model.last_was_good(self, pc: Text) -> Bool {
  @startups.last_where(startup => startup.pc == pc)?.is_good == true
}

// Returns the position of the trial's release among these, which are wanted more than the usual
// one.
fn Model.trial(edit self, pc: Text, parts: Parts, better: [Release]) -> Int? {
  at = try better.find_where(it => @is_due(pc, it))
  if not @last_was_good(pc) {
    @events.add(:due_without_good_startup)
    return none
  }

  if @was_retried(pc, better[at]) { @events.add(:trial_by_retry) }
  if at > 0 { @events.add(:trial_of_a_fallback) }
  if @failed_trials(pc, better[at]) > 0 { @events.add(:trial_after_failed_trial) }
  if parts.components.any(part => @case_against(better[at], part) is not none) {
    @events.add(:trial_despite_withdrawal)
  }

  at
}

// ## Pins

// Returns the release that the machine gets by a pin, if any. Without one it would get `usual`, or
// a trial of one of those that are `better`.
fn Model.pinned(edit self, pc: Text, parts: Parts, usual: Release?, better: [Release]) -> Release? {
  name = copy try @pins.first_where(pin => pin.machines.has(pc))?.image
  image = copy @images.first_where(image => image.name == name) else panic("it's listed")
  if not parts.can_run(image) {
    @events.add(:pin_does_not_fit)
    return none
  }

  release = image.release()
  is_below_usual = release != usual and not better.has(release)
  if @failures(pc, release) < 2 {
    if is_below_usual { @events.add(:pinned_below_usual) }
    if better.has(release) { @events.add(:pinned_despite_withdrawal) }
    if @last_was_good(pc) and better.any(other => @is_due(pc, other)) {
      @events.add(:pinned_despite_due_trial)
    }
  } else if release == usual {
    @events.add(:pin_takes_its_turn)
  } else if @last_was_good(pc) and @is_due(pc, release) {
    if is_below_usual { @events.add(:trial_of_pin_below_usual) }
  } else {
    @events.add(:pin_keeps_failing)
    return none
  }

  release
}

// For a machine that hasn't got a release by a pin. It's empty if the machine has none.
fn Model.pin_note(self, pc: Text, parts: Parts) -> Text {
  name = @pins.first_where(pin => pin.machines.has(pc))?.image else return ""
  image = @images.first_where(image => image.name == name) else panic("it's listed")
  reason = if parts.can_run(image) { "failing" } else { "requirements" }
  " pin_skipped={image.release().label()},{reason}"
}

// ## Startups

// The positions of a machine's latest 16 startups, the oldest first.
fn Model.remembered(self, pc: Str) -> List<Int> {
  positions = List.filled_by(@startups.size, at => Int(at))
  copy positions.filter(at => @startups[at].pc == pc).last_items(16)
}

fn Model.find(self, pc: Str, id: Str) -> Int? {
  @remembered(pc).first_where(at => @startups[at].id == id)
}

fn Model.end(edit self, at: Int, ending: Ending) {
  startup = copy @startups[at]
  if startup.ending is :succeeded | :failed or startup.ending == ending { return }
  @startups[at].ending = ending

  if startup.ending is :silent {
    @events.add(if ending is :succeeded { :late_success } else { :late_failure })
    if ending is :failed { return }  // Its silence has been counted already.
  }

  release = startup.release else return
  components = copy startup.parts.components
  later = @startups[at..].filter(other => other.pc == startup.pc)
  if ending is :succeeded
      and later.any(other => other.parts.components.sorted() != components.sorted()) {
    @events.add(:success_on_old_parts)
    return
  }

  worked = ending is :succeeded
  @startups[at].is_good = worked
  if worked and startup.is_trial { @events.add(:trial_succeeded) }
  @known.push(Known { pc: startup.pc, release, worked, is_trial: startup.is_trial, components })
  @journal.push(if worked { :good_startup(startup.pc) } else { :failure(startup.pc, release) })
  @record_reasons(release)
}

// Returns why a machine should avoid a release, in the operator's words.
fn Model.doubt(edit self, pc: Str, parts: Parts, release: Release) -> Text? {
  if @failures(pc, release) >= 2 { return "failed_here={release.label()}" }
  for part in parts.components {
    reason = @case_against(release, part) else continue
    typical = @typical(release, part)
    if typical.any(other => reason.failing.any(it => not @fails_with(it, release, other))) {
      @events.add(:typical_despite_one)
    }

    if not typical.all(other => parts.components.has(other)) {
      @events.add(:spared_as_unlike)
      continue
    }

    if not @works_with(pc, release, part) {
      @events.add(:steered)
      return "withdrawn={release.label()},{part}"
    }

    @events.add(:kept_despite_withdrawal)
  }

  none
}

// Returns a release, and why the better ones were passed over.
fn Model.choose(edit self, pc: Str, parts: Parts) -> (Release?, List<Text>) {
  possible = @images.filter(image => parts.can_run(image)).map(image => image.release())
  var reasons = List<Text>()
  for release in possible {
    reasons.push(@doubt(pc, parts, release) else return (release, reasons))
  }

  fewest = possible.map(release => @failures(pc, release)).min() else return (none, [])
  var at = possible.find_last_where(it => @failures(pc, it) == fewest) else panic("it's one")
  @events.add(:all_in_doubt)

  if fewest >= 2
      and @startups.last_where(startup => startup.pc == pc)?.release is some(last)
      and @failures(pc, last) >= 3
      and possible.find(last) is some(last_at) {
    at = if last_at == 0 { possible.size - 1 } else { last_at - 1 }
    if @failures(pc, possible[at]) > fewest { @events.add(:turn_despite_more_failures) }
  }

  (possible[at], copy reasons[..at])
}

fn Model.would_withdraw_without(self, pc: Str, release: Release) -> Bool {
  without = Model { images: [], known: @known.filter(entry => entry.pc != pc) }
  @results(pc, release).flat_map(entry => entry.components).any(part => {
    @case_against(release, part) is none and without.case_against(release, part) is not none
  })
}

// The releases of which something is known on the machine.
fn Model.tried(self, pc: Str) -> List<Release> {
  Set.of(@known.filter(entry => entry.pc == pc).map(entry => entry.release)).keys()
}

fn Model.drop_results(edit self, pc: Str, release: Release) {
  @known.retain(entry => entry.pc != pc or entry.release != release)
  @record_reasons(release)
}

// A release is old once the catalog has lacked it at each of the machine's remembered startups.
fn Model.drop_old_results(edit self, pc: Str) {
  recent = @remembered(pc).flat_map(at => @startups[at].listed)
  for release in @tried(pc).filter(release => not recent.has(release)) {
    if @would_withdraw_without(pc, release) {
      @events.add(:old_success_kept)
    } else {
      @drop_results(pc, release)
      @events.add(:record_dropped)
    }
  }
}

fn Model.options(self, image: Listing, parts: Parts) -> List<Text> {
  fixes = @workarounds.filter(fix => {
    parts.has(fix.component) and (fix.images?.has(image.name) else true)
  })

  var options = List<Text>()
  for option in image.options + fixes.flat_map(fix => fix.options) {
    options.retain(earlier => earlier != option)
    options.push(option)
  }

  options
}

fn Model.offer(edit self, id: Str, parts: Parts, release: Release?) -> Text {
  possible = @images.filter(image => parts.can_run(image))
  if possible.first_where(image => image.release() == release) is some(image) {
    return "OFFER {id} {image.name} {@options(image, parts).join(" ")}".trim_end()
  }

  @events.add(if possible.is_empty() { :nothing_fits } else { :stale })
  if possible.is_empty() { "NONE {id}" } else { "STALE {id}" }
}

// ## Requests and their replies

pub fn Model.boot(edit self, pc: Text, id: Text, previous: Report?, parts: Parts) -> Text {
  if @find(pc, id) is some(at) { return @offer(id, parts, @startups[at].release) }

  if previous is some(report) and @find(pc, report.startup) is some(at) {
    @end(at, if report.worked { :succeeded } else { :failed })
  }

  if @remembered(pc).last() is some(at) { @end(at, :silent) }

  (usual, doubts) = @choose(pc, parts)
  better = @images.filter(image => parts.can_run(image))[..doubts.size].map(it => it.release())
  pinned = @pinned(pc, parts, usual, better)
  trial = if pinned is none { @trial(pc, parts, better) } else { none }
  release = pinned else trial.map(at => better[at]) else usual
  reasons: List<Text> = if pinned is none { copy doubts[..trial else doubts.size] } else { [] }
  is_pinned_trial = pinned is some(it) and it != usual and @failures(pc, it) >= 2

  listed = @images.map(image => image.release())
  @startups.push(Startup {
    pc,
    id,
    began: @now,
    parts,
    listed,
    release,
    reasons,
    is_trial: trial is not none or is_pinned_trial,
    is_pinned: pinned is not none,
    pin_note: if pinned is none { @pin_note(pc, parts) } else { "" },
  })

  @drop_old_results(pc)
  @offer(id, parts, release)
}

pub fn Model.up(edit self, pc: Str, id: Str) -> Text {
  @end(@find(pc, id) else return "UNKNOWN {id}", :succeeded)
  "NOTED {id}"
}

pub fn Model.forget(edit self, pc: Str) -> Bool {
  was_known = @startups.any(startup => startup.pc == pc)
  @startups.retain(startup => startup.pc != pc)
  for release in @tried(pc) { @drop_results(pc, release) }
  was_known
}

// Returns the reply's first line.
pub fn Model.retry(edit self, image: Listing, part: Text?) -> Text {
  release = image.release()
  pcs = Set.of(@known.map(entry => entry.pc)).keys()
  failing = pcs.filter(pc => @failures(pc, release) >= 2)
  taken = failing.filter(pc => part.map(it => @fails_with(pc, release, it)) else true)
  if 0 < taken.size < failing.size { @events.add(:retry_of_only_some) }
  for pc in taken { @journal.push(:retry(pc, release)) }

  "retry image={release.label()} machines={taken.size}"
}

// The lines of MACHINE, of which there are none if it's unknown.
pub fn Model.describe_machine(self, pc: Text) -> List<Text> {
  startups = @remembered(pc).map(at => @startups[at])
  parts = startups.last()?.parts else return []
  components = parts.components.map(part => " component={part}").join("")
  var lines: List<Text> = ["hardware memory_mb={parts.memory_mb}{components}"]
  for startup in startups {
    rest = match startup.release {
      some(release) =>
        "image={release.label()} outcome={startup.outcome()} {startup.reasons.join(" ")}"
      none => "outcome=nothing_fits{startup.pin_note}"
    }

    lines.push("attempt startup={startup.id} began={startup.began} {rest}".trim_end())
  }

  for release in @images.map(image => image.release()) {
    failures = @failures(pc, release)
    if failures < 2 { continue }
    needed = @trial_in(pc, release).map(count => "{count}") else "never"
    lines.push("failing image={release.label()} failures={failures} trial_in={needed}")
  }

  lines
}

// The lines of MACHINES.
pub fn Model.describe_machines(self) -> List<Text> {
  Set.of(@startups.map(startup => startup.pc)).keys().sorted().map(pc => {
    latest = @startups.last_where(startup => startup.pc == pc) else panic("it has started")
    result = latest.release.map(it => "image={it.label()} outcome={latest.outcome()}")
    "machine id={pc} began={latest.began} {result else "outcome=nothing_fits{latest.pin_note}"}"
  })
}

// The lines of WITHDRAWALS, sorted.
pub fn Model.describe_withdrawals(self) -> List<Text> {
  lines = @reasons.map(((release, part), reason) => {
    lifted = reason.lifted.map(time => " lifted={time}") else ""
    others = @typical(release, part).filter(other => other != part)
    "withdrawal image={release.label()} component={part} since={reason.since}{lifted}"
      + " failing={reason.failing.size} working={reason.working}"
      + reason.failing.map(pc => " machine={pc}").join("")
      + others.map(other => " with={other}").join("")
  })

  lines.sorted()
}
