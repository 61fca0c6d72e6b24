// What the operator is told about machines and withdrawals.
import ./catalog { Build }
import ./choice { Doubt, SkippedPin }
import ./evidence { Evidence, Pairing, Withdrawal }
import ./machines { Attempt, Machine }
import ./names { MachineId }
import ./trials { Countdown }

pub fn describe_machine(machine: Machine, countdowns: [Countdown]) -> Text {
  var text = "hardware memory_mb={machine.hardware.memory_mb}"
  for component in machine.hardware.components { text.add(" component={component}") }
  text.add("\n")

  for attempt in machine.attempts { text.add("{describe_attempt(attempt)}\n") }
  for countdown in countdowns { text.add("{describe_countdown(countdown)}\n") }

  text
}

pub fn summarize_machine(id: MachineId, machine: Machine) -> Text {
  latest = machine.attempts.last() else panic("a machine is only saved once it has started")
  "machine id={id} {attempt_facts(latest)}"
}

fn describe_attempt(attempt: Attempt) -> Text {
  doubts = attempt.passed_over.map(doubt => " {describe_doubt(doubt)}").join("")
  "attempt startup={attempt.startup} {attempt_facts(attempt)}{doubts}"
}

fn attempt_facts(attempt: Attempt) -> Text {
  skipped = attempt.skipped_pin.map(pin => " pin_skipped={pin.build},{pin.reason.name}") else ""
  build = attempt.build else return "began={attempt.began} outcome=nothing_fits{skipped}"
  pinned = if attempt.is_pinned { " pinned=yes" } else { "" }
  trial = if attempt.is_trial { " trial=yes" } else { "" }
  "began={attempt.began} image={build} outcome={attempt.outcome.name}{pinned}{trial}{skipped}"
}

// The log quotes any value of over 63 bytes, and a name may have 64. Giving it the name and the
// revision as two values keeps a shorter name from being quoted because of its revision.
fn image_log_field(build: Build) -> LogLine { "image={build.image}/{build.revision}" }

pub fn skipped_pin_log_line(id: MachineId, pin: SkippedPin) -> LogLine {
  "pin_skipped machine={id} {image_log_field(pin.build)} reason={pin.reason.name}"
}

fn describe_countdown(countdown: Countdown) -> Text {
  trial_in = countdown.trial_in.map(startups => "{startups}") else "never"
  "failing image={countdown.build} failures={countdown.failures} trial_in={trial_in}"
}

fn describe_doubt(doubt: Doubt) -> Text {
  match doubt {
    :failed_here(build) => "failed_here={build}"
    :withdrawn(build, component) => "withdrawn={build},{component}"
  }
}

pub fn describe_retry(build: Build, machines: Int) -> Text {
  "retry image={build} machines={machines}"
}

pub fn retry_log_line(build: Build, machines: Int) -> LogLine {
  "retry {image_log_field(build)} machines={machines}"
}

pub fn describe_withdrawal(evidence: Evidence, pairing: Pairing, withdrawal: Withdrawal) -> Text {
  var words = withdrawal_facts(pairing, withdrawal).map(((name, value)) => "{name}={value}")
  if withdrawal.lifted is none {
    for component in evidence.other_typical_components(pairing) { words.push("with={component}") }
  }

  "withdrawal {words.join(" ")}"
}

// The log leaves out the typical components, which keep changing, and quotes a long name.
pub fn withdrawal_log_line(pairing: Pairing, withdrawal: Withdrawal) -> LogLine {
  var line: LogLine = "withdrawal"
  for (name, value) in withdrawal_facts(pairing, withdrawal) { line.add(" {name}={value}") }

  line
}

fn withdrawal_facts(pairing: Pairing, withdrawal: Withdrawal) -> List<(Text, Text)> {
  (build, component) = pairing
  var facts: List<(Text, Text)> = [
    ("image", "{build}"),
    ("component", component),
    ("since", "{withdrawal.since}"),
  ]
  if withdrawal.lifted is some(lifted) { facts.push(("lifted", "{lifted}")) }
  facts.append([("failing", "{withdrawal.failing}"), ("working", "{withdrawal.working}")])
  for machine in withdrawal.witnesses { facts.push(("machine", machine)) }

  facts
}
