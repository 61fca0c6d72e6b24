// What the operator is told about a machine.
import ./choice { Doubt }
import ./machines { Attempt, Machine }

pub fn describe_machine(machine: Machine) -> Text {
  var text = "hardware memory_mb={machine.hardware.memory_mb}"
  for component in machine.hardware.components { text.add(" component={component}") }
  text.add("\n")

  for attempt in machine.attempts { text.add("{describe_attempt(attempt)}\n") }

  text
}

fn describe_attempt(attempt: Attempt) -> Text {
  heading = "attempt startup={attempt.startup} began={attempt.began}"
  build = attempt.build else return "{heading} outcome=nothing_fits"
  doubts = attempt.passed_over.map(doubt => " {describe_doubt(doubt)}").join("")
  "{heading} image={build} outcome={attempt.outcome.name}{doubts}"
}

fn describe_doubt(doubt: Doubt) -> Text {
  match doubt {
    :failed_here(build) => "failed_here={build}"
    :withdrawn(build, component) => "withdrawn={build},{component}"
  }
}
