// The listens that a restart has to wait for add up across restarting runs.

import livespec { Component, Restartable, Tester, Violation }
import ./helpers/kind { Kind }
import ./helpers/server { Protocol }

// The first input picks one of three rings, whose states always owe a tick. It has 121 states.
fn rings() -> Protocol {
  var model = Protocol.new("new")
  for ring in ["a", "b", "c"] { model.input("new", ring, "{ring}0") }
  for ring in ["a", "b", "c"] {
    for at in 0..40 {
      model.output("{ring}{at}", "tick", "{ring}{at}")
      model.input("{ring}{at}", "next", "{ring}{(at + 1) % 40}")
    }
  }

  model
}

// Says "error" in c0, and only speaks to a receive that waits.
data Ringer { ring: Text? = none, at: Int = 0, ticks_in_a_row: Int = 0 }

Ringer is Component<Text, Text> {
  fn send(edit self, input: Text) {
    if input == "next" { @at = (@at + 1) % 40 } else { @ring = input }
    @ticks_in_a_row = 0
  }

  fn receive(edit self, patience: Duration) -> Text? {
    if patience == 0s or @ring is none { return none }
    @ticks_in_a_row += 1
    if @ring == "c" and @at == 0 { "error" } else { "tick" }
  }
}

Ringer is Restartable<Text, Text> {
  fn restart(edit self) {
    if @ring is not none and @ticks_in_a_row < 121 {
      panic("restarted after {@ticks_in_a_row} ticks")
    }

    self = Ringer {}
  }
}

test "a fault that needs a restart shows, though each run has fewer steps than the model has states" {
  var tester = Tester.new(rings(), each(0..20))
  var ringer = Ringer {}
  var failure: Violation<Text, Text, Text>? = none
  (steps, runs) = each((100, 200), (10, 1000), (2, 5000))
  for _ in 0..runs {
    _ = Kind.restarting.run(edit tester, edit ringer, steps, 2s) catch violation {
      failure = violation
      break
    }
  }

  expect failure?.observed == :output("error")
}
