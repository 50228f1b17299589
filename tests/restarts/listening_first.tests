// A restart doesn't hide a missing or a stray response. The listens that it has to wait for add up
// across restarting runs.

import livespec { Component, FailureReport, Restartable, Tester, Violation }
import random
import ../helpers/kind { Kind }
import ../helpers/plain { random_model }
import ../helpers/server { Protocol, Server, add_request, one_way }
import ../helpers/wire { Session, wired_actor }

test "a restart doesn't hide a missing second response" {
  var model = one_way(["a", "b", "c"], "asked")
  model.output("asked", "accepted", "busy")
  model.output("busy", "done", "on")
  model.input("on", "ping", "on")
  var tester = Tester.new(model, each(0..20)), server = Server.new(model, :stalls_in_second_session)
  expect tester.run_with_restarts(edit server, 1000, 1s, tries: 0) fails FailureReport {
    first: Violation { observed: :silence, states: ["busy"], .. },
    ..,
  }

  expect server.restarts() == 1
}

test "a response that's always owed doesn't put off a restart for ever" {
  var model = one_way(["a", "b"], "on")
  model.output("on", "tick", "on")
  var tester = Tester.new(model, each(0..20)), server = Server.new(model)
  expect tester.run_with_restarts(edit server, 100, 1s, tries: 0).definite.size == 3
}

test "it listens for a stray output before a restart" {
  var model = one_way(["a", "b", "c"], "on")
  add_request(edit model, "on", "ping", ["pong", "busy"])
  var tester = Tester.new(model, each(0..20)), server = Server.new(model)
  _ = tester.run_with_restarts(edit server, 300, 1s, tries: 0)
  expect server.restarts() > 2 and server.earlier.all(session => session.last() == :silence)
}

// The first input picks one of three rings, whose states always owe a tick. It has 121 states.
fn rings() -> Protocol {
  var model = Protocol.new("new")
  for ring in ["a", "b", "c"] { model.input("new", ring, "{ring}0") }
  for ring in ["a", "b", "c"] {
    for at in 0..40 {
      model.output("{ring}{at}", "tick", "{ring}{at}")
      model.input("{ring}{at}", "next", "{ring}{(at + 1) % 40}")
    }
  }

  model
}

// Says "error" in c0, and only speaks to a receive that waits.
data Ringer { ring: Text? = none, at: Int = 0, ticks_in_a_row: Int = 0 }

Ringer is Component<Text, Text> {
  fn send(edit self, input: Text) {
    if input == "next" { @at = (@at + 1) % 40 } else { @ring = input }
    @ticks_in_a_row = 0
  }

  fn receive(edit self, patience: Duration) -> Text? {
    if patience == 0s or @ring is none { return none }
    @ticks_in_a_row += 1
    if @ring == "c" and @at == 0 { "error" } else { "tick" }
  }
}

Ringer is Restartable<Text, Text> {
  fn restart(edit self) {
    if @ring is not none and @ticks_in_a_row < 121 {
      panic("restarted after {@ticks_in_a_row} ticks")
    }

    self = Ringer {}
  }
}

test "a fault that needs a restart shows, though each run has fewer steps than the model has states" {
  var tester = Tester.new(rings(), each(0..20))
  var ringer = Ringer {}
  var failure: Violation<Text, Text, Text>? = none
  (steps, runs) = each((100, 200), (10, 1000), (2, 5000))
  for _ in 0..runs {
    _ = Kind.restarting.run(edit tester, edit ringer, steps, 2s) catch violation {
      failure = violation
      break
    }
  }

  expect failure?.observed == :output("error")
}

test "a restart waits for all its listens, whatever is done between the runs" (seed: u64) {
  var rng = random.new(seed)
  model = random_model(edit rng)
  var tester = Tester.new(model.built(), rng.below(1000))
  var wire = wired_actor(model, random.new(rng.next()))
  for _ in 0..100 {
    _ = tester.run_with_restarts(edit wire, rng.between(1, 3), wire.patience, tries: 0)
    if rng.chance(0.2) and rng.choice(tester.permitted_inputs()) is some(input) {
      wire.send(input)
      tester.record_input(input)
    } else if rng.chance(0.1) {
      _ = tester.run(edit wire, 2, wire.patience)
    } else if rng.chance(0.05) {
      wire.component.restart()
      wire.current = Session {}
      tester.record_restart()
    }
  }

  expect wire.ended.all(session => session.was_heard_out(model))
}
