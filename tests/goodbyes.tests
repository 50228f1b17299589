// A restarting run that may send nothing doesn't listen for ever, but it sometimes does for long.

import livespec { Component, Restartable, Tester, Violation }
import ./kind { Kind }
import ./server { Protocol, add_request }

fn door_model() -> Protocol {
  var model = Protocol.new("on")
  add_request(edit model, "on", "get", ["ok"])
  model.input("on", "quit", "closing")
  model.allow_silence("closing")
  model.output("closing", "bye", "closed")
  model
}

// Says "bye" in every other session, and only speaks to a receive that waits.
data Door {
  // It says "error" to this "get" of a session, or after this many silences in place of a "bye".
  faulty_get: Int? = none,
  faulty_silence: Int? = none,
  inputs: Int = 0,
  restarts: Int = 0,
  gets: Int = 0,
  line: Text? = none,
  // How many silences there have been since a "quit" that gets no "bye".
  silences: Int? = none,
}

Door is Component<Text, Text> {
  fn send(edit self, input: Text) {
    @inputs += 1
    if input == "get" {
      @gets += 1
      @line = if @gets == @faulty_get { "error" } else { "ok" }
    } else if @restarts % 2 == 0 {
      @line = "bye"
    } else {
      @silences = 0
    }
  }

  fn receive(edit self, patience: Duration) -> Text? {
    if patience == 0s { return none }
    silences = @silences else return @line.take()
    @silences = silences + 1
    if silences == @faulty_silence { "error" } else { none }
  }
}

Door is Restartable<Text, Text> {
  fn restart(edit self) {
    self = Door { ..self, restarts: @restarts + 1, gets: 0, line: none, silences: none }
  }
}

test "a fault at a session's fourth request shows, though some sessions end with no goodbye" {
  var tester = Tester.new(door_model(), each(0..20)), door = Door { faulty_get: 4 }
  expect Kind.restarting.run(edit tester, edit door, 100_000, 2s) fails Violation {
    observed: :output("error"),
    states: ["on.get"],
    ..,
  }
}

test "it goes on sending once everything is covered, though some sessions end with no goodbye" {
  var tester = Tester.new(door_model(), each(0..20)), door = Door {}
  expect Kind.restarting.run(edit tester, edit door, 100_000, 2s).definite.size == 4
  expect door.inputs >= 1000
}

test "an output that comes long after a quit still shows" {
  var tester = Tester.new(door_model(), each(0..20)), door = Door { faulty_silence: each(50, 1000) }
  expect Kind.restarting.run(edit tester, edit door, 100_000, 2s) fails Violation {
    observed: :output("error"),
    states: ["closing"],
    ..,
  }
}
