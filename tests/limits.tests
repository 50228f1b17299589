// What the tester does today in the cases that NOTES.md puts to the owner.

import livespec { Component, Model, Tester, Violation }

// It always has this to say to someone who waits, and ignores its inputs.
type Parrot { says: Text? = none, inputs: Int = 0 }

Parrot is Component<Text, Text> {
  fn send(edit self, _input: Text) { @inputs += 1 }

  fn receive(edit self, patience: Duration) -> Text? {
    if patience > 0s { @says } else { none }
  }
}

test "an input counts on a hidden move, even an optional one, unless its state takes it too" {
  var model = Model<Text, Text, Text>.new("locked"), door = Parrot {}
  model.allow_silence("locked")
  model.hidden("locked", "open")
  model.input("open", "push", "pushed")
  model.output("pushed", "creak", "open")
  var tester = Tester.new(model)
  expect tester.run(edit door, 20, 1s) fails Violation { history: [.., :input("push")], .. }

  model.input("locked", "push", "locked")
  tester = Tester.new(model)
  expect tester.run(edit door, 20, 1s) succeeds
}

test "a hidden move to a state that doesn't take an input rules the input out" {
  var model = Model<Text, Text, Text>.new("up"), server = Parrot {}
  model.input("up", "ping", "up")
  model.hidden("up", "crashed")
  var tester = Tester.new(model)
  expect tester.run(edit server, 20, 1s).definite == [] and server.inputs == 0
}

test "without interrupts, a heartbeat that may always be owed holds every input back" {
  var model = Model<Text, Text, Text>.new("idle"), server = Parrot { says: "beat" }
  model.allow_silence("idle")
  model.hidden("idle", "due")
  model.output("due", "beat", "idle")
  for state in ["idle", "due"] { model.input(state, "ping", state) }
  var tester = Tester.new(model, interrupts: false)
  expect tester.run(edit server, 100, 1s).untested.size == 2 and server.inputs == 0
}

test "a run may end while a second response is owed" {
  var model = Model<Text, Text, Text>.new("idle"), server = Parrot { says: "accepted" }
  model.input("idle", "submit", "asked")
  model.output("asked", "accepted", "busy")
  model.output("busy", "done", "idle")
  var tester = Tester.new(model)
  tester.record_silence()
  expect tester.run(edit server, 2, 1s) succeeds
  expect tester.allowed_responses() == [:output("done")]
}
