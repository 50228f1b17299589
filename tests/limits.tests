// What the tester does today in the cases that NOTES.md puts to the owner.

import livespec { Model, Tester }
import ./parrot { Parrot }

test "a hidden move to a state that doesn't take an input rules the input out" {
  var model = Model<Text, Text, Text>.new("up"), server = Parrot {}
  model.input("up", "ping", "up")
  model.hidden("up", "crashed")
  var tester = Tester.new(model)
  expect tester.run(edit server, 20, 1s).definite == [] and server.inputs == 0
}

test "without interrupts, a heartbeat that may always be owed holds every input back" {
  var model = Model<Text, Text, Text>.new("idle"), server = Parrot { says: "beat" }
  model.allow_silence("idle")
  model.hidden("idle", "due")
  model.output("due", "beat", "idle")
  for state in ["idle", "due"] { model.input(state, "ping", state) }
  var tester = Tester.new(model, interrupts: false)
  expect tester.run(edit server, 100, 1s).untested.size == 2 and server.inputs == 0
}
