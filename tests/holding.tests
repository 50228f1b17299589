// The summary says which transitions the tester was never free to try, and why.

import livespec { Model, Tester }
import ./helpers/parrot { Parrot }
import ./helpers/unready { Rejecter, door, job_server }

type Subject = Tester<Text, Text, Text>

fn held_lines(tester: Subject) -> List<Text> {
  "{tester.summary()}".lines()
    .filter(line => line.contains("held back"))
    .map(line => "{line.trim()}")
}

test "a server that may have crashed is sent nothing, and the summary says why" {
  var model = Model<Text, Text, Text>.new("up"), server = Parrot {}
  model.input("up", "ping", "up")
  model.hidden("up", "crashed")
  expected = """
    0 definite, 1 possible, 1 untested
      possible: up -- hidden --> crashed
      untested: up -- input ping --> up (held back by crashed)
    """

  var tester = Tester.new(model)
  expect "{tester.summary()}" == expected
  expect "{tester.run(edit server, 20, 1s)}" == expected and server.inputs == 0
}

test "a push is held back by a door that may stay locked" {
  var tester = Tester.new(door(may_stay_locked: true)), silent = Parrot {}
  expect "{tester.run(edit silent, 20, 1s)}" == """
    0 definite, 1 possible, 2 untested
      possible: locked -- hidden --> open
      untested: open -- input push --> pushed (held back by locked)
      untested: pushed -- output creak --> open
    """
}

test "a cancel is held back by a job that may be rejected" {
  var tester = Tester.new(job_server(), each(0..50)), server = Rejecter {}
  _ = tester.run(edit server, 100, 1s)
  expect held_lines(tester)
    == ["untested: running -- input cancel --> idle (held back by checking)"]
}

fn heartbeat_tester(interrupts: Bool) -> Subject {
  var model = Model<Text, Text, Text>.new("idle")
  model.allow_silence("idle")
  model.hidden("idle", "due")
  model.output("due", "beat", "idle")
  for state in ["idle", "due"] { model.input(state, "ping", state) }
  Tester.new(model, 0, interrupts)
}

const held_pings: List<Text> = [
  "untested: idle -- input ping --> idle (held back by due)",
  "untested: due -- input ping --> due (held back by due)",
]

test "without interrupts, a heartbeat that may always be owed holds every input back" {
  var tester = heartbeat_tester(interrupts: false), server = Parrot { says: "beat" }
  expect tester.run(edit server, 100, 1s).untested.size == 2 and server.inputs == 0
  expect held_lines(tester) == held_pings
}

test "a transition that could once have been tried is never held back again" {
  interrupts = each(false, true)
  var tester = heartbeat_tester(interrupts)
  tester.record_output("beat")
  expect held_lines(tester) == if interrupts { [] } else { held_pings }

  tester.record_silence()
  expect tester.summary().untested.size == 2 and held_lines(tester) == []
  tester.record_output("beat")
  expect tester.summary().untested.size == 2 and held_lines(tester) == []
  tester.record_restart()
  expect tester.summary().untested.size == 2 and held_lines(tester) == []
}

test "the states that hold a transition back are those of the first moment, in the model's order" {
  // Output "x" leads to b, and so to the dead ends z and a. Output "y" leads to b and another.
  var model = Model<Text, Text, Text>.new("start")
  model.output("z", "never", "a")
  model.output("start", "x", "b")
  model.hidden("b", "a")
  model.hidden("b", "z")
  model.input("b", "go", "start")
  for state in ["b", "later"] { model.output("start", "y", state) }

  var tester = Tester.new(model, interrupts: each(false, true))
  tester.record_output("x")
  tester.record_restart()
  tester.record_output("y")
  expect held_lines(tester) == ["untested: b -- input go --> start (held back by z, a)"]
}
