// After its steps, a run listens for the responses that are still owed.

import livespec { Component, Model, Tester, Violation }

// Says these things in turn, and then nothing. It notes how long each listener would have waited.
type Script { lines: List<Text>, waits: List<Duration> = [] }

Script is Component<Text, Text> {
  fn send(edit self, _input: Text) { panic("these runs only listen") }

  fn receive(edit self, patience: Duration) -> Text? {
    @waits.push(patience)
    try @lines.get(@waits.size - 1)
  }
}

fn after_submitting() -> Tester<Text, Text, Text> {
  var model = Model<Text, Text, Text>.new("idle")
  model.input("idle", "submit", "asked")
  model.output("asked", "accepted", "busy")
  model.output("busy", "done", "idle")
  var tester = Tester.new(model)
  tester.record_input("submit") catch _ { panic("an idle server takes a job") }
  tester
}

test "a run fails if the last input's second response never comes" {
  var tester = after_submitting(), server = Script { lines: ["accepted"] }, report = ""
  _ = tester.run(edit server, 1, 1s) catch violation { report = "{violation}" }
  expect report
    == "unexpected silence; allowed: output done; possible states: busy; history: input submit, output accepted"
}

test "a run waits for the last input's second response with all of its patience" {
  var tester = after_submitting(), server = Script { lines: ["accepted", "done"] }
  expect tester.run(edit server, 1, 2s).definite.size == 3
  expect server.waits == [2s, 2s]
}

// How many ticks a run receives from a clock that doesn't stop.
fn ticks_received(steps: Size, may_be_silent: Bool) -> Int {
  var model = Model<Text, Text, Text>.new("on")
  model.output("on", "tick", "on")
  if may_be_silent { model.allow_silence("on") }
  var tester = Tester.new(model), clock = Script { lines: List.filled(100, "tick") }
  _ = tester.run(edit clock, steps, 1s)
  clock.waits.size
}

test "a run listens at most its steps again, and only for what's owed" {
  expect ticks_received(5, may_be_silent: false) == 10
  expect ticks_received(5, may_be_silent: true) == 5
  expect ticks_received(0, may_be_silent: each(false, true)) == 0
}
