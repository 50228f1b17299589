// When a try listens, where the outputs and silences of a history have lost their inputs.

import livespec { Component, FailureReport, Model, Restartable, Tester }

// Says "boom" at a "fire" once it's armed, which takes an "arm" and then what its trigger says.
type Trigger = no_silence | silence | ready_heard

// Its outputs take a moment to arrive. It says "ready" for an "arm", but with :no_silence only if
// it has had a "noop".
type Device { trigger: Trigger, log: List<Text> = [], replies: Deque<Text> = Deque() }

Device is Component<Text, Text> {
  fn send(edit self, input: Text) {
    since = @log[(@log.find("arm") else @log.size)..]
    is_armed = since.has("arm") and match @trigger {
      :no_silence => not since.has("silence")
      :silence => since.has("silence")
      :ready_heard => since.has("ready") and not since.has("silence")
    }

    if input == "fire" and is_armed { @replies.push_back("boom") }
    if input == "arm" and (@trigger is not :no_silence or @log.has("noop")) {
      @replies.push_back("ready")
    }

    @log.push(input)
  }

  fn receive(edit self, patience: Duration) -> Text? {
    if patience == 0s { return none }
    reply = @replies.pop_front()
    @log.push(reply else "silence")
    reply
  }
}

Device is Restartable<Text, Text> {
  fn restart(edit self) { self = Device { trigger: @trigger } }
}

// Takes these steps by hand, and returns the shortest history that a run then finds.
fn shortest_after(trigger: Trigger, steps: [Str]) -> Text {
  var model = Model<Text, Text, Text>.new("on")
  model.allow_silence("on")
  model.output("on", "ready", "on")
  for input in ["arm", "noop", "fire"] { model.input("on", input, "on") }

  var tester = Tester.new(model), device = Device { trigger }
  for step in steps {
    if step != "listen" {
      device.send(step)
      tester.record_input(step)
    } else if device.receive(1s) is some(output) {
      tester.record_output(output)
    } else {
      tester.record_silence()
    }
  }

  _ = tester.run_with_restarts(edit device, 1, 1s, tries: 1000) catch FailureReport(report) {
    expect report.tries < 1000
    return report.shortest.history.map(event => "{event}").join(", ")
  }

  panic("it didn't fail")
}

test "a silence that a fault needs stays, though the inputs around it go" {
  expect shortest_after(:silence, ["arm", "listen", "noop", "listen", "noop", "fire"])
    == "input arm, output ready, silence, input fire"
}

test "an output that a fault needs is still waited for, though the input before it goes" {
  expect shortest_after(:ready_heard, ["arm", "noop", "listen", "fire"])
    == "input arm, output ready, input fire"
}

test "waiting for an output that no longer comes doesn't keep a fault from showing" {
  expect shortest_after(:no_silence, ["noop", "arm", "listen", "fire"]) == "input arm, input fire"
}
