// The tester sometimes leaves a job to finish, though it's free to cancel it.

import livespec { Component, Restartable, Tester, Violation }
import ./kind { Kind }
import ./server { Protocol, add_request }

fn job_model() -> Protocol {
  var model = Protocol.new("idle")
  model.input("idle", "start", "busy")
  model.output("busy", "more", "busy")
  model.output("busy", "done", "ready")
  model.input("busy", "cancel", "idle")
  add_request(edit model, "ready", "fetch", ["ok idle"])
  model
}

// After each "start" it says "more" this many times, and then "done". It only speaks to a receive
// that waits.
data Worker { length: Int, answer: Text = "ok", lines_left: Int = 0, last_line: Text? = none }

const endless = Int.max_value()

Worker is Component<Text, Text> {
  fn send(edit self, input: Text) {
    @lines_left = if input == "start" { @length } else { 0 }
    @last_line = match input {
      "start" => "done"
      "cancel" => none
      else => @answer
    }
  }

  fn receive(edit self, patience: Duration) -> Text? {
    if patience == 0s { return none }
    if @lines_left == 0 { return @last_line.take() }
    @lines_left -= 1
    "more"
  }
}

Worker is Restartable<Text, Text> {
  fn restart(edit self) { @send("cancel") }
}

test "a fault shows after a job that could have been canceled" {
  var tester = Tester.new(job_model(), each(0..20)), worker = Worker { length: 30, answer: "error" }
  expect each(Kind.all).run(edit tester, edit worker, 100_000, 2s) fails Violation {
    observed: :output("error"),
    ..,
  }
}

test "a job is both canceled and left to finish" {
  var tester = Tester.new(job_model(), each(0..20)), worker = Worker { length: 30 }
  expect each(Kind.all).run(edit tester, edit worker, 100_000, 2s).definite.size == 6
}

test "a job that never finishes is canceled" {
  var tester = Tester.new(job_model(), each(0..20)), worker = Worker { length: endless }
  summary = each(Kind.all).run(edit tester, edit worker, 1000, 2s)
  expect summary.definite.map(move => move.action)
    == [:input("start"), :output("more"), :input("cancel")]
}
