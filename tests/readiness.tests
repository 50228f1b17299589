// An input doesn't count on a hidden move that needn't happen.

import livespec { ForbiddenInput, Model, Tester }
import ./helpers/parrot { Parrot }
import ./helpers/unready { Rejecter, door, job_server }

test "a door that may stay locked isn't pushed" {
  var tester = Tester.new(door(may_stay_locked: true)), silent = Parrot {}
  expect tester.permitted_inputs() == []
  expect tester.record_input("push") fails ForbiddenInput { input: "push", permitted: [] }
  expect tester.run(edit silent, 20, 1s) succeeds
  expect silent.inputs == 0
}

test "a door is pushed if it has to unlock, or takes a push while it's locked" {
  expect Tester.new(door(may_stay_locked: false)).permitted_inputs() == ["push"]

  var model = door(may_stay_locked: true)
  model.input("locked", "push", "locked")
  var tester = Tester.new(model), silent = Parrot {}
  expect tester.permitted_inputs() == ["push"]
  expect tester.run(edit silent, 20, 1s) succeeds
}

test "a timeout that may never come is tested once it shows" {
  // This is README.md's model.
  var model = Model<Text, Text, Text>.new("active")
  model.allow_silence("active")
  model.hidden("active", "expired")
  model.input("active", "poll", "alive")
  model.output("alive", "ok", "active")
  model.input("expired", "poll", "refused")
  model.output("refused", "timed out", "closed")
  model.input("closed", "log in", "active")

  var tester = Tester.new(model)
  tester.record_silence()
  expect tester.permitted_inputs() == ["poll"]
  tester.record_input("poll")
  expect tester.allowed_responses() == [:output("ok"), :output("timed out")]
  tester.record_output("timed out")
  expect tester.permitted_inputs() == ["log in"]
  expect tester.summary().definite.any(move => move.action is :hidden)
}

test "a server that rejects every job passes" {
  var tester = Tester.new(job_server(), each(0..50)), server = Rejecter {}
  expect tester.run(edit server, 100, 1s) succeeds
}

test "a job that may be rejected is only canceled if that's taken before it runs" {
  var model = job_server()
  var tester = Tester.new(model)
  tester.record_input("submit")
  expect tester.permitted_inputs() == []

  model.input("checking", "cancel", "idle")
  tester = Tester.new(model)
  tester.record_input("submit")
  expect tester.permitted_inputs() == ["cancel"]
}
