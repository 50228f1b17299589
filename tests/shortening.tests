// What a restarting run does after a violation.

import livespec { Component, FailureReport, Tester }
import random
import ./helpers/server { Protocol, Server, add_request, getting, mail_model }

type Subject = Tester<Text, Text, Text>

fn failure_of(
  edit tester: Subject,
  edit server: Server,
  steps: Size,
  tries: Size,
) -> FailureReport<Text, Text, Text> {
  summary = tester.run_with_restarts(edit server, steps, 1s, tries) catch FailureReport(report) {
    return report
  }

  panic("it passed, with {summary}")
}

fn asked() -> Protocol {
  var model = Protocol.new("asked")
  model.output("asked", "ok", "idle")
  model
}

const refusal = "unexpected output no; allowed: output ok; possible states: asked; history: none; events at first: 0"

test "a report says that a fault recurs" {
  var tester = Tester.new(asked(), each(0..20))
  var server = Server.new(asked(), :says_no_in_sessions(100))
  expect "{failure_of(edit tester, edit server, 10, tries: 1)}" == "{refusal}; tries: 1; repeats: 1"
}

test "a fault that doesn't recur is still reported, and the try counts toward coverage" {
  var tester = Tester.new(asked(), each(0..20))
  var server = Server.new(asked(), :says_no_in_sessions(1))
  expect "{failure_of(edit tester, edit server, 10, tries: 1)}" == "{refusal}; tries: 1; repeats: 0"
  expect tester.summary().definite.size == 1

  // The try ended as soon as its history was the longer one.
  expect server.session == [:output("ok")]
}

test "a restart that fails ends the tries, and the violation is still reported" {
  var tester = Tester.new(asked(), each(0..20))
  var server = Server { ..Server.new(asked(), :says_no_in_sessions(1)), can_restart: false }
  expect "{failure_of(edit tester, edit server, 10, tries: each(1, 5))}"
    == "{refusal}; tries: 1; repeats: 0"
}

test "with no tries, there's no restart" {
  var tester = Tester.new(asked(), each(0..20))
  var server = Server.new(asked(), :says_no_in_sessions(1))
  expect "{failure_of(edit tester, edit server, 10, tries: 0)}" == "{refusal}; tries: 0; repeats: 0"
  expect server.restarts() == 0
}

test "the first try plays all of the failing history, even what was recorded by hand" {
  model = getting(["ok"])
  var tester = Tester.new(model, each(0..20)), server = Server.new(model, :fails_get(5))
  for _ in 0..2 {
    expect server.receive(1s) is none
    tester.record_silence()
  }

  report = failure_of(edit tester, edit server, 100, tries: 1)
  expect server.earlier == [server.session] and report.first.history.size == 11
  expect report.repeats == 1 and report.shortest == report.first
}

test "a mail server's fault is cut down to the 12 events that show it" {
  model = mail_model(may_close: false)
  var tester = Tester.new(model, each(0..20), interrupts: each(true, false))
  var server = Server.new(model, :fails_three_recipients)
  report = failure_of(edit tester, edit server, 100_000, tries: 1000)
  expect "{report.shortest}"
    == "unexpected output 500; allowed: output 354; possible states: rcpt.DATA; history: output 220, input HELO, output 250, input MAIL, output 250, input RCPT, output 250, input RCPT, output 250, input RCPT, output 250, input DATA"
  expect report.tries < 300
}

test "another violation on the way isn't taken for the same fault" {
  var model = getting(["ok"])
  add_request(edit model, "idle", "put", ["ok"])
  var tester = Tester.new(model, each(0..20)), server = Server.new(model, :starts_cold)
  server.send("put")
  tester.record_input("put")
  tester.record_output(server.receive(1s) else panic("it answers a put"))

  report = failure_of(edit tester, edit server, 100, tries: 200)
  expect report.shortest.observed == :output("error")
  expect report.shortest.history.map(event => "{event}").join(", ")
    == "input put, output ok, input get, output ok, input get, output ok, input get"
  expect server.earlier.any(session => session.last() == :output("cold"))
}

test "an input that doesn't matter is left out everywhere at once" {
  var model = getting(["ok"])
  add_request(edit model, "idle", "noop", ["ok"])
  var tester = Tester.new(model, each(0..3)), server = Server.new(model, :fails_get(100))
  expect failure_of(edit tester, edit server, 5000, tries: 20).shortest.history.size == 199
}

fn login_model() -> Protocol {
  var model = Protocol.new("out")
  add_request(edit model, "out", "login", ["ok in", "denied"])
  add_request(edit model, "in", "get", ["data"])
  add_request(edit model, "in", "noop", ["ok"])
  add_request(edit model, "in", "logout", ["bye out"])
  model
}

// A Server panics at an input that it isn't ready for, such as a get while it's logged out.
test "a failure is shortened though logins are denied at random" {
  seed = each(0..20)
  var tester = Tester.new(login_model(), seed)
  var server = Server { ..Server.new(login_model(), :fails_get(10)), rng: random.new(seed) }
  shortest = failure_of(edit tester, edit server, 5000, tries: 1000).shortest
  expect (server.earlier + [server.session]).has(shortest.history + [:output("error")])
  expect shortest.history.size == 21
}

test "a mail server's fault is cut down though it picks its replies at random" {
  seed = each(0..4)
  model = mail_model(may_close: false)
  var tester = Tester.new(model, seed)
  var server = Server { ..Server.new(model, :fails_three_recipients), rng: random.new(seed) }
  expect failure_of(edit tester, edit server, 100_000, tries: 1000).shortest.history.size <= 30
}

test "a fault that's missed isn't given up on while there are tries left" {
  model = getting(["ok"])
  var tester = Tester.new(model, each(0..3)), server = Server.new(model, :says_no_in_sessions(1))
  report = failure_of(edit tester, edit server, 10, tries: 50)
  expect report.tries == 50 and report.repeats == 0 and report.shortest == report.first
}

test "a missing response is shortened too" {
  var model = getting(["ok"])
  add_request(edit model, "idle", "noop", ["ok"])
  var tester = Tester.new(model, each(0..10), interrupts: each(true, false))
  var server = Server.new(model, :ignores_get(3))
  expect "{failure_of(edit tester, edit server, 1000, tries: 200).shortest}"
    == "unexpected silence; allowed: output ok; possible states: idle.get; history: input get, output ok, input get, output ok, input get"
}
