// When a restarting run restarts its component.

import livespec { Component, FailureReport, Tester, Violation }
import random
import ./helpers/server { Protocol, RestartFailed, Server, add_request, getting, mail_model }

test "a mail server that may quit is covered in full, if it gives every reply" {
  seed = each(0..20)
  model = mail_model(may_close: true)
  var tester = Tester.new(model, seed)
  var server = Server { ..Server.new(model), rng: random.new(seed) }
  summary = tester.run_with_restarts(edit server, 5000, 1s, tries: 0)
  expect summary.definite.size == 64 and model.transitions().size == 64
}

test "a mail server that never varies leaves just its other replies untested" {
  model = mail_model(may_close: true)
  var tester = Tester.new(model, each(0..20)), server = Server.new(model)
  summary = tester.run_with_restarts(edit server, 5000, 1s, tries: 0)
  expect summary.definite.size == 59 and summary.untested.size == 5

  // Each event and each restart is a step, and the last one listens.
  expect server.earlier.sum(session => session.size + 1) + server.session.size == 5000
  expect tester.history() == server.session and server.session.last() is not some(:input(_))
}

test "a restart that fails ends the run, and isn't recorded" {
  model = mail_model(may_close: true)
  var tester = Tester.new(model, each(0..20))
  var server = Server { ..Server.new(model), can_restart: false }
  expect tester.run_with_restarts(edit server, 5000, 1s, tries: 0) fails RestartFailed {}
  expect tester.history() == server.session and not server.session.is_empty()
}

test "it listens once and ends, if nothing can happen after a restart either" {
  model = Protocol.new("only")
  var tester = Tester.new(model, each(0..20)), server = Server.new(model)
  _ = tester.run_with_restarts(edit server, 1000, 1s, tries: 0)
  expect server.session == [:silence] and server.restarts() == 0
}

test "it goes on from where the tester stands" {
  var model = Protocol.new("new")
  model.input("new", "quit", "closed")
  var tester = Tester.new(model), server = Server.new(model)
  server.send("quit")
  tester.record_input("quit")
  _ = tester.run_with_restarts(edit server, 3, 1s, tries: 0)
  expect server.earlier == [[:input("quit"), :silence]] and server.session == [:silence]
}

// Each of these inputs leads from the start to the same state, and nothing leads back.
fn one_way(inputs: [Str], to: Str) -> Protocol {
  var model = Protocol.new("new")
  for input in inputs { model.input("new", input, to) }
  model
}

test "a reply that never comes doesn't put off the restarts that the other inputs need" {
  seed = each(0..20)
  var model = one_way(["a", "b", "c"], "on")
  add_request(edit model, "on", "ping", ["pong", "busy"])
  var tester = Tester.new(model, seed), server = Server.new(model)
  summary = tester.run_with_restarts(edit server, 1000, 1s, tries: 0)
  expect summary.definite.size == 5
  expect summary.untested.map(move => move.action) == [:output("busy")]

  var plain = Tester.new(model, seed), left_alone = Server.new(model)
  expect plain.run(edit left_alone, 1000, 1s).definite.size == 3 and left_alone.restarts() == 0

  // Short runs get there too, from wherever that one left off.
  for _ in 0..100 {
    _ = plain.run_with_restarts(edit left_alone, 5, 1s, tries: 0)
  }

  expect plain.summary() == summary
}

test "once all that can be reached is covered, a session goes on for as long as it can" {
  var model = getting(["ok"])
  if each(false, true) { model.input("nowhere", "get", "idle") }
  var tester = Tester.new(model, each(0..20)), server = Server.new(model, :fails_get(300))
  expect tester.run_with_restarts(edit server, 1000, 1s, tries: 0) fails FailureReport {
    first: Violation { observed: :output("error"), .. },
    ..,
  }

  expect server.restarts() == 0
}

test "a fault that needs a long session shows, though a reply never comes" {
  model = getting(["ok", "busy"])
  var tester = Tester.new(model, each(0..20)), server = Server.new(model, :fails_get(300))
  expect tester.run_with_restarts(edit server, 20_000, 1s, tries: 0) fails FailureReport {
    first: Violation { observed: :output("error"), .. },
    ..,
  }
}

test "a restart doesn't hide a missing second response" {
  var model = one_way(["a", "b", "c"], "asked")
  model.output("asked", "accepted", "busy")
  model.output("busy", "done", "on")
  model.input("on", "ping", "on")
  var tester = Tester.new(model, each(0..20)), server = Server.new(model, :stalls_in_second_session)
  expect tester.run_with_restarts(edit server, 1000, 1s, tries: 0) fails FailureReport {
    first: Violation { observed: :silence, states: ["busy"], .. },
    ..,
  }

  expect server.restarts() == 1
}

test "a response that's always owed doesn't put off a restart for ever" {
  var model = one_way(["a", "b"], "on")
  model.output("on", "tick", "on")
  var tester = Tester.new(model, each(0..20)), server = Server.new(model)
  expect tester.run_with_restarts(edit server, 100, 1s, tries: 0).definite.size == 3
}

test "an input that never gets its turn doesn't keep later sessions from a farther target" {
  // The server always has a tick waiting, so it's never sent a ping.
  var model = one_way(["a"], "on")
  model.output("on", "tick", "on")
  model.input("on", "ping", "on")
  model.input("new", "b", "0")
  for at in 0..8 {
    model.input("{at}", "next", "{at + 1}")
    model.input("{at}", "a", "on")
  }

  var tester = Tester.new(model, each(0..20), interrupts: each(false, true))
  var server = Server.new(model)
  summary = tester.run_with_restarts(edit server, 3000, 1s, tries: 0)
  expect summary.untested.map(move => move.action) == [:input("ping")]
}

test "each of many first inputs takes only a short session" {
  inputs = List.filled_by(200, number => "{number}")
  var model = one_way(inputs.map(input => input[..]), "on")
  add_request(edit model, "on", "ping", ["pong", "busy"])
  var tester = Tester.new(model, each(0..3)), server = Server.new(model)
  expect tester.run_with_restarts(edit server, 6000, 1s, tries: 0).definite.size == 202
}

test "it listens for a stray output before a restart" {
  var model = one_way(["a", "b", "c"], "on")
  add_request(edit model, "on", "ping", ["pong", "busy"])
  var tester = Tester.new(model, each(0..20)), server = Server.new(model)
  _ = tester.run_with_restarts(edit server, 300, 1s, tries: 0)
  expect server.restarts() > 2 and server.earlier.all(session => session.last() == :silence)
}
