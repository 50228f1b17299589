// When a restarting run restarts its component.

import livespec { Component, Tester }
import random
import ./server { Protocol, RestartFailed, Server, mail_model }

test "a mail server that may quit is covered in full, if it gives every reply" {
  seed = each(0..20)
  model = mail_model(may_close: true)
  var tester = Tester.new(model, seed)
  var server = Server { ..Server.new(model), rng: random.new(seed) }
  summary = tester.run_with_restarts(edit server, 5000, 1s)
  expect summary.definite.size == 64 and model.transitions().size == 64
}

test "a mail server that never varies leaves just its other replies untested" {
  model = mail_model(may_close: true)
  var tester = Tester.new(model, each(0..20)), server = Server.new(model)
  summary = tester.run_with_restarts(edit server, 5000, 1s)
  expect summary.definite.size == 59 and summary.untested.size == 5

  // Each event and each restart is a step, and the last one listens.
  expect server.earlier.sum(session => session.size + 1) + server.session.size == 5000
  expect tester.history() == server.session and server.session.last() is not some(:input(_))
}

test "a restart that fails ends the run, and isn't recorded" {
  model = mail_model(may_close: true)
  var tester = Tester.new(model, each(0..20))
  var server = Server { ..Server.new(model), can_restart: false }
  expect tester.run_with_restarts(edit server, 5000, 1s) fails RestartFailed {}
  expect tester.history() == server.session and not server.session.is_empty()
}

test "it listens once and ends, if nothing can happen after a restart either" {
  model = Protocol.new("only")
  var tester = Tester.new(model, each(0..20)), server = Server.new(model)
  _ = tester.run_with_restarts(edit server, 1000, 1s)
  expect server.session == [:silence] and server.restarts() == 0
}

test "it goes on from where the tester stands" {
  var model = Protocol.new("new")
  model.input("new", "quit", "closed")
  var tester = Tester.new(model), server = Server.new(model)
  server.send("quit")
  tester.record_input("quit")
  _ = tester.run_with_restarts(edit server, 3, 1s)
  expect server.earlier == [[:input("quit"), :silence]] and server.session == [:silence]
}
