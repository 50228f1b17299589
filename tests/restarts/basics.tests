// How a restarting run takes its steps, and that it makes no restart without a reason. Each other
// file in this folder is about one rule for restarts.

import livespec { Tester }
import random
import ../helpers/kind { Kind }
import ../helpers/plain { History, Move, PlainModel, random_model }
import ../helpers/server { Protocol, RestartFailed, Server, distant_server, mail_model }
import ../helpers/timed { Timed }
import ../helpers/wire { Session, wired_actor }

test "a mail server that never varies leaves just its other replies untested" {
  model = mail_model(may_close: true)
  var tester = Tester.new(model, each(0..20)), server = Server.new(model)
  summary = tester.run_with_restarts(edit server, 5000, 1s, tries: 0)
  expect summary.definite.size == 59 and summary.untested.size == 5

  // Each event and each restart is a step, and the last one listens.
  expect server.earlier.sum(session => session.size + 1) + server.session.size == 5000
  expect tester.history() == server.session and server.session.last() is not some(:input(_))
}

test "a restart that fails ends the run, and isn't recorded" {
  model = mail_model(may_close: true)
  var tester = Tester.new(model, each(0..20))
  var server = Server { ..Server.new(model), can_restart: false }
  expect tester.run_with_restarts(edit server, 5000, 1s, tries: 0) fails RestartFailed {}
  expect tester.history() == server.session and not server.session.is_empty()
}

test "it listens once and ends, if nothing can happen after a restart either" {
  model = Protocol.new("only")
  var tester = Tester.new(model, each(0..20)), server = Server.new(model)
  _ = tester.run_with_restarts(edit server, 1000, 1s, tries: 0)
  expect server.session == [:silence] and server.restarts() == 0
}

test "it goes on from where the tester stands" {
  var model = Protocol.new("new")
  model.input("new", "quit", "closed")
  var tester = Tester.new(model), server = Server.new(model)
  server.send("quit")
  tester.record_input("quit")
  _ = tester.run_with_restarts(edit server, 3, 1s, tries: 0)
  expect server.earlier == [[:input("quit"), :silence]] and server.session == [:silence]
}

test "a run of one step restarts if that's due, where a plain run listens" {
  var model = Protocol.new("on")
  model.input("on", "quit", "closed")
  var tester = Tester.new(model, each(0..20)), timed = Timed.new(distant_server(model))
  timed.server.send("quit")
  tester.record_input("quit")
  tester.record_silence()

  kind = each(Kind.all)
  _ = kind.run(edit tester, edit timed, 1, 2s)
  requests = timed.calls.map(call => call.request)
  match kind {
    :restarting => expect requests == [:restart] and tester.history().is_empty()
    :plain => {
      expect requests == [:receive(2s)]
      expect tester.history() == [:input("quit"), :silence, :silence]
    }
  }
}

fn can_only_wait(model: PlainModel, history: History) -> Bool {
  not model.may_send(history) and not model.states(history).all(state => model.owes(state))
}

fn is_definite(model: PlainModel, sessions: [Session], move: Move) -> Bool {
  sessions.any(session => model.endings(session.passed, move).all(ending => ending.has_used))
}

test "a correct component passes, and is only restarted when the rules allow" (seed: u64) {
  var rng = random.new(seed)
  model = random_model(edit rng)
  interrupts = rng.chance(0.5)
  steps = rng.below(80)
  var tester = Tester.new(model.built(), rng.below(1000), interrupts)
  var wire = wired_actor(model, random.new(rng.next()))
  summary = tester.run_with_restarts(edit wire, steps, wire.patience, tries: 5)

  for at, session in wire.ended {
    expect session.was_heard_out(model)
    expect model.is_dead_end(session.passed)
      or (can_only_wait(model, session.passed)
        and model.moves.any(move => move.action is :input(_)))
      or not model.moves.all(move => is_definite(model, wire.ended[..at + 1], move))
  }

  sessions = wire.sessions()
  expect summary.definite == model.moves.filter(move => is_definite(model, sessions, move))
  expect tester.history() == wire.current.passed
  expect interrupts or not sessions.any(session => session.was_interrupted(model))

  taken = sessions.sum(session => session.passed.size) + wire.ended.size
  if model.is_dead_end([]) {
    // It stops after one silence, unless the next step is its last, which always listens.
    expect taken == if steps == 2 { 2 } else { min(steps, 1) }
  } else {
    expect steps <= taken <= 2 * steps
    expect taken == 2 * steps or not model.awaits_response(wire.current.passed)
  }
}
