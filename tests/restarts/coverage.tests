// A session that has stopped covering transitions is restarted, though some go on for ever longer.

import livespec { Component, FailureReport, Restartable, Tester, Violation }
import random
import ../helpers/plain { Move, PlainModel, random_model }
import ../helpers/server { Server, add_request, getting, mail_model, one_way }
import ../helpers/wire { wired_actor }

test "a mail server that may quit is covered in full, if it gives every reply" {
  seed = each(0..20)
  model = mail_model(may_close: true)
  var tester = Tester.new(model, seed)
  var server = Server { ..Server.new(model), rng: random.new(seed) }
  summary = tester.run_with_restarts(edit server, 5000, 1s, tries: 0)
  expect summary.definite.size == 64 and model.transitions().size == 64
}

test "a reply that never comes doesn't put off the restarts that the other inputs need" {
  seed = each(0..20)
  var model = one_way(["a", "b", "c"], "on")
  add_request(edit model, "on", "ping", ["pong", "busy"])
  var tester = Tester.new(model, seed), server = Server.new(model)
  summary = tester.run_with_restarts(edit server, 1000, 1s, tries: 0)
  expect summary.definite.size == 5
  expect summary.untested.map(move => move.action) == [:output("busy")]

  var plain = Tester.new(model, seed), left_alone = Server.new(model)
  expect plain.run(edit left_alone, 1000, 1s).definite.size == 3 and left_alone.restarts() == 0

  // Short runs get there too, from wherever that one left off.
  for _ in 0..100 {
    _ = plain.run_with_restarts(edit left_alone, 5, 1s, tries: 0)
  }

  expect plain.summary() == summary
}

test "once all that can be reached is covered, a session goes on for as long as it can" {
  var model = getting(["ok"])
  if each(false, true) { model.input("nowhere", "get", "idle") }
  var tester = Tester.new(model, each(0..20)), server = Server.new(model, :fails_get(300))
  expect tester.run_with_restarts(edit server, 1000, 1s, tries: 0) fails FailureReport {
    first: Violation { observed: :output("error"), .. },
    ..,
  }

  expect server.restarts() == 0
}

test "a fault that needs a long session shows, though a reply never comes" {
  model = getting(["ok", "busy"])
  var tester = Tester.new(model, each(0..20)), server = Server.new(model, :fails_get(300))
  expect tester.run_with_restarts(edit server, 20_000, 1s, tries: 0) fails FailureReport {
    first: Violation { observed: :output("error"), .. },
    ..,
  }
}

test "an input that never gets its turn doesn't keep later sessions from a farther target" {
  // The server always has a tick waiting, so it's never sent a ping.
  var model = one_way(["a"], "on")
  model.output("on", "tick", "on")
  model.input("on", "ping", "on")
  model.input("new", "b", "0")
  for at in 0..8 {
    model.input("{at}", "next", "{at + 1}")
    model.input("{at}", "a", "on")
  }

  var tester = Tester.new(model, each(0..20), interrupts: each(false, true))
  var server = Server.new(model)
  summary = tester.run_with_restarts(edit server, 3000, 1s, tries: 0)
  expect summary.untested.map(move => move.action) == [:input("ping")]
}

test "each of many first inputs takes only a short session" {
  inputs = List.filled_by(200, number => "{number}")
  var model = one_way(inputs.map(input => input[..]), "on")
  add_request(edit model, "on", "ping", ["pong", "busy"])
  var tester = Tester.new(model, each(0..3)), server = Server.new(model)
  expect tester.run_with_restarts(edit server, 6000, 1s, tries: 0).definite.size == 202
}

// Gives the first response that a model allows, but only to someone who waits.
type Bore { shadow: Tester<Int, Int, Int> }

Bore is Component<Int, Int> {
  fn send(edit self, input: Int) {
    @shadow.record_input(input) catch _ { panic("it wasn't ready") }
  }

  fn receive(edit self, wait: Duration) -> Int? {
    if wait == 0s { return none }
    response = @shadow.allowed_responses()[0]
    match response {
      :output(output) => @shadow.record_output(output)
      :silence => @shadow.record_silence()
    } catch _ {
      panic("that response was allowed")
    }

    if response is :output(output) { output } else { none }
  }
}

Bore is Restartable<Int, Int> {
  fn restart(edit self) { @shadow.record_restart() }
}

// The seeds are fixed, since steering is a heuristic, and a long enough search would find bad luck.
test "it covers whatever a few short random sessions do, though the component never varies" {
  for seed in 0..100 {
    var rng = random.new(seed)
    model = random_model(edit rng)
    interrupts = rng.chance(0.5)
    var walker = Bore { shadow: Tester.new(model.built()) }
    for step in 1..=60 {
      must_wait = not interrupts and model.awaits_response(walker.shadow.history())
      if step % 12 == 0 {
        walker.restart()
      } else if not must_wait
          and rng.chance(0.7)
          and rng.choice(walker.shadow.permitted_inputs()) is some(input) {
        walker.send(input)
      } else {
        _ = walker.receive(3s)
      }
    }

    var tester = Tester.new(model.built(), seed, interrupts)
    var bore = Bore { shadow: Tester.new(model.built()) }
    covered = tester.run_with_restarts(edit bore, 2000, 3s, tries: 0).definite
    missed = walker.shadow.summary().definite.filter(move => not covered.has(move))
    expect (seed, missed) == (seed, [])
  }
}

// The moves that some path from the start leads to.
fn reachable_moves(model: PlainModel) -> List<Move> {
  var states = Set.of([0])
  for _ in 0..model.size {
    for move in model.moves {
      if states.has(move.from) { states.add(move.to) }
    }
  }

  model.moves.filter(move => states.has(move.from))
}

// The seeds are fixed, since some sessions get ever longer, and one could last for all the runs.
test "however short the runs are, restarts keep coming while anything is left to cover" {
  var rng = random.new(each(0..150))
  model = random_model(edit rng)
  steps = each(1..=3)
  var tester = Tester.new(model.built(), rng.below(1000), interrupts: rng.chance(0.5))
  var wire = wired_actor(model, rng)
  for _ in 0..2 {
    restarts = wire.ended.size
    for _ in 0..200 {
      _ = tester.run_with_restarts(edit wire, steps, wire.patience, tries: 0)
    }

    covered = tester.summary().definite
    expect wire.ended.size > restarts or covered == reachable_moves(model) or model.is_dead_end([])
  }

  expect wire.ended.all(session => session.was_heard_out(model))
}
