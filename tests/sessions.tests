// Checks each session of a restarting run against the rules, on random models.

import livespec { Component, Restartable, Tester }
import random
import ./helpers/plain { History, Move, PlainModel, random_model }
import ./helpers/wire { Session, wired_actor }

fn may_send(model: PlainModel, history: History) -> Bool {
  states = model.states(history)
  [0, 1].any(input => states.all(state => model.takes(state, input)))
}

fn is_dead_end(model: PlainModel, history: History) -> Bool {
  states = model.states(history)
  not may_send(model, history)
    and not model.moves.any(move => states.has(move.from) and move.action is :output(_))
}

fn can_only_wait(model: PlainModel, history: History) -> Bool {
  not may_send(model, history) and not model.states(history).all(state => model.owes(state))
}

fn is_definite(model: PlainModel, sessions: [Session], move: Move) -> Bool {
  sessions.any(session => model.endings(session.passed, move).all(ending => ending.has_used))
}

test "a correct component passes, and is only restarted when the rules allow" (seed: u64) {
  var rng = random.new(seed)
  model = random_model(edit rng)
  interrupts = rng.chance(0.5)
  steps = rng.below(80)
  var tester = Tester.new(model.built(), rng.below(1000), interrupts)
  var wire = wired_actor(model, random.new(rng.next()))
  summary = tester.run_with_restarts(edit wire, steps, wire.patience, tries: 5)

  for at, session in wire.ended {
    expect session.was_heard_out(model)
    expect is_dead_end(model, session.passed)
      or (can_only_wait(model, session.passed)
        and model.moves.any(move => move.action is :input(_)))
      or not model.moves.all(move => is_definite(model, wire.ended[..at + 1], move))
  }

  sessions = wire.sessions()
  expect summary.definite == model.moves.filter(move => is_definite(model, sessions, move))
  expect tester.history() == wire.current.passed
  expect interrupts or not sessions.any(session => session.was_interrupted(model))

  taken = sessions.sum(session => session.passed.size) + wire.ended.size
  if is_dead_end(model, []) {
    // It stops after one silence, unless the next step is its last, which always listens.
    expect taken == if steps == 2 { 2 } else { min(steps, 1) }
  } else {
    expect steps <= taken <= 2 * steps
    expect taken == 2 * steps or not model.awaits_response(wire.current.passed)
  }
}

// Gives the first response that a model allows, but only to someone who waits.
type Bore { shadow: Tester<Int, Int, Int> }

Bore is Component<Int, Int> {
  fn send(edit self, input: Int) {
    @shadow.record_input(input) catch _ { panic("it wasn't ready") }
  }

  fn receive(edit self, wait: Duration) -> Int? {
    if wait == 0s { return none }
    response = @shadow.allowed_responses()[0]
    match response {
      :output(output) => @shadow.record_output(output)
      :silence => @shadow.record_silence()
    } catch _ {
      panic("that response was allowed")
    }

    if response is :output(output) { output } else { none }
  }
}

Bore is Restartable<Int, Int> {
  fn restart(edit self) { @shadow.record_restart() }
}

// The seeds are fixed, since steering is a heuristic, and a long enough search would find bad luck.
test "it covers whatever a few short random sessions do, though the component never varies" {
  for seed in 0..100 {
    var rng = random.new(seed)
    model = random_model(edit rng)
    interrupts = rng.chance(0.5)
    var walker = Bore { shadow: Tester.new(model.built()) }
    for step in 1..=60 {
      must_wait = not interrupts and model.awaits_response(walker.shadow.history())
      if step % 12 == 0 {
        walker.restart()
      } else if not must_wait
          and rng.chance(0.7)
          and rng.choice(walker.shadow.permitted_inputs()) is some(input) {
        walker.send(input)
      } else {
        _ = walker.receive(3s)
      }
    }

    var tester = Tester.new(model.built(), seed, interrupts)
    var bore = Bore { shadow: Tester.new(model.built()) }
    covered = tester.run_with_restarts(edit bore, 2000, 3s, tries: 0).definite
    missed = walker.shadow.summary().definite.filter(move => not covered.has(move))
    expect (seed, missed) == (seed, [])
  }
}

// The moves that some path from the start leads to.
fn reachable_moves(model: PlainModel) -> List<Move> {
  var states = Set.of([0])
  for _ in 0..model.size {
    for move in model.moves {
      if states.has(move.from) { states.add(move.to) }
    }
  }

  model.moves.filter(move => states.has(move.from))
}

// The seeds are fixed, since some sessions get ever longer, and one could last for all the runs.
test "however short the runs are, restarts keep coming while anything is left to cover" {
  var rng = random.new(each(0..150))
  model = random_model(edit rng)
  steps = each(1..=3)
  var tester = Tester.new(model.built(), rng.below(1000), interrupts: rng.chance(0.5))
  var wire = wired_actor(model, rng)
  for _ in 0..2 {
    restarts = wire.ended.size
    for _ in 0..200 {
      _ = tester.run_with_restarts(edit wire, steps, wire.patience, tries: 0)
    }

    covered = tester.summary().definite
    expect wire.ended.size > restarts or covered == reachable_moves(model) or is_dead_end(model, [])
  }

  expect wire.ended.all(session => session.was_heard_out(model))
}

test "a restart waits for all its listens, whatever is done between the runs" (seed: u64) {
  var rng = random.new(seed)
  model = random_model(edit rng)
  var tester = Tester.new(model.built(), rng.below(1000))
  var wire = wired_actor(model, random.new(rng.next()))
  for _ in 0..100 {
    _ = tester.run_with_restarts(edit wire, rng.between(1, 3), wire.patience, tries: 0)
    if rng.chance(0.2) and rng.choice(tester.permitted_inputs()) is some(input) {
      wire.send(input)
      tester.record_input(input)
    } else if rng.chance(0.1) {
      _ = tester.run(edit wire, 2, wire.patience)
    } else if rng.chance(0.05) {
      wire.component.restart()
      wire.current = Session {}
      tester.record_restart()
    }
  }

  expect wire.ended.all(session => session.was_heard_out(model))
}
