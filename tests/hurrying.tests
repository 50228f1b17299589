// Checks runs with a time limit against the rules, on random models and with random delays.

import livespec { Component, FailureReport, Restartable, Tester, Violation }
import random
import sim
import ./helpers/actor { Actor }
import ./helpers/plain { PlainModel, random_model }
import ./helpers/wire { Disconnected, Wire }

const patience = 5ms

// No model allows this output.
const fault = 2

// An Actor whose calls take random times, and which may give the fault in place of a reply.
data SlowActor { actor: Actor, rng: random.Rng, fault_chance: F64 }

// Whole milliseconds make for ties with the limit.
fn SlowActor.pick_delay(edit self) -> Duration {
  if @rng.chance(0.6) { 0s } else { 1ms * @rng.below(patience.ms() + 1) }
}

SlowActor is Component<Int, Int> {
  fn send(edit self, input: Int) {
    sim.sleep(@pick_delay())
    @actor.send(input)
  }

  fn receive(edit self, wait: Duration) -> Int? {
    delay = @pick_delay()
    reply: Int? = if delay > wait {
      none
    } else if @rng.chance(@fault_chance) {
      fault
    } else {
      @actor.receive(wait)
    }

    // Even a look for a waiting output may take a moment.
    sim.sleep(if reply is none { max(wait, delay / 5) } else { delay })
    reply
  }
}

SlowActor is Restartable<Int, Int> {
  fn restart(edit self) {
    sim.sleep(@pick_delay())
    @actor.restart()
  }
}

fn slow_wire(model: PlainModel, seed: u64, fault_chance: F64) -> Wire<SlowActor> {
  sim.set_max_delay(0ms)
  var rng = random.new(seed)
  actor = Actor { model, rng: random.new(rng.next()) }
  Wire { component: SlowActor { actor, rng, fault_chance }, patience }
}

test "a correct component passes runs that are cut off anywhere, one after another" (seed: u64) {
  var rng = random.new(seed)
  model = random_model(edit rng)
  interrupts = rng.chance(0.5)
  var tester = Tester.new(model.built(), rng.below(1000), interrupts)
  var wire = slow_wire(model, rng.next(), fault_chance: 0.0)
  for _ in 0..12 {
    limit = 1ms * rng.below(20)
    wire.end = Clock.monotonic() + limit
    summary = if rng.chance(0.3) {
      tester.run(edit wire, rng.below(30), patience, limit)
    } else {
      tester.run_with_restarts(edit wire, rng.below(30), patience, tries: 5, time_limit: limit)
    }

    actor = wire.component.actor
    expect tester.history() == wire.current.passed and tester.possible_states().has(actor.state)
    expect summary.definite.all(move => actor.taken.has(move))
  }

  expect wire.ended.all(session => session.was_heard_out(model))
  expect interrupts or not wire.sessions().any(session => session.was_interrupted(model))
}

fn report_on(
  edit wire: Wire<SlowActor>,
  seed: Int,
  time_limit: Duration?,
) -> FailureReport<Int, Int, Int>? {
  var tester = Tester.new(wire.component.actor.model.built(), seed)
  _ = tester.run_with_restarts(
    edit wire,
    60,
    patience,
    20,
    time_limit,
  ) catch FailureReport(report) {
    return report
  }

  none
}

test "wherever time runs out, a violation is reported with just the tries that were made" (
  seed: u64,
) {
  var rng = random.new(seed)
  model = random_model(edit rng)
  for _ in 0..10 {
    var wire = slow_wire(model, rng.next(), fault_chance: 0.15)
    limit = 1ms * rng.below(80)
    wire.end = Clock.monotonic() + limit
    outcome = report_on(edit wire, rng.below(1000), limit)
    sessions = wire.sessions().map(session => session.passed)
    failures = sessions.filter(session => session.has(:output(fault)))
    expect failures.is_empty() == (outcome is none)
    report = outcome else continue
    expect failures[0] == report.first.history + [:output(fault)]
    expect failures.min_by(session => session.size) == report.shortest.history + [:output(fault)]
    expect report.repeats == failures.size - 1
    expect sessions.find(failures[0]) == sessions.size - 1 - report.tries
  }
}

test "a limit that's far off changes neither a run nor its tries" (seed: u64) {
  var rng = random.new(seed)
  model = random_model(edit rng)
  var limited = slow_wire(model, rng.next(), fault_chance: 0.03), unlimited = copy limited
  limit = each(1h, Duration.from_seconds(Int.max_value()))
  expect report_on(edit limited, 0, limit) == report_on(edit unlimited, 0, none)
  expect limited.sessions() == unlimited.sessions()
  expect limited.component.rng.next() == unlimited.component.rng.next()
}
