// Checks runs with a time limit against the rules, on random models and with random delays.

import livespec { Component, FailureReport, Restartable, Tester, Violation }
import random
import sim
import ./helpers/actor { Actor }
import ./helpers/plain { History, PlainModel, random_model }

const patience = 5ms

// No model allows this output.
const fault = 2

// A connection to an Actor, whose calls take random times. It keeps what passed in each session,
// and panics at a call that's too late or a wait that's too long.
data SlowLine {
  actor: Actor,
  rng: random.Rng,
  fault_chance: F64,
  end: MonotonicTime = MonotonicTime.distant_future(),
  sessions: List<History> = [[]],
}

fn SlowLine.new(model: PlainModel, seed: u64, fault_chance: F64) -> SlowLine {
  sim.set_max_delay(0ms)
  var rng = random.new(seed)
  SlowLine { actor: Actor { model, rng: random.new(rng.next()) }, rng, fault_chance }
}

// Checks the call, and picks how long it needs. Whole milliseconds make for ties with the limit.
fn SlowLine.begin_call(edit self, wait: Duration) -> Duration {
  now = Clock.monotonic()
  if now >= @end or now + wait > @end { panic("a wait of {wait}, with {@end - now} left") }
  if @rng.chance(0.6) { 0s } else { 1ms * @rng.below(patience.ms() + 1) }
}

fn SlowLine.current(self) -> edit History { @sessions[@sessions.size - 1] }

SlowLine is Component<Int, Int> {
  fn send(edit self, input: Int) {
    sim.sleep(@begin_call(0s))
    @actor.send(input)
    @current().push(:input(input))
  }

  fn receive(edit self, wait: Duration) -> Int? {
    delay = @begin_call(wait)
    reply: Int? = if delay > wait {
      none
    } else if @rng.chance(@fault_chance) {
      fault
    } else {
      @actor.receive(wait)
    }

    // Even a look for a waiting output may take a moment.
    sim.sleep(if reply is none { max(wait, delay / 5) } else { delay })
    if reply is some(output) {
      @current().push(:output(output))
    } else if wait == patience {
      @current().push(:silence)
    }

    reply
  }
}

SlowLine is Restartable<Int, Int> {
  fn restart(edit self) {
    sim.sleep(@begin_call(0s))
    @actor.state = 0
    @sessions.push([])
  }
}

test "a correct component passes runs that are cut off anywhere, one after another" (seed: u64) {
  var rng = random.new(seed)
  model = random_model(edit rng)
  interrupts = rng.chance(0.5)
  var tester = Tester.new(model.built(), rng.below(1000), interrupts)
  var line = SlowLine.new(model, rng.next(), fault_chance: 0.0)
  for _ in 0..12 {
    limit = 1ms * rng.below(20)
    line.end = Clock.monotonic() + limit
    summary = if rng.chance(0.3) {
      tester.run(edit line, rng.below(30), patience, limit)
    } else {
      tester.run_with_restarts(edit line, rng.below(30), patience, tries: 5, time_limit: limit)
    }

    expect tester.history() == line.current() and tester.possible_states().has(line.actor.state)
    expect summary.definite.all(move => line.actor.taken.has(move))
  }

  state_count =
    Set.of([0] + model.moves.flat_map(move => [move.from, move.to]) + model.excused).size
  for session in line.sessions[..line.sessions.size - 1] {
    responses = session.reversed().find_where(event => event is :input(_)) else session.size
    expect responses >= if model.awaits_response(session) { state_count } else { 1 }
  }

  for session in line.sessions {
    for at, event in session {
      if event is :input(_) and not interrupts {
        expect not model.awaits_response(copy session[..at])
      }
    }
  }
}

fn report_on(
  edit line: SlowLine,
  seed: Int,
  time_limit: Duration?,
) -> FailureReport<Int, Int, Int>? {
  var tester = Tester.new(line.actor.model.built(), seed)
  _ = tester.run_with_restarts(edit line, 60, patience, 20, time_limit) catch report {
    return report
  }

  none
}

test "wherever time runs out, a violation is reported with just the tries that were made" (
  seed: u64,
) {
  var rng = random.new(seed)
  model = random_model(edit rng)
  for _ in 0..10 {
    var line = SlowLine.new(model, rng.next(), fault_chance: 0.15)
    limit = 1ms * rng.below(80)
    line.end = Clock.monotonic() + limit
    outcome = report_on(edit line, rng.below(1000), limit)
    failures = line.sessions.filter(session => session.has(:output(fault)))
    expect failures.is_empty() == (outcome is none)
    report = outcome else continue
    expect failures[0] == report.first.history + [:output(fault)]
    expect failures.min_by(session => session.size) == report.shortest.history + [:output(fault)]
    expect report.repeats == failures.size - 1
    expect line.sessions.find(failures[0]) == line.sessions.size - 1 - report.tries
  }
}

test "a limit that's far off changes neither a run nor its tries" (seed: u64) {
  var rng = random.new(seed)
  model = random_model(edit rng)
  var limited = SlowLine.new(model, rng.next(), fault_chance: 0.03), unlimited = copy limited
  limit = each(1h, Duration.from_seconds(Int.max_value()))
  expect report_on(edit limited, 0, limit) == report_on(edit unlimited, 0, none)
  expect limited.sessions == unlimited.sessions and limited.rng.next() == unlimited.rng.next()
}
