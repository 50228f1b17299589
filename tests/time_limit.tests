// What either kind of run does with a time limit. The fixed cases come first, and then random
// models with random delays. hurried_runs.tests has what changes with less than the patience left.

import livespec { Component, FailureReport, Restartable, Tester, Violation }
import random
import sim
import ./helpers/actor { Actor }
import ./helpers/kind { Kind }
import ./helpers/plain { PlainModel, random_model }
import ./helpers/server { Server, getting, mail_model }
import ./helpers/timed { Timed, ticker, time_bomb }
import ./helpers/wire { Wire }

test "a run passes at its limit, or sooner if its steps run out" {
  (steps, ticks) = each((1000, 10), (3, 6))
  var tester = Tester.new(ticker(), each(0..20))
  var timed = Timed { ..Timed.new(Server.new(ticker())), reply_time: 100ms }
  summary = each(Kind.all).run(edit tester, edit timed, steps, 2s, time_limit: 1s)
  expect timed.elapsed() == 100ms * ticks and timed.was_kept_to(1s)
  expect tester.history() == List.filled(ticks, :output("tick")) and summary.definite.size == 1
}

test "the listens after a run's steps end at the limit too" {
  var tester = Tester.new(ticker())
  var timed = Timed { ..Timed.new(Server.new(ticker())), reply_time: 100ms }
  _ = each(Kind.all).run(edit tester, edit timed, each(8, 10), 2s, time_limit: 1s)
  expect timed.elapsed() == 1s and timed.was_kept_to(1s) and tester.history().size == 10
}

test "an output that comes just as time is up is judged" {
  var tester = Tester.new(ticker(), each(0..20)), timed = time_bomb()
  expect each(Kind.all).run(edit tester, edit timed, 1000, 2s, time_limit: 1s) fails Violation {
    observed: :output("boom"),
    ..,
  }

  expect tester.history() == List.filled(9, :output("tick"))
}

test "no try begins once time is up" {
  var tester = Tester.new(ticker(), each(0..20)), timed = time_bomb(), line = ""
  _ = tester.run_with_restarts(edit timed, 1000, 2s, tries: 5, time_limit: 1s) catch problem {
    line = "{problem}"
  }

  expect line.starts_with("unexpected output boom;") and timed.server.restarts() == 0
  expect line.ends_with("events at first: 9; tries: 0; repeats: 0")
}

test "a send that's under way is recorded, and the next run hears its response" {
  kind = each(Kind.all)
  var tester = Tester.new(getting(["ok"]), each(0..20))
  var timed = Timed { ..Timed.new(Server.new(getting(["ok"]))), send_time: 100ms }
  _ = kind.run(edit tester, edit timed, 1000, 10ms, time_limit: 950ms)
  history = tester.history()
  expect timed.elapsed() == 1s and timed.was_kept_to(950ms)
  expect history.count(event => event == :input("get")) == 10 and history.last() == :input("get")
  expect history.count(event => event == :output("ok")) == 9

  _ = kind.run(edit tester, edit timed, 1, 10ms, time_limit: none)
  expect tester.history() == history + [:output("ok")]
}

test "with no time at all, a run makes no call" {
  var tester = Tester.new(getting(["ok"]), each(0..20))
  var timed = Timed.new(Server.new(getting(["ok"])))
  summary = each(Kind.all).run(edit tester, edit timed, 1000, 1s, time_limit: each(0s, -1s))
  expect timed.calls.is_empty() and summary.untested.size == 2
}

// It never replies, and each receive takes all the time that it's given.
fn mute_store() -> Timed {
  Timed { ..Timed.new(Server.new(getting([]))), waits_in_full: true }
}

test "a missing response still fails a run that has the time" {
  var tester = Tester.new(getting(["ok"]), each(0..20)), timed = mute_store()
  expect each(Kind.all).run(edit tester, edit timed, 100, 1s, time_limit: 60s) fails Violation {
    observed: :silence,
    states: ["idle.get"],
    ..,
  }
}

test "a wait that's cut short isn't a silence, but one that just fits is" {
  kind = each(Kind.all)
  var tester = Tester.new(getting(["ok"]))
  var timed = Timed { ..mute_store(), waits_in_full: each(true, false) }
  timed.server.send("get")
  tester.record_input("get")
  _ = kind.run(edit tester, edit timed, 100, 1s, time_limit: 1s - 1us)
  expect tester.history() == [:input("get")]
  expect timed.calls.map(call => call.request) == [:receive(1s - 1us)]
  expect kind.run(edit tester, edit timed, 100, 1s, time_limit: 1s) fails Violation {
    observed: :silence,
    ..,
  }
}

test "the tries share the limit, and a restart that's under way is recorded" {
  model = getting(["ok"])
  var tester = Tester.new(model, each(0..20))
  var timed = Timed { ..Timed.new(Server.new(model, :fails_get(5))), restart_time: 1s }
  expect tester.run_with_restarts(
    edit timed,
    1000,
    10ms,
    tries: 1000,
    time_limit: 2.5s,
  ) fails FailureReport {
    shortest: Violation { observed: :output("error"), .. },
    tries: 3,
    repeats: 1..=2,
    ..,
  }

  expect timed.elapsed() == 3s and tester.history().is_empty()
  expect timed.calls.last()?.request == :restart and timed.server.restarts() == 3
}

test "a try's wait that's cut short isn't a repeat of a missing response" {
  var tester = Tester.new(getting(["ok"])), timed = mute_store()
  timed.server.send("get")
  tester.record_input("get")
  expect tester.run_with_restarts(
    edit timed,
    100,
    1s,
    tries: 5,
    time_limit: 1.5s,
  ) fails FailureReport { tries: 1, repeats: 0, .. }
  expect timed.elapsed() == 1.5s
}

fn mail_server() -> Timed {
  Timed { ..Timed.new(Server.new(mail_model(may_close: true))), waits_in_full: true }
}

test "a restarting run spends its whole limit on a mail server's silences" {
  var tester = Tester.new(mail_model(may_close: true), each(0..20)), timed = mail_server()
  _ = tester.run_with_restarts(edit timed, 1_000_000, 2s, tries: 0, time_limit: 60s)
  sessions = timed.server.earlier + [timed.server.session]
  expect timed.elapsed() == 60s and timed.was_kept_to(60s)
  expect sessions.sum(session => session.count(event => event is :silence)) == 30
}

test "a limit that's far off changes nothing" {
  kind = each(Kind.all)
  var tester = Tester.new(mail_model(may_close: true), each(0..20)), twin = copy tester
  var limited = mail_server()
  summary = kind.run(edit tester, edit limited, 5000, 2s, time_limit: 24h)
  var unlimited = mail_server()
  expect kind.run(edit twin, edit unlimited, 5000, 2s, time_limit: none) == summary
  expect limited.calls == unlimited.calls and (kind is :plain or summary.definite.size == 59)
}

const patience = 5ms

// No model allows this output.
const fault = 2

// An Actor whose calls take random times, and which may give the fault in place of a reply.
data SlowActor { actor: Actor, rng: random.Rng, fault_chance: F64 }

// Whole milliseconds make for ties with the limit.
fn SlowActor.pick_delay(edit self) -> Duration {
  if @rng.chance(0.6) { 0s } else { 1ms * @rng.below(patience.ms() + 1) }
}

SlowActor is Component<Int, Int> {
  fn send(edit self, input: Int) {
    sim.sleep(@pick_delay())
    @actor.send(input)
  }

  fn receive(edit self, wait: Duration) -> Int? {
    delay = @pick_delay()
    reply: Int? = if delay > wait {
      none
    } else if @rng.chance(@fault_chance) {
      fault
    } else {
      @actor.receive(wait)
    }

    // Even a look for a waiting output may take a moment.
    sim.sleep(if reply is none { max(wait, delay / 5) } else { delay })
    reply
  }
}

SlowActor is Restartable<Int, Int> {
  fn restart(edit self) {
    sim.sleep(@pick_delay())
    @actor.restart()
  }
}

fn slow_wire(model: PlainModel, seed: u64, fault_chance: F64) -> Wire<SlowActor> {
  sim.set_max_delay(0ms)
  var rng = random.new(seed)
  actor = Actor { model, rng: random.new(rng.next()) }
  Wire { component: SlowActor { actor, rng, fault_chance }, patience }
}

test "a correct component passes runs that are cut off anywhere, one after another" (seed: u64) {
  var rng = random.new(seed)
  model = random_model(edit rng)
  interrupts = rng.chance(0.5)
  var tester = Tester.new(model.built(), rng.below(1000), interrupts)
  var wire = slow_wire(model, rng.next(), fault_chance: 0.0)
  for _ in 0..12 {
    limit = 1ms * rng.below(20)
    wire.end = Clock.monotonic() + limit
    summary = if rng.chance(0.3) {
      tester.run(edit wire, rng.below(30), patience, limit)
    } else {
      tester.run_with_restarts(edit wire, rng.below(30), patience, tries: 5, time_limit: limit)
    }

    actor = wire.component.actor
    expect tester.history() == wire.current.passed and tester.possible_states().has(actor.state)
    expect summary.definite.all(move => actor.taken.has(move))
  }

  expect wire.ended.all(session => session.was_heard_out(model))
  expect interrupts or not wire.sessions().any(session => session.was_interrupted(model))
}

fn report_on(
  edit wire: Wire<SlowActor>,
  seed: Int,
  time_limit: Duration?,
) -> FailureReport<Int, Int, Int>? {
  var tester = Tester.new(wire.component.actor.model.built(), seed)
  _ = tester.run_with_restarts(
    edit wire,
    60,
    patience,
    20,
    time_limit,
  ) catch FailureReport(report) {
    return report
  }

  none
}

test "wherever time runs out, a violation is reported with just the tries that were made" (
  seed: u64,
) {
  var rng = random.new(seed)
  model = random_model(edit rng)
  for _ in 0..10 {
    var wire = slow_wire(model, rng.next(), fault_chance: 0.15)
    limit = 1ms * rng.below(80)
    wire.end = Clock.monotonic() + limit
    outcome = report_on(edit wire, rng.below(1000), limit)
    sessions = wire.sessions().map(session => session.passed)
    failures = sessions.filter(session => session.has(:output(fault)))
    expect failures.is_empty() == (outcome is none)
    report = outcome else continue
    expect failures[0] == report.first.history + [:output(fault)]
    expect failures.min_by(session => session.size) == report.shortest.history + [:output(fault)]
    expect report.repeats == failures.size - 1
    expect sessions.find(failures[0]) == sessions.size - 1 - report.tries
  }
}

test "a limit that's far off changes neither a run nor its tries" (seed: u64) {
  var rng = random.new(seed)
  model = random_model(edit rng)
  var limited = slow_wire(model, rng.next(), fault_chance: 0.03), unlimited = copy limited
  limit = each(1h, Duration.from_seconds(Int.max_value()))
  expect report_on(edit limited, 0, limit) == report_on(edit unlimited, 0, none)
  expect limited.sessions() == unlimited.sessions()
  expect limited.component.rng.next() == unlimited.component.rng.next()
}
