// A run with less than the patience left is hurried. It still tests a component that answers
// quickly, and still restarts it.

import livespec { Tester, Transition, Violation }
import random
import ./helpers/dial { custom_dial, dial_model }
import ./helpers/kind { Kind }
import ./helpers/server { Protocol, Server, add_request, getting, mail_model }
import ./helpers/timed { Timed, ticker, time_bomb }

// Each reply takes 10 ms, and a receive that finds nothing takes all the time that it's given.
fn quick_server(model: Protocol) -> Timed {
  Timed { ..Timed.new(Server.new(model)), reply_time: 10ms, waits_in_full: true }
}

test "a limit that's shorter than the patience isn't spent on listening to a quiet store" {
  // The model may allow news at any time, or a second response, but this store gives neither.
  var model = getting(["ok"])
  if each(false, true) {
    model.allow_silence("idle")
    model.output("idle", "news", "idle")
  }

  if each(false, true) {
    model.output("idle.get", "ok", "notifying")
    model.input("notifying", "get", "idle.get")
    model.output("notifying", "logged", "idle")
  }

  var tester = Tester.new(model, each(0..20)), timed = quick_server(getting(["ok"]))
  _ = each(Kind.all).run(edit tester, edit timed, 1000, 2s, time_limit: 1s)
  expect timed.elapsed() == 1s and timed.was_kept_to(1s)
  expect tester.history().count(event => event == :output("ok")) == 100
}

test "a hurried run gets to a distant state, and a later one listens where it didn't" {
  model = dial_model(20, ["ok"])
  var tester = Tester.new(model, each(0..20)), timed = quick_server(model)
  expect tester.run(edit timed, 5000, 1m, time_limit: 20s).definite.size == 80
  expect not tester.history().has(:silence)
  _ = tester.run(edit timed, 2000, 1m)
  expect tester.history().count(event => event is :silence) == 20
}

test "a limit that's shorter than the patience still lets a mail server be restarted" {
  model = mail_model(may_close: true)
  var tester = Tester.new(model, each(0..20)), timed = quick_server(model)
  summary = tester.run_with_restarts(edit timed, 1_000_000, 1m, tries: 0, time_limit: 30s)
  expect summary.definite.size == 59 and timed.elapsed() == 30s and timed.was_kept_to(30s)
}

test "a hurried run restarts a session that has stalled" {
  var model = Protocol.new("new")
  for input in ["a", "b", "c"] { add_request(edit model, "new", input, ["ok on"]) }
  add_request(edit model, "on", "ping", ["pong", "busy"])
  var tester = Tester.new(model, each(0..20)), timed = quick_server(model)
  summary = tester.run_with_restarts(edit timed, 1000, 1m, tries: 0, time_limit: 30s)
  expect summary.untested.map(move => move.action) == [:output("busy")]
}

test "a hurried run doesn't drop a stray output that's waiting when it restarts" {
  var model = Protocol.new("new")
  add_request(edit model, "new", "quit", ["bye closed"])
  var tester = Tester.new(model, each(0..20))
  model.output("closed", "stray", "gone")
  var timed = quick_server(model)
  expect Kind.restarting.run(edit tester, edit timed, 100, 2s, time_limit: 1s) fails Violation {
    observed: :output("stray"),
    ..,
  }

  expect timed.server.restarts() == 0
}

// The first request picks how the session goes, and nothing leads back. It only takes "c" if it's
// given a reply to that.
fn picker(reply_to_c: Str? = none) -> Protocol {
  var model = Protocol.new("new")
  for input in ["a", "b"] { add_request(edit model, "new", input, ["ok on"]) }
  if reply_to_c is some(reply) { add_request(edit model, "new", "c", ["{reply} on"]) }
  add_request(edit model, "on", "ping", ["pong"])
  model
}

fn with_news(take model: Protocol) -> Protocol {
  model.allow_silence("on")
  model.output("on", "news", "on")
  model
}

test "an optional output that never comes doesn't keep a hurried run from restarting" {
  var tester = Tester.new(with_news(picker("ok")), each(0..20))
  var timed = quick_server(picker("error"))
  expect Kind.restarting.run(
    edit tester,
    edit timed,
    1_000_000,
    1m,
    time_limit: 30s,
  ) fails Violation { observed: :output("error"), .. }
}

test "a hurried run covers all but an optional output that never comes" {
  var tester = Tester.new(with_news(picker("ok")), each(0..20)), timed = quick_server(picker("ok"))
  summary = Kind.restarting.run(edit tester, edit timed, 1_000_000, 1m, time_limit: 30s)
  expect summary.definite.size == 8 and timed.was_kept_to(30s)
}

test "a hurried run can't restart while a hidden move may have made news due" {
  var model = picker()
  model.allow_silence("on")
  model.hidden("on", "due")
  model.input("due", "ping", "on.ping")
  model.output("due", "news", "on")

  var tester = Tester.new(model, each(0..20)), timed = quick_server(picker())
  timed.server.is_distant = true
  _ = Kind.restarting.run(edit tester, edit timed, 1_000_000, 60s, time_limit: 30s)
  session = timed.server.session
  expect session.count(event => event is :input("a" | "b")) == 1 and timed.server.restarts() == 0
  expect session.count(event => event is :output("pong")) == 2999
}

test "a hurried run restarts if the quiet state has the news itself" {
  var tester = Tester.new(with_news(picker()), each(0..20))
  var timed = quick_server(picker())
  timed.server.is_distant = true
  summary = Kind.restarting.run(edit tester, edit timed, 1_000_000, 60s, time_limit: 30s)
  expect summary.definite.size == 6 and timed.server.restarts() > 0
}

const service_size = 8

// Each state has a few requests, which mostly lead on. The start has one at least.
fn random_service(edit rng: random.Rng) -> Protocol {
  var model = Protocol.new("0")
  for at in 0..service_size {
    for input in 0..rng.between(Int(at == 0), 3) {
      to = rng.between(if rng.chance(0.8) { at } else { 0 }, service_size)
      add_request(edit model, "{at}", "{input}", ["ok {to}"])
    }
  }

  model
}

fn hurried_coverage(
  model: Protocol,
  real: Protocol,
  seed: Int,
) -> List<Transition<Text, Text, Text>> {
  var tester = Tester.new(model, seed), timed = quick_server(real)
  tester.run_with_restarts(edit timed, 1_000_000, 1m, tries: 0, time_limit: 10s).definite
}

// The seeds are fixed, since steering is a heuristic, and a long enough search would find bad luck.
test "optional outputs that never come take nothing from what a hurried run covers" {
  seed = each(0..40)
  var rng = random.new(seed)
  real = random_service(edit rng)
  var model = copy real
  for at in 0..=service_size {
    if rng.chance(0.5) { continue }
    model.allow_silence("{at}")
    model.output("{at}", "news", "{rng.between(0, service_size)}")
  }

  expect hurried_coverage(model, real, seed) == hurried_coverage(real, real, seed)
}

// After the reply to "watch", there may be any number of news, and nothing more can be sent.
fn feed() -> Protocol {
  var model = Protocol.new("new")
  add_request(edit model, "new", "watch", ["ok on"])
  with_news(model)
}

// After that reply, it has this many news waiting, and then an error.
fn faulty_feed(count: Int) -> Timed {
  var model = Protocol.new("new")
  add_request(edit model, "new", "watch", ["ok 0"])
  for at in 0..count { model.output("{at}", "news", "{at + 1}") }
  model.output("{count}", "error", "broken")
  quick_server(model)
}

test "a hurried run hears the optional outputs that are waiting, and at times very many" {
  count = each(0, 1, 10, 200)
  var tester = Tester.new(feed(), each(0..5)), timed = faulty_feed(count)
  expect Kind.restarting.run(
    edit tester,
    edit timed,
    1_000_000,
    1m,
    time_limit: 30s,
  ) fails Violation { observed: :output("error"), .. }

  expect count > 10 or timed.server.restarts() == 0
}

test "a hurried run restarts, though an optional output is always waiting" {
  var tester = Tester.new(feed(), each(0..5)), timed = quick_server(feed())
  _ = Kind.restarting.run(edit tester, edit timed, 1_000_000, 1m, time_limit: 30s)
  expect timed.server.restarts() > 10
}

test "a hurried run goes on listening to an optional output that comes again and again" {
  var model = ticker()
  model.allow_silence("on")
  var tester = Tester.new(model), timed = time_bomb()
  expect Kind.restarting.run(edit tester, edit timed, 1000, 1m, time_limit: 30s) fails Violation {
    observed: :output("boom"),
    ..,
  }

  expect timed.calls.all(call => call.request is :receive(wait) and wait > 0s)
}

test "a hurried run doesn't wait for news when a reply leads to another state that's as good" {
  // The server's replies lead to either of two rows of states.
  real = custom_dial(30, ["a", "b"], turn => {
    if turn.input == "next" { ["left a{turn.to}", "right b{turn.to}"] } else { ["ok a0"] }
  })

  var model = copy real
  for move in real.transitions().filter(move => move.action is :input(_)) {
    model.allow_silence(move.from)
    model.output(move.from, "news", move.from)
  }

  seed = each(0..3)
  var tester = Tester.new(model, seed), timed = quick_server(real)
  timed.server.rng = random.stream(seed, 1)
  summary = tester.run(edit timed, 1_000_000, 10m, time_limit: 5m)
  expect summary.definite.any(move => move.from == "a29") and timed.elapsed() == 5m
}

test "a hurried run gets to a distant state, whether or not an optional output lets it restart" {
  is_hidden = each(false, true)
  real = custom_dial(20, [""], turn => [if turn.at == 19 { "error" } else { "ok {turn.to}" }])
  var model = dial_model(20, ["ok"])
  for at in 0..20 {
    model.allow_silence("{at}")
    if is_hidden {
      model.hidden("{at}", "{at} with news")
      for input in ["next", "clear"] { model.input("{at} with news", input, "{at}.{input}") }
    }

    model.output(if is_hidden { "{at} with news" } else { "{at}" }, "news", "{at}")
  }

  var tester = Tester.new(model, each(0..20)), timed = quick_server(real)
  expect Kind.restarting.run(
    edit tester,
    edit timed,
    1_000_000,
    8m,
    time_limit: 4m,
  ) fails Violation { observed: :output("error"), .. }
}
