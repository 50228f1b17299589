// A restarting run that may send nothing doesn't listen for ever, but it sometimes does for long.

import livespec { Component, Event, Restartable, Tester, Violation }
import random
import ../helpers/kind { Kind }
import ../helpers/plain { Move, PlainModel }
import ../helpers/server { Protocol, Session, add_request, distant_server, one_way }

fn door_model() -> Protocol {
  var model = Protocol.new("on")
  add_request(edit model, "on", "get", ["ok"])
  model.input("on", "quit", "closing")
  model.allow_silence("closing")
  model.output("closing", "bye", "closed")
  model
}

// Says "bye" in every other session, and only speaks to a receive that waits.
data Door {
  // It says "error" to this "get" of a session, or after this many silences in place of a "bye".
  faulty_get: Int? = none,
  faulty_silence: Int? = none,
  inputs: Int = 0,
  restarts: Int = 0,
  gets: Int = 0,
  line: Text? = none,
  // How many silences there have been since a "quit" that gets no "bye".
  silences: Int? = none,
}

Door is Component<Text, Text> {
  fn send(edit self, input: Text) {
    @inputs += 1
    if input == "get" {
      @gets += 1
      @line = if @gets == @faulty_get { "error" } else { "ok" }
    } else if @restarts % 2 == 0 {
      @line = "bye"
    } else {
      @silences = 0
    }
  }

  fn receive(edit self, patience: Duration) -> Text? {
    if patience == 0s { return none }
    silences = @silences else return @line.take()
    @silences = silences + 1
    if silences == @faulty_silence { "error" } else { none }
  }
}

Door is Restartable<Text, Text> {
  fn restart(edit self) {
    self = Door { ..self, restarts: @restarts + 1, gets: 0, line: none, silences: none }
  }
}

test "a fault at a session's fourth request shows, though some sessions end with no goodbye" {
  var tester = Tester.new(door_model(), each(0..20)), door = Door { faulty_get: 4 }
  expect Kind.restarting.run(edit tester, edit door, 100_000, 2s) fails Violation {
    observed: :output("error"),
    states: ["on.get"],
    ..,
  }
}

test "it goes on sending once everything is covered, though some sessions end with no goodbye" {
  var tester = Tester.new(door_model(), each(0..20)), door = Door {}
  expect Kind.restarting.run(edit tester, edit door, 100_000, 2s).definite.size == 4
  expect door.inputs >= 1000
}

test "an output that comes long after a quit still shows" {
  var tester = Tester.new(door_model(), each(0..20)), door = Door { faulty_silence: each(50, 1000) }
  expect Kind.restarting.run(edit tester, edit door, 100_000, 2s) fails Violation {
    observed: :output("error"),
    states: ["closing"],
    ..,
  }
}

fn followed_by(first: Event<Text, Text>, count: Size, event: Event<Text, Text>) -> Session {
  [first] + List.filled(count, event)
}

test "the waits for a goodbye last for 1, 2, 1, 4, 1, 2, 1 and 8 silences" {
  var model = Protocol.new("on")
  model.input("on", "quit", "closing")
  var server = distant_server(model)
  model.allow_silence("closing")
  model.output("closing", "bye", "closed")

  var tester = Tester.new(model, each(0..20))
  server.send("quit")
  tester.record_input("quit")
  tester.record_output("bye")
  _ = Kind.restarting.run(edit tester, edit server, 200, 2s)

  // The session that was begun by hand comes first, and a later one may listen before its quit.
  endings = server.earlier[1..9].map(
    session => copy session[(session.find(:input("quit")) else panic("it never quit"))..]
  )

  expect endings
    == [1, 2, 1, 4, 1, 2, 1, 8].map(count => followed_by(:input("quit"), count, :silence))
}

test "it doesn't restart if the model has no input to send again" {
  var model = Protocol.new("on"), real = Protocol.new("on")
  model.allow_silence("on")
  model.output("on", "news", "on")
  real.output("on", "news", "quiet")

  var tester = Tester.new(model, each(0..20)), server = distant_server(real)
  expect Kind.restarting.run(edit tester, edit server, 100, 2s).definite.size == 1
  expect server.session == followed_by(:output("news"), 99, :silence) and server.restarts() == 0
}

test "once everything is covered, it doesn't restart while a response is sure to come" {
  var model = one_way(["watch"], "on")
  model.output("on", "tick", "on")

  var tester = Tester.new(model, each(0..20)), server = distant_server(model)
  server.send("watch")
  tester.record_input("watch")
  expect Kind.restarting.run(edit tester, edit server, 100, 2s).definite.size == 2
  expect server.session == followed_by(:input("watch"), 200, :output("tick"))
  expect server.restarts() == 0
}

// Only the start takes an input. It leads to some states that have only optional outputs.
fn random_farewell(edit rng: random.Rng) -> PlainModel {
  size = rng.between(2, 5)
  var moves: List<Move> = [Move { from: 0, action: :input(0), to: 1 }]
  for from in 1..size {
    for output in 0..rng.between(1, 2) {
      moves.push(Move { from, action: :output(output), to: rng.between(1, size) })
    }
  }

  PlainModel { size: size + 1, moves, excused: List.filled_by(size - 1, at => at + 1) }
}

// In each session it gives an optional output at every listen, at some or at none.
data Moody {
  model: PlainModel,
  rng: random.Rng,
  state: Int = 0,
  chance: F64 = 0.0,
  inputs: Int = 0,
}

Moody is Component<Int, Int> {
  fn send(edit self, _input: Int) {
    @inputs += 1
    @state = 1
    @chance = [0.0, 0.5, 1.0][@rng.below(3)]
  }

  fn receive(edit self, patience: Duration) -> Int? {
    if patience == 0s or not @rng.chance(@chance) { return none }
    move = try @rng.choice(@model.moves.filter(move => move.from == @state))
    :output(output) = move.action else return none
    @state = move.to
    output
  }
}

Moody is Restartable<Int, Int> {
  fn restart(edit self) { @state = 0 }
}

// The seeds are fixed, since some waits get ever longer, and one could last for a whole run.
test "whichever optional outputs come, a restarting run never stops sending" {
  var rng = random.new(each(0..100))
  model = random_farewell(edit rng)
  var tester = Tester.new(model.built(), rng.below(1000), interrupts: rng.chance(0.5))
  var moody = Moody { model, rng }
  for _ in 0..3 {
    before = moody.inputs
    _ = tester.run_with_restarts(edit moody, 2000, 2s, tries: 0)
    expect moody.inputs > before
  }
}
