import livespec { Component, Model, Tester, Violation }
import random
import ./helpers/actor { Actor }
import ./helpers/plain { Move, PlainModel, random_model }
import ./helpers/wire { Disconnected, Wire, wired_actor }

test "a correct component passes, and its coverage brackets what it really did" (seed: u64) {
  var rng = random.new(seed)
  for _ in 0..5 {
    model = random_model(edit rng)
    var tester = Tester.new(model.built(), rng.below(1000), interrupts: rng.chance(0.5))
    var actor = Actor { model, rng: random.new(rng.next()) }
    for _ in 0..3 {
      summary = tester.run(edit actor, 30, 1s)
      expect summary.definite.all(move => actor.taken.has(move))
      expect not summary.untested.any(move => actor.taken.has(move))
      expect tester.possible_states().has(actor.state)
      actor.state = 0
      tester.record_restart()
    }
  }
}

type Fault = no_fault | hangs | miscounts | stutters | disconnects

// Counts its inputs of 1 up to 20, and starts over. An input of 0 asks for the count, and clears
// it. Each fault only shows at 20.
type Counter { fault: Fault, count: Int = 0, replies: Deque<Int> = Deque() }

Counter is Component<Int, Int> {
  fn send(edit self, input: Int) fails Disconnected {
    if input == 1 {
      @count = (@count + 1) % 21
      return
    }

    count = replace(edit @count, 0)
    match if count == 20 { @fault } else { :no_fault } {
      :no_fault => @replies.push_back(count)
      :hangs => {}
      :miscounts => @replies.push_back(count + 1)
      :stutters => for _ in 0..2 { @replies.push_back(count) }
      :disconnects => fail Disconnected {}
    }
  }

  fn receive(edit self, _patience: Duration) -> Int? { @replies.pop_front() }
}

type CounterState = counting(Int) | reporting(Int)

fn counter_tester() -> Tester<CounterState, Int, Int> {
  Tester.new(Model<CounterState, Int, Int>.explore(:counting(0), (edit model, state) => {
    match state {
      :counting(count) => {
        model.input(state, 1, :counting((count + 1) % 21))
        model.input(state, 0, :reporting(count))
      }
      :reporting(count) => model.output(state, count, :counting(0))
    }
  }))
}

test "each kind of fault is found, however deep it lies" {
  var tester = counter_tester(), counter = Counter { fault: each(Fault.all) }
  match counter.fault {
    :no_fault => expect tester.run(edit counter, 400, 1s).definite.size == 63
    :hangs => expect tester.run(edit counter, 400, 1s) fails Violation {
      observed: :silence,
      allowed: [:output(20)],
      ..,
    }
    :miscounts => expect tester.run(edit counter, 400, 1s) fails Violation {
      observed: :output(21),
      allowed: [:output(20)],
      ..,
    }
    :stutters => expect tester.run(edit counter, 400, 1s) fails Violation {
      observed: :output(20),
      allowed: [:silence],
      ..,
    }
    :disconnects => expect tester.run(edit counter, 400, 1s) fails Disconnected {}
  }
}

test "a run never ends on an input" {
  var tester = counter_tester(), counter = Counter { fault: :no_fault }
  steps = each(0..8)
  _ = tester.run(edit counter, steps, 1s)
  expect tester.history().size == steps and tester.history().last() is not some(:input(_))
}

test "a run ends early when nothing more can happen" {
  var tester = Tester.new(Model<Int, Int, Int>.new(0)), counter = Counter { fault: :no_fault }
  _ = tester.run(edit counter, 100, 1s)
  expect tester.history() == [:silence]
}

// Finishes a job at once, but its answer takes a while to arrive, so a cancel is always too late.
type DistantWorker { is_answer_on_its_way: Bool = false }

DistantWorker is Component<Text, Text> {
  fn send(edit self, input: Text) {
    if input == "start" { @is_answer_on_its_way = true }
  }

  fn receive(edit self, patience: Duration) -> Text? {
    if patience > 0s and replace(edit @is_answer_on_its_way, false) { "done" } else { none }
  }
}

test "without interrupts, no input crosses a response that's owed" {
  var model = Model<Text, Text, Text>.new("idle")
  model.input("idle", "start", "working")
  model.input("working", "cancel", "canceled")
  model.output("working", "done", "idle")
  model.output("canceled", "stopped", "idle")

  var hasty = Tester.new(model), worker = DistantWorker {}
  expect hasty.run(edit worker, 50, 1s) fails Violation { observed: :output("done"), .. }

  var patient = Tester.new(model, interrupts: false)
  expect patient.run(edit worker, 50, 1s).untested.map(t => t.to) == ["canceled", "idle"]
}

// Echoes each input, after a delay.
type SlowEcho { delay: Duration, reply: Int? = none }

SlowEcho is Component<Int, Int> {
  fn send(edit self, input: Int) { @reply = input }

  fn receive(edit self, patience: Duration) -> Int? {
    if patience >= @delay { @reply.take() } else { none }
  }
}

test "a response may take all of the patience, and no more" {
  var model = Model<Text, Int, Int>.new("idle")
  model.input("idle", 7, "asked")
  model.output("asked", 7, "idle")

  var tester = Tester.new(model), just_in_time = SlowEcho { delay: 2s }
  expect tester.run(edit just_in_time, 20, 2s).definite.size == 2

  var too_slow = SlowEcho { delay: 2s + 1us }
  expect tester.run(edit too_slow, 20, 2s) fails Violation { observed: :silence, .. }
}

test "a run ends when the connection fails, with just what passed in its history" (seed: u64) {
  var rng = random.new(seed)
  model = random_model(edit rng)
  for failing_call in 1..=12 {
    var tester = Tester.new(model.built(), rng.below(1000), interrupts: rng.chance(0.5))
    var wire = Wire { ..wired_actor(model, random.new(rng.next())), failing_call }
    var has_failed = false
    _ = tester.run(edit wire, 8, wire.patience) catch Disconnected(_) { has_failed = true }
    expect has_failed == (wire.calls == failing_call) and wire.calls <= failing_call
    expect tester.history() == wire.current.passed
  }
}

test "after its steps, a run listens just while a response is awaited, up to its limit" (
  seed: u64,
) {
  var rng = random.new(seed)
  model = random_model(edit rng)
  for steps in 0..8 {
    var tester = Tester.new(model.built(), rng.below(1000), interrupts: rng.chance(0.5))
    var wire = wired_actor(model, random.new(rng.next()))
    _ = tester.run(edit wire, steps, wire.patience)
    passed = wire.current.passed
    expect tester.history() == passed and passed.size <= 2 * steps
    expect passed.size == 2 * steps or not model.awaits_response(passed)
    for at in steps..passed.size {
      expect passed[at] is not :input(_) and model.awaits_response(copy passed[..at])
    }
  }
}

test "a failure to listen isn't a silence, and an input that wasn't sent isn't recorded" {
  model = PlainModel { size: 1, moves: [Move { from: 0, action: :input(0), to: 0 }], excused: [] }

  // Two steps make three calls: a look for a waiting output, a send, and the last listen.
  var tester = Tester.new(model.built())
  tester.record_silence()
  var wire = Wire { ..wired_actor(model, random.new(0)), failing_call: each(1..=3) }
  expect tester.run(edit wire, 2, wire.patience) fails Disconnected {}
  expect wire.calls == wire.failing_call
  expect tester.history() == if wire.calls == 3 { [:silence, :input(0)] } else { [:silence] }
}

// Takes the jobs "left" and "right" by turns. It should name its job when it's asked, but on the
// right it does so at once. That takes a moment to arrive.
type HastyWorker { is_right: Bool = true, reply: Text? = none }

HastyWorker is Component<Text, Text> {
  fn send(edit self, input: Text) {
    if input == "start" { @is_right = not @is_right }
    if input == "start" and @is_right { @reply = "right" }
    if input == "ask" and not @is_right { @reply = "left" }
  }

  fn receive(edit self, patience: Duration) -> Text? {
    if patience > 0s { @reply.take() } else { none }
  }
}

test "a reply that comes unasked is caught, though a silence had seemed to clear its state" {
  var model = Model<Text, Text, Text>.new("idle")
  for job in ["left", "right"] {
    model.input("idle", "start", job)
    model.input(job, "ask", "{job}, asked")
    model.output("{job}, asked", job, "idle")
  }

  var tester = Tester.new(model, each(0..40)), worker = HastyWorker {}
  expect tester.run(edit worker, 200, 1s) fails Violation { observed: :output("right"), .. }
}
