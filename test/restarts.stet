// Checks that a restarting run's step is about as fast as a run's, on large models that are mostly
// covered, where a search for the next target takes longest. Both are timed here, so the speed of
// the machine doesn't matter.
import livespec { Component, Model, Restartable, Tester }

const size = 3000
const steps = 300_000
const most_slowdown = 4

data WrongCount { untested: Size }
data TooSlow { restarting: Duration, plain: Duration }

// The inputs 0 and 1 lead all over the states 0..size, and are answered with 0. Input 2 quits.
const greeting = -1
const closed = -2

// Where the model allows an output that never comes.
type Spare = nowhere | at_start | inside

fn maze(spare: Spare, may_quit: Bool) -> Model<Int, Int, Int> {
  var model = Model<Int, Int, Int>.new(greeting)
  model.output(greeting, 0, 0)
  if spare is :at_start { model.output(greeting, 1, closed) }
  for state in 0..size {
    if may_quit and state % 16 == 15 { model.input(state, 2, closed) }
    for input in 0..2 {
      asked = size + 2 * state + input
      model.input(state, input, asked)
      model.output(asked, 0, (2 * state + input) % size)
    }
  }

  if spare is :inside { model.output(2 * size, 1, 0) }
  model
}

type Walker { has_reply: Bool = true }

Walker is Component<Int, Int> {
  fn send(edit self, input: Int) { @has_reply = input != 2 }

  fn receive(edit self, _patience: Duration) -> Int? {
    if replace(edit @has_reply, false) { 0 } else { none }
  }
}

Walker is Restartable<Int, Int> {
  fn restart(edit self) { @has_reply = true }
}

// The best of three times, for enough steps to cover the maze several times over.
fn time_to_test(model: Model<Int, Int, Int>, untested: Size, with_restarts: Bool) -> Duration {
  var best = 1h
  for _ in 0..3 {
    start = Clock.monotonic()
    var tester = Tester.new(model), walker = Walker {}
    summary = if with_restarts {
      tester.run_with_restarts(edit walker, steps, 1s, tries: 0)
    } else {
      tester.run(edit walker, steps, 1s)
    }

    best = min(best, Clock.monotonic() - start)
    if summary.untested.size != untested { fail WrongCount { untested: summary.untested.size } }
  }

  best
}

fn main() {
  for spare in Spare.all {
    untested = if spare is :nowhere { 0 } else { 1 }
    plain = time_to_test(maze(spare, may_quit: false), untested, with_restarts: false)
    for may_quit in [false, true] {
      restarting = time_to_test(maze(spare, may_quit), untested, with_restarts: true)
      Console.print(
        "spare {spare}, may quit {may_quit}: {restarting} with restarts, {plain} without"
      )
      if restarting > plain * most_slowdown { fail TooSlow { restarting, plain } }
    }
  }
}
