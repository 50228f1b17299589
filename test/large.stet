// Times the tester on large models, against a component that answers at random, and checks that
// the steering still gets somewhere.
import livespec { Model, Tester }
import random

type Numbers = Model<Int, Int, Int>
data PoorCoverage { name: Text }

// Each state has four inputs, and each input has two replies that lead anywhere.
fn tangle(size: Int) -> Numbers {
  var rng = random.new(1)
  Numbers.explore(0, (edit model, state) => {
    if state < 0 { return }
    for input in 0..4 {
      asked = -1 - (state * 4 + input)
      model.input(state, input, asked)
      for output in 0..2 { model.output(asked, output, rng.below(size)) }
    }
  })
}

// A level that drifts unseen in both directions, so that every state is possible until it's read.
fn drift(size: Int) -> Numbers {
  Numbers.explore(0, (edit model, level) => {
    if level < 0 { return }
    if level > 0 { model.hidden(level, level - 1) }
    if level < size - 1 { model.hidden(level, level + 1) }
    model.input(level, 0, -1 - level)
    model.output(-1 - level, level, level)
  })
}

// A queue that may drop any message unseen, and passes the others on when it likes.
fn lossy_queue(capacity: Int) -> Numbers {
  // The queue's bits follow a leading 1.
  Numbers.explore(1, (edit model, queue) => {
    model.allow_silence(queue)
    for bit in 0..2 {
      model.input(queue, bit, if queue >> capacity == 0 { queue * 2 + bit } else { queue })
    }

    if queue == 1 { return }
    model.hidden(queue, queue / 2)
    var oldest = 1
    while oldest * 4 <= queue { oldest *= 2 }
    model.output(queue, queue / oldest % 2, oldest + queue % oldest)
  })
}

fn time(name: Str, take model: Numbers, steps: Int, least_definite: Int) {
  start = Clock.monotonic()
  var tester = Tester.new(model), rng = random.new(2)
  for _ in 0..steps {
    match tester.next_step() {
      :send(input) => tester.record_input(input)
      :listen => match rng.choice(tester.allowed_responses()) else panic("there's always one") {
        :output(output) => tester.record_output(output)
        :silence => tester.record_silence()
      }
      :stop => tester.record_restart()
    }
  }

  summary = tester.summary()
  totals = "{summary.definite.size} definite, {summary.possible.size} possible, {summary.untested.size} untested"
  Console.print("{name}: {steps} steps in {(Clock.monotonic() - start).ms()} ms, {totals}")
  if summary.definite.size < least_definite { fail PoorCoverage { name } }
}

fn main() {
  time("tangle", tangle(10_000), steps: 200_000, least_definite: 90_000)
  time("drift", drift(1000), steps: 100, least_definite: 1500)
  time("lossy queue", lossy_queue(10), steps: 2000, least_definite: 30)
}
