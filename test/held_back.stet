// Checks that a test in which thousands of transitions are held back takes about as long as one in
// which none are. Both are timed here, so the speed of the machine doesn't matter.
import livespec { Model, Tester }

const levels = 2000
const most_slowdown = 5

data WrongCount { held_back: Size }
data TooSlow { held: Duration, free: Duration }

// A level that drifts unseen and is always due to tick. At the top it may crash, and go on ticking.
fn gauge(takes_inputs_when_crashed: Bool) -> Model<Int, Int, Int> {
  var model = Model<Int, Int, Int>.new(0)
  for level in 0..levels {
    if level > 0 { model.hidden(level, level - 1) }
    model.hidden(level, level + 1)
    model.output(level, 0, level)
    for input in 0..4 { model.input(level, input, level) }
  }

  model.output(levels, 0, levels)
  if takes_inputs_when_crashed {
    for input in 0..4 { model.input(levels, input, levels) }
  }

  model
}

// The best of five times for a few steps and a summary, which has to hold this many back.
fn time_to_test(model: Model<Int, Int, Int>, held_back: Size) -> Duration {
  var best = 1h
  for _ in 0..5 {
    start = Clock.monotonic()
    var tester = Tester.new(model)
    for _ in 0..10 { tester.record_output(0) }
    summary = tester.summary()
    best = min(best, Clock.monotonic() - start)
    if summary.held_back.size != held_back { fail WrongCount { held_back: summary.held_back.size } }
  }

  best
}

fn main() {
  free = time_to_test(gauge(takes_inputs_when_crashed: true), held_back: 0)
  held = time_to_test(gauge(takes_inputs_when_crashed: false), held_back: 4 * levels)
  Console.print("{held} with every input held back, and {free} with none")
  if held > free * most_slowdown { fail TooSlow { held, free } }
}
