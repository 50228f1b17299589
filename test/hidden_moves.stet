// Checks that following hidden moves costs about as much as taking each of them a few times. Both
// are timed here, so the speed of the machine doesn't matter.
import livespec { Model, Tester }
import random

const state_count = 2000
const most_passes = 40

// Hidden moves among the states 0..state_count, and the states that an event leads to.
data Shape { name: Text, moves: List<(Int, Int)>, entries: List<Int> }
data TooSlow { names: List<Text> }

// The best of three times for recording output 1, just after output 0.
fn time_to_record(model: Model<Int, Int, Int>) -> Duration {
  var best = 1h
  for _ in 0..3 {
    var tester = Tester.new(model)
    tester.record_output(0)
    start = Clock.monotonic()
    tester.record_output(1)
    best = min(best, Clock.monotonic() - start)
  }

  best
}

// How many times as long the shape takes as one event that takes each of its moves in plain sight.
fn passes(shape: Shape) -> Int {
  var unseen = Model<Int, Int, Int>.new(-2), seen = Model<Int, Int, Int>.new(-2)
  for (from, to) in shape.moves {
    unseen.hidden(from, to)
    seen.output(from, 1, to)
  }

  unseen.output(-2, 0, -1)
  for state in shape.entries { unseen.output(-1, 1, state) }
  for state in 0..state_count { seen.output(-2, 0, state) }
  time_to_record(unseen).micros() / time_to_record(seen).micros()
}

fn shapes() -> List<Shape> {
  up = List.filled_by(state_count - 1, state => (state, state + 1))
  down = up.map(((from, to)) => (to, from))
  every_state = List.filled_by(state_count, state => state)
  [
    Shape { name: "a level that drifts both ways", moves: up + down, entries: [0] },
    Shape { name: "a timer that may be set to anything", moves: down, entries: every_state },
  ]
}

// Each state has moves by some of these strides, so that the paths are long. That makes lines,
// grids, ladders and chains of loops, which run one way or both, and may wrap around.
fn random_shape(seed: Int) -> Shape {
  var rng = random.new(seed), moves = List<(Int, Int)>()
  wraps = rng.chance(0.3)
  for stride in [-1, rng.between(1, 3), rng.between(-5, 5), rng.between(-50, 50)][..rng.between(
    1,
    4,
  )] {
    share = if stride == -1 or rng.chance(0.5) { 1.0 } else { rng.float() }
    for from in 0..state_count {
      to = if wraps { (from + stride).floor_mod(state_count) } else { from + stride }
      if 0 <= to < state_count and rng.chance(share) { moves.push((from, to)) }
    }
  }

  rng.shuffle(edit moves)
  var entries = List.filled_by(state_count, state => state)
  match rng.below(4) {
    0 => {}
    1 => entries.reverse()
    2 => rng.shuffle(edit entries)
    else => entries = [rng.below(state_count)]
  }

  Shape { name: "seed {seed}", moves, entries }
}

fn main() {
  var names = List<Text>()
  for shape in shapes() + List.filled_by(40, random_shape) {
    count = passes(shape)
    Console.print("{shape.name}: {count} passes")
    if count > most_passes { names.push(shape.name) }
  }

  if not names.is_empty() { fail TooSlow { names } }
}
