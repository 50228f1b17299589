// A transition that the component never takes doesn't keep the tester from trying the others.

import livespec { Tester }
import random
import ./helpers/actor { Actor }
import ./helpers/plain { Move, PlainModel }

// Runs a component that has just the real moves, against a model that has the unused ones too, and
// returns the real moves that it was never made to take.
fn untried(real: [Move], unused: [Move], seed: Int) -> List<Move> {
  // A state that waits for an input may go on waiting, whatever else the model lets it do.
  excused = real.filter(move => move.action is :input(_)).map(move => move.from)
  size = 1 + (real.map(move => move.to).max() else 0)
  described = PlainModel { size, moves: real.list() + unused.list(), excused }
  var tester = Tester.new(described.built(), seed)
  var actor = Actor { model: PlainModel { size, moves: real, excused: [] }, rng: random.new(seed) }
  for _ in 0..40 {
    _ = tester.run(edit actor, 500, 1s)
    if actor.taken.size == real.size { break }
  }

  real.filter(move => not actor.taken.has(move))
}

// Each of 12 digits has one right input of seven, and a wrong one starts over. Only at the far end,
// in state 12, do some inputs get a reply.
fn lock() -> List<Move> {
  var moves = List<Move>()
  for at in 0..=12 {
    for input in 0..7 {
      if at == 12 and input >= 3 {
        moves.push(Move { from: at, action: :input(input), to: 10 + input })
        moves.push(Move { from: 10 + input, action: :output(input), to: 0 })
      } else {
        to = if at < 12 and input == at % 3 { at + 1 } else { 0 }
        moves.push(Move { from: at, action: :input(input), to })
      }
    }
  }

  moves
}

test "it takes the long way round a hidden move that never happens" {
  expect untried(lock(), [Move { from: 0, action: :hidden, to: 12 }], each(0..3)) == []
}

test "it takes the long way round an input that never leads where it may" {
  expect untried(lock(), [Move { from: 0, action: :input(0), to: 11 }], each(0..3)) == []
}

test "it takes the long way round responses that never come, though it misses others on the way" {
  unused = List.filled_by(11, at => Move { from: at, action: :output(0), to: at + 2 })
  expect untried(lock(), unused, each(0..3)) == []
}

// Each of 12 states answers four inputs, mostly alike. One input leads deeper, and the rest go
// back.
fn random_service(edit rng: random.Rng) -> List<Move> {
  var moves = List<Move>()
  for at in 0..12 {
    deeper = rng.below(4)
    for input in 0..4 {
      asked = 12 + 4 * at + input
      to = if input == deeper { (at + 1) % 12 } else { rng.below(at / 3 + 1) }
      moves.push(Move { from: at, action: :input(input), to: asked })
      moves.push(Move { from: asked, action: :output(rng.below(3)), to })
    }
  }

  moves
}

// It's a hidden move or an unprompted output where the component waits for an input, or a real
// move's action with another outcome. So it forbids no input that the component takes.
fn random_unused(edit rng: random.Rng, real: [Move]) -> Move {
  inputs = real.filter(move => move.action is :input(_))
  from = inputs[rng.below(inputs.size)].from
  to = inputs[rng.below(inputs.size)].from
  match rng.below(3) {
    0 => Move { from, action: :hidden, to }
    1 => Move { from, action: :output(rng.below(3)), to }
    else => Move { ..real[rng.below(real.size)], to }
  }
}

// The seeds are fixed, since steering is a heuristic, and a long enough search would find bad luck.
test "whatever few moves a model has to spare, each of the component's own is tried" {
  seed = each(0..60)
  var rng = random.new(seed)
  real = if seed % 2 == 0 { lock() } else { random_service(edit rng) }
  unused = List.filled_by(rng.between(1, 4), _ => random_unused(edit rng, real))
  expect untried(real, unused, seed) == []
}

test "it takes the long way round shortcuts that are held back" {
  // The first three digits may time out, into states that act alike but have ten more inputs.
  var unused = List<Move>()
  for at in 0..3 {
    expired = 100 + at
    unused.push(Move { from: at, action: :hidden, to: expired })
    for move in lock().filter(move => move.from == at) {
      unused.push(Move { ..move, from: expired })
    }

    for input in 7..17 {
      unused.push(Move { from: expired, action: :input(input), to: 12 })
    }
  }

  expect untried(lock(), unused, each(0..3)) == []
}
