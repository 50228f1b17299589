// Whichever legal replies the component picks, the tester gets to what lies beyond them.

import livespec { Component, Restartable, Tester, Violation }
import random
import ./helpers/actor { Actor }
import ./helpers/dial { dial_model }
import ./helpers/kind { Kind }
import ./helpers/plain { Move, PlainModel }

// Picks its replies at random, and only gives them to a receive that waits.
data Dial {
  size: Int,
  replies: List<Text>,
  rng: random.Rng,
  // It answers "next" with "error" in its last state.
  is_faulty: Bool = true,
  // What it says before each reply to "next".
  preface: List<Text> = [],
  at: Int = 0,
  lines: Deque<Text> = Deque(),
}

Dial is Component<Text, Text> {
  fn send(edit self, input: Text) {
    is_next = input == "next"
    @at = if is_next { (@at + 1) % @size } else { 0 }
    if is_next {
      for line in @preface { @lines.push_back(line) }
    }

    reply = @replies[@rng.below(@replies.size)]
    @lines.push_back(if @is_faulty and is_next and @at == 0 { "error" } else { reply })
  }

  fn receive(edit self, patience: Duration) -> Text? {
    if patience > 0s { @lines.pop_front() } else { none }
  }
}

Dial is Restartable<Text, Text> {
  fn restart(edit self) {
    @at = 0
    @lines = Deque()
  }
}

test "a distant fault shows, though each request gets either of two replies" {
  seed = each(0..20)
  var tester = Tester.new(dial_model(40, ["ok0", "ok1"]), seed)
  var dial = Dial { size: 40, replies: ["ok0", "ok1"], rng: random.stream(seed, 1) }
  expect each(Kind.all).run(edit tester, edit dial, 100_000, 2s) fails Violation {
    observed: :output("error"),
    ..,
  }
}

test "both replies to each request are covered, if there's no fault" {
  seed = each(0..20)
  var tester = Tester.new(dial_model(40, ["ok0", "ok1"]), seed)
  var dial = Dial {
    size: 40,
    replies: ["ok0", "ok1"],
    rng: random.stream(seed, 1),
    is_faulty: false,
  }

  expect each(Kind.all).run(edit tester, edit dial, 100_000, 2s).definite.size == 240
}

test "a distant fault shows, though each reply on the way has a line that's modeled as a loop" {
  var model = dial_model(30, ["ok"])
  for at in 0..30 { model.output("{at}.next", "more", "{at}.next") }
  var tester = Tester.new(model, each(0..20))
  var dial = Dial { size: 30, replies: ["ok"], rng: random.new(0), preface: ["more"] }
  expect each(Kind.all).run(edit tester, edit dial, 100_000, 2s) fails Violation {
    observed: :output("error"),
    ..,
  }
}

const depth = 30

// States come in twins, 2n and 2n + 1, which are equally far from the end. In each, input 0 asks to
// go on and input 1 starts over. Each reply to input 0 is a random graph of lines, which may loop,
// and it may end in either twin. The last twins give output 3, and lead nowhere.
fn random_corridor(edit rng: random.Rng) -> List<Move> {
  var moves = List<Move>(), asked = 2 * depth + 2
  for state in 0..2 * depth {
    moves.push(Move { from: state, action: :input(0), to: asked })
    moves.push(Move { from: state, action: :input(1), to: 0 })
    lines = rng.between(1, 3)
    for line in asked..asked + lines {
      for output in 0..3 {
        to = if output == 0 and line + 1 < asked + lines {
          line + 1
        } else if output == 2 and rng.chance(0.5) {
          asked + rng.below(lines)
        } else {
          2 * (state / 2 + 1) + rng.below(2)
        }

        moves.push(Move { from: line, action: :output(output), to })
      }
    }

    asked += lines
  }

  for last in [2 * depth, 2 * depth + 1] {
    moves.push(Move { from: last, action: :output(3), to: last })
  }

  moves
}

// The seeds are fixed, since steering is a heuristic, and a long enough search would find bad luck.
test "however the replies on the way vary, a fault at the far end shows" {
  seed = each(0..20)
  var rng = random.new(seed)
  moves = random_corridor(edit rng)
  size = 1 + (moves.map(move => move.from).max() else 0)
  var tester = Tester.new(PlainModel { size, moves, excused: [] }.built(), seed)

  // The component never gives output 3, and may have no use for some other lines.
  unused = [3, each(1..=3)]
  real = moves.filter(move => not (move.action is :output(output) and unused.has(output)))
  var actor = Actor { model: PlainModel { size, moves: real, excused: [] }, rng }
  expect each(Kind.all).run(edit tester, edit actor, 20_000, 2s) fails Violation {
    observed: :silence,
    allowed: [:output(3)],
    ..,
  }
}
