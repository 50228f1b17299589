// Whichever legal replies the component picks, the tester gets to what lies beyond them.

import livespec { Component, Restartable, Tester, Violation }
import random
import ./kind { Kind }
import ./server { Protocol, add_request }

// In each state, "next" leads to the next one and "clear" to the first, with any of these replies.
fn dial_model(size: Int, replies: [Str]) -> Protocol {
  var model = Protocol.new("0")
  for at in 0..size {
    for (input, to) in [("next", (at + 1) % size), ("clear", 0)] {
      for reply in replies { add_request(edit model, "{at}", input, ["{reply} {to}"]) }
    }
  }

  model
}

// Picks its replies at random, and only gives them to a receive that waits.
data Dial {
  size: Int,
  replies: List<Text>,
  rng: random.Rng,
  // It answers "next" with "error" in its last state.
  is_faulty: Bool = true,
  // What it says before each reply to "next".
  preface: List<Text> = [],
  at: Int = 0,
  lines: Deque<Text> = Deque(),
}

Dial is Component<Text, Text> {
  fn send(edit self, input: Text) {
    is_next = input == "next"
    @at = if is_next { (@at + 1) % @size } else { 0 }
    if is_next {
      for line in @preface { @lines.push_back(line) }
    }

    reply = @replies[@rng.below(@replies.size)]
    @lines.push_back(if @is_faulty and is_next and @at == 0 { "error" } else { reply })
  }

  fn receive(edit self, patience: Duration) -> Text? {
    if patience > 0s { @lines.pop_front() } else { none }
  }
}

Dial is Restartable<Text, Text> {
  fn restart(edit self) {
    @at = 0
    @lines = Deque()
  }
}

test "a distant fault shows, though each request gets either of two replies" {
  seed = each(0..20)
  var tester = Tester.new(dial_model(40, ["ok0", "ok1"]), seed)
  var dial = Dial { size: 40, replies: ["ok0", "ok1"], rng: random.stream(seed, 1) }
  expect each(Kind.all).run(edit tester, edit dial, 100_000, 2s) fails Violation {
    observed: :output("error"),
    ..,
  }
}

test "both replies to each request are covered, if there's no fault" {
  seed = each(0..20)
  var tester = Tester.new(dial_model(40, ["ok0", "ok1"]), seed)
  var dial = Dial {
    size: 40,
    replies: ["ok0", "ok1"],
    rng: random.stream(seed, 1),
    is_faulty: false,
  }

  expect each(Kind.all).run(edit tester, edit dial, 100_000, 2s).definite.size == 240
}

test "a distant fault shows, though each reply on the way has a line that's modeled as a loop" {
  var model = dial_model(30, ["ok"])
  for at in 0..30 { model.output("{at}.next", "more", "{at}.next") }
  var tester = Tester.new(model, each(0..20))
  var dial = Dial { size: 30, replies: ["ok"], rng: random.new(0), preface: ["more"] }
  expect each(Kind.all).run(edit tester, edit dial, 100_000, 2s) fails Violation {
    observed: :output("error"),
    ..,
  }
}
