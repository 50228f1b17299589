import livespec { Model, Step, Tester }
import random
import ./helpers/parrot { Parrot }
import ./helpers/plain { Move, random_model }

type Subject = Tester<Int, Int, Int>

// The component gives the first output that it may, or none if it's shy. A :stop restarts it.
fn take_step(edit tester: Subject, step: Step<Int>, is_shy: Bool = false) {
  match step {
    :send(input) => tester.record_input(input)
    :listen => if not is_shy and tester.allowed_responses()[0] is :output(output) {
      tester.record_output(output)
    } else {
      tester.record_silence()
    }
    :stop => tester.record_restart()
  }
}

// Follows the tester's advice until it has covered this many transitions, and counts the steps.
fn steps_to_cover(edit tester: Subject, count: Int, is_shy: Bool = false) -> Int {
  for step in 0..5000 {
    if tester.summary().definite.size >= count { return step }
    take_step(edit tester, tester.next_step(), is_shy)
  }

  panic("it never got to {tester.summary().untested}")
}

// Each digit has one right input of three, and a wrong one starts over. A random walk would take
// about 3^digits steps to open it.
fn lock(digits: Int) -> Model<Int, Int, Int> {
  Model<Int, Int, Int>.explore(0, (edit model, at) => {
    for input in 0..3 {
      model.input(at, input, if input == at % 3 and at < digits { at + 1 } else { 0 })
    }
  })
}

test "it opens a lock that chance never would" {
  var tester = Tester.new(lock(15), each(0..3))

  // There are 48 transitions and 16 silences, and at most 15 steps lead to each.
  expect steps_to_cover(edit tester, 48) <= 400
}

test "responses that never come don't keep it from the far end" {
  var model = lock(15)
  model.input(0, 9, -1)
  for output in 0..10 { model.output(-1, output, 0) }
  var tester = Tester.new(model, each(0..3))
  expect steps_to_cover(edit tester, 50) <= 800
  expect tester.summary().untested.size == 9
}

test "branches that can never be told apart don't keep it from the far end" {
  var model = lock(15)
  for twin in [-1, -2] {
    model.input(0, 9, twin)
    model.hidden(twin, 0)
  }

  var tester = Tester.new(model, each(0..3))
  expect steps_to_cover(edit tester, 48) <= 800
  expect tester.summary().possible.size == 4
}

test "it listens to find out whether an input is safe" {
  var model = Model<Int, Int, Int>.new(0)
  model.input(0, 0, 1)
  model.input(0, 0, 2)
  model.output(1, 0, 0)
  model.input(2, 1, 0)
  var tester = Tester.new(model, each(0..3))
  expect steps_to_cover(edit tester, 2, is_shy: true) <= 4
}

test "it stops at a dead end, and takes another branch after a restart" {
  var model = Model<Int, Int, Int>.new(0)
  for branch in 1..=5 { model.input(0, branch, branch) }
  var tester = Tester.new(model, each(0..3))
  expect steps_to_cover(edit tester, 5) <= 14
}

test "unprompted outputs don't put it off its route" {
  var model = lock(15)
  for at in 0..=15 {
    model.output(at, 0, at)
    model.allow_silence(at)
  }

  var tester = Tester.new(model, each(0..3))
  for _ in 0..400 {
    _ = tester.next_step()
    tester.record_output(0)
    match tester.next_step() {
      :send(input) => tester.record_input(input)
      :listen | :stop => tester.record_silence()
    }
  }

  expect tester.summary().definite.size == 64
}

// The seeds are fixed, since steering is a heuristic, and a long enough search would find bad luck.
test "it covers whatever a short random walk does, though the component never varies" {
  for seed in 0..100 {
    var rng = random.new(seed)
    model = random_model(edit rng).built()
    var guided = Tester.new(model, seed), walker = Tester.new(model)
    for step in 1..=1000 {
      take_step(edit guided, if step % 20 == 0 { :stop } else { guided.next_step() })
    }

    for step in 1..=60 {
      options = walker.permitted_inputs().map(input => Step<Int>.send(input)) + [:listen]
      take_step(edit walker, if step % 20 == 0 { :stop } else { options[rng.below(options.size)] })
    }

    covered = guided.summary().definite
    expect (seed, walker.summary().definite.filter(move => not covered.has(move))) == (seed, [])
  }
}

test "without interrupts, it listens first if any possible state owes a response" {
  // An input leads to state 1, which owes an output, or to state 2, which doesn't.
  var model = Model<Int, Int, Int>.new(0)
  for state in [1, 2] {
    model.input(0, 0, state)
    model.input(state, 1, 0)
  }

  model.output(1, 0, 0)
  var tester = Tester.new(model, each(0..10), interrupts: false)
  for _ in 0..10 {
    tester.record_input(0)
    expect tester.next_step() == :listen
    tester.record_silence()
    expect tester.next_step() == :send(1)
    tester.record_input(1)
  }
}

test "it listens for a stray output before it stops, on every visit to a dead end" {
  var model = Model<Int, Int, Int>.new(0)
  model.input(0, 0, 1)
  var tester = Tester.new(model, each(0..3))
  for _ in 0..3 {
    tester.record_input(0)
    expect tester.next_step() == :listen
    tester.record_silence()
    expect tester.next_step() == :stop
    tester.record_restart()
  }
}

test "it listens once in each state that may be silent" {
  var tester = Tester.new(lock(5), each(0..3)), listened_in = List<Int>()
  for _ in 0..200 {
    step = tester.next_step()
    if step is :listen { listened_in.extend(tester.possible_states()) }
    take_step(edit tester, step)
  }

  expect listened_in.sorted() == [0, 1, 2, 3, 4, 5]
}

fn first_steps(seed: Int) -> List<Step<Int>> {
  var tester = Tester.new(lock(5), seed), steps = List<Step<Int>>()
  for _ in 0..30 {
    step = tester.next_step()
    take_step(edit tester, step)
    steps.push(step)
  }

  steps
}

test "the same seed gives the same choices" (seed: Int) {
  expect first_steps(seed) == first_steps(seed)
}

test "different seeds give different choices" {
  expect Set.of(List.filled_by(10, first_steps)).size == 10
}

test "without interrupts, one silence is enough, though a response may be owed later" {
  var model = Model<Int, Int, Int>.new(0)
  model.allow_silence(0)
  model.hidden(0, 1)
  model.output(1, 0, 0)
  for state in [0, 1] { model.input(state, 0, 2) }
  var tester = Tester.new(model, each(0..3), interrupts: false)
  for _ in 0..20 { take_step(edit tester, tester.next_step(), is_shy: true) }
  expect tester.summary().possible.any(move => move.action == :input(0))
}

test "it takes the long way round a response that never comes" {
  // The shortcut to the far end of the lock is an output that the component never gives.
  var model = lock(15)
  model.output(0, 0, 15)
  model.allow_silence(0)
  for input in 3..13 { model.input(15, input, 0) }
  var tester = Tester.new(model, each(0..3))
  expect steps_to_cover(edit tester, 58, is_shy: true) <= 1500
}

test "it comes back to a transition that's merely possible" {
  // Input 9 has two outcomes, which only an output tells apart. Inputs 7 and 8 lead to the same
  // states, so nothing else draws the tester back there.
  var model = lock(15)
  for twin in [-1, -2] {
    model.input(15, 9, twin)
    model.input(twin, 0, 0)
  }

  model.output(-1, 0, 0)
  model.input(0, 8, -1)
  model.input(0, 7, -2)

  // It's first taken in a way that hides the outcome.
  var tester = Tester.new(model, each(0..3))
  for at in 0..15 { tester.record_input(at % 3) }
  tester.record_input(9)
  tester.record_input(0)
  move = Move { from: 15, action: :input(9), to: -1 }
  expect tester.summary().possible.has(move)

  for _ in 0..1500 { take_step(edit tester, tester.next_step()) }
  expect tester.summary().definite.has(move)
}

test "once everything is covered, it goes on with every input" {
  var tester = Tester.new(lock(1), each(0..3)), sent = Set<Int>()
  for _ in 0..50 { take_step(edit tester, tester.next_step()) }
  expect tester.summary().definite.size == 6
  for _ in 0..50 {
    step = tester.next_step()
    if step is :send(input) { sent.add(input) }
    take_step(edit tester, step)
  }

  expect sent == Set.of([0, 1, 2])
}

test "it follows a hidden move with something that only its far end allows" {
  var model = Model<Text, Text, Text>.new("home")
  model.input("home", "go", "a")
  model.input("home", "direct", "b")
  model.hidden("a", "b")
  model.input("b", "probe", "home")
  for state in ["a", "b"] {
    for number in 0..50 { model.input(state, "n{number}", "home") }
  }

  var tester = Tester.new(model, each(0..40)), silent = Parrot {}
  expect tester.run(edit silent, 200, 1s).definite.any(move => move.action is :hidden)
}
