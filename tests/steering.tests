import livespec { Model, Tester }

type Subject = Tester<Int, Int, Int>

// Follows the tester's advice until it has covered this many transitions, and returns how many
// steps that took. Whenever it listens, respond says what the component does.
fn steps_to_cover(edit tester: Subject, count: Int, respond: fn(Subject) -> Int?) -> Int {
  for step in 0..5000 {
    if tester.summary().definite.size >= count { return step }
    match tester.next_step() {
      :send(input) => tester.record_input(input)
      :listen => if respond(tester) is some(output) {
        tester.record_output(output)
      } else {
        tester.record_silence()
      }
      :stop => tester.record_restart()
    }
  }

  panic("it never got to {tester.summary().untested}")
}

// A component that always gives the first output that it may.
fn first_output(tester: Subject) -> Int? {
  if tester.allowed_responses()[0] is :output(output) { output } else { none }
}

// Each digit has one right input of three, and a wrong one starts over. A random walk would take
// about 3^digits steps to open it.
fn lock(digits: Int) -> Model<Int, Int, Int> {
  Model<Int, Int, Int>.explore(0, (edit model, at) => {
    for input in 0..3 {
      model.input(at, input, if input == at % 3 and at < digits { at + 1 } else { 0 })
    }
  })
}

test "it opens a lock that chance never would" {
  var tester = Tester.new(lock(15), each(0..3))

  // There are 48 transitions and 16 silences, and at most 15 steps lead to each.
  expect steps_to_cover(edit tester, 48, first_output) <= 400
}

test "responses that never come don't keep it from the far end" {
  var model = lock(15)
  model.input(0, 9, -1)
  for output in 0..10 { model.output(-1, output, 0) }
  var tester = Tester.new(model, each(0..3))
  expect steps_to_cover(edit tester, 50, first_output) <= 800
  expect tester.summary().untested.size == 9
}

test "branches that can never be told apart don't keep it from the far end" {
  var model = lock(15)
  for twin in [-1, -2] {
    model.input(0, 9, twin)
    model.hidden(twin, 0)
  }

  var tester = Tester.new(model, each(0..3))
  expect steps_to_cover(edit tester, 48, first_output) <= 800
  expect tester.summary().possible.size == 4
}

test "it listens to find out whether an input is safe" {
  var model = Model<Int, Int, Int>.new(0)
  model.input(0, 0, 1)
  model.input(0, 0, 2)
  model.output(1, 0, 0)
  model.input(2, 1, 0)
  var tester = Tester.new(model, each(0..3))
  expect steps_to_cover(edit tester, 2, _ => none) <= 4
}

test "it stops at a dead end, and takes another branch after a restart" {
  var model = Model<Int, Int, Int>.new(0)
  for branch in 1..=5 { model.input(0, branch, branch) }
  var tester = Tester.new(model, each(0..3))
  expect steps_to_cover(edit tester, 5, first_output) <= 14
}

test "unprompted outputs don't put it off its route" {
  var model = lock(15)
  for at in 0..=15 {
    model.output(at, 0, at)
    model.allow_silence(at)
  }

  var tester = Tester.new(model, each(0..3))
  for _ in 0..400 {
    _ = tester.next_step()
    tester.record_output(0)
    match tester.next_step() {
      :send(input) => tester.record_input(input)
      :listen | :stop => tester.record_silence()
    }
  }

  expect tester.summary().definite.size == 64
}
