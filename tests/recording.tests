import livespec { ForbiddenInput, Model, Tester, Violation }

// A coin buys tea, or is secretly kept by a jammed machine, which then only takes a kick.
fn tea_machine() -> Tester<Text, Text, Text> {
  var model = Model<Text, Text, Text>.new("idle")
  model.input("idle", "coin", "paid")
  model.input("idle", "kick", "idle")
  model.hidden("paid", "brewing")
  model.hidden("paid", "jammed")
  model.output("brewing", "tea", "idle")
  model.input("jammed", "kick", "refunding")
  model.output("refunding", "refund", "idle")
  Tester.new(model)
}

test "a wrong output fails with what was allowed, and changes nothing" {
  var tester = tea_machine()
  tester.record_input("coin")
  wrong = each("refund", "soup")
  expect tester.record_output(wrong) fails Violation {
    observed: :output(wrong),
    allowed: [:output("tea"), :silence],
    states: ["paid", "brewing", "jammed"],
    history: [:input("coin")],
  }

  expect tester.record_output("tea") succeeds
}

test "a silence that was allowed rules out a late output" {
  var tester = tea_machine()
  tester.record_input("coin")
  tester.record_silence()
  expect tester.possible_states() == ["jammed"]
  expect tester.record_output("tea") fails Violation { allowed: [:silence], .. }
}

test "silence fails where a response is owed" {
  var tester = tea_machine()
  tester.record_input("coin")
  tester.record_silence()
  tester.record_input("kick")
  expect tester.record_silence() fails Violation { allowed: [:output("refund")], .. }
}

test "an input is refused while some possible state wouldn't take it" {
  var tester = tea_machine()
  expect tester.record_input("card") fails ForbiddenInput { permitted: ["coin", "kick"], .. }
  tester.record_input("coin")
  expect tester.record_input("kick") fails ForbiddenInput { input: "kick", permitted: [] }
}

test "a component may speak unprompted, even after a silence" {
  var model = Model<Text, Text, Text>.new("idle")
  model.output("idle", "ping", "idle")
  model.allow_silence("idle")
  var tester = Tester.new(model)
  tester.record_silence()
  tester.record_output("ping")
  expect tester.allowed_responses() == [:output("ping"), :silence]
}

test "a merely possible transition turns out to be definite or untested" {
  var tester = tea_machine()
  tester.record_input("coin")
  expect tester.summary().definite.map(t => t.to) == ["paid"]
  expect tester.summary().possible.map(t => t.to) == ["brewing", "jammed"]

  tester.record_silence()
  expect tester.summary().definite.map(t => t.to) == ["paid", "jammed"]
  expect tester.summary().possible.is_empty() and tester.summary().untested.size == 5
}

test "a restart forgets the history, and keeps the coverage" {
  var tester = tea_machine()
  tester.record_input("coin")
  before = tester.summary()
  tester.record_restart()
  expect tester.history().is_empty() and tester.possible_states() == ["idle"]
  expect tester.summary() == before
}

test "the reports can be printed" {
  var tester = tea_machine(), reports = List<Text>()
  tester.record_input("coin")
  tester.record_output("soup") catch violation { reports.push("{violation}") }
  tester.record_input("kick") catch refusal { reports.push("{refusal}") }
  reports.push("{tester.summary()}")
  expect reports.join("\n") == """
    unexpected output soup; allowed: output tea, silence; possible states: paid, brewing, jammed; history: input coin
    not every possible state takes input kick (permitted: none)
    1 definite, 2 possible, 4 untested
      possible: paid -- hidden --> brewing
      possible: paid -- hidden --> jammed
      untested: idle -- input kick --> idle
      untested: brewing -- output tea --> idle
      untested: jammed -- input kick --> refunding (held back by brewing)
      untested: refunding -- output refund --> idle
    """
}

test "states, inputs and outputs are listed in the order that the model met them" {
  // That's neither their own order, nor the one in which the tester comes to them.
  var model = Model<Text, Text, Text>.new("start")
  model.output("last", "yes", "start")
  model.input("last", "push", "start")
  model.input("last", "pull", "start")
  model.output("middle", "no", "start")
  model.input("middle", "pull", "start")
  model.input("middle", "push", "start")
  model.hidden("middle", "last")
  model.hidden("start", "middle")
  tester = Tester.new(model)
  expect tester.possible_states() == ["start", "last", "middle"]
  expect tester.permitted_inputs() == ["push", "pull"]
  expect tester.allowed_responses() == [:output("yes"), :output("no")]
}
