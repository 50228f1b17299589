// A line break or a tab in a state, an input or an output doesn't garble a report.

import livespec { Model, Tester, Violation }

test "a stray line ending can be seen in a violation, which holds it as it was given" {
  var model = Model<Text, Text, Text>.new("asked"), report = ""
  model.output("asked", "250 OK", "idle")
  var tester = Tester.new(model)
  expect tester.record_output("250 OK\r\n") fails Violation { observed: :output("250 OK\r\n"), .. }

  tester.record_output("250 OK\r\n") catch violation { report = "{violation}" }
  expect report
    == `unexpected output 250 OK\r\n; allowed: output 250 OK; possible states: asked; history: none`
}
