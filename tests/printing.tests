// A line break or a tab in a state, an input or an output doesn't garble a report.

import livespec { Model, Tester, Violation }

test "a stray line ending can be seen in a violation, which holds it as it was given" {
  var model = Model<Text, Text, Text>.new("asked"), report = ""
  model.output("asked", "250 OK", "idle")
  var tester = Tester.new(model)
  expect tester.record_output("250 OK\r\n") fails Violation { observed: :output("250 OK\r\n"), .. }

  tester.record_output("250 OK\r\n") catch violation { report = "{violation}" }
  expect report
    == `unexpected output 250 OK\r\n; allowed: output 250 OK; possible states: asked; history: none`
}

data Reply { text: Text }

test "a record is first printed in Stet's own way" {
  var model = Model<Text, Text, Reply>.new("asked"), report = ""
  model.output("asked", Reply { text: "ok" }, "idle")
  var tester = Tester.new(model, each(0..20))
  tester.record_output(Reply { text: "ok\r\n" }) catch violation { report = "{violation}" }
  expect report
    == `unexpected output Reply { text: "ok\x0d\n" }; allowed: output Reply { text: "ok" }; possible states: asked; history: none`
}

// A piece of a value, and how a report shows it.
table Piece       | raw: Str | shown: Str {
  line_feed       | "\n"     | `\n`
  carriage_return | "\r"     | `\r`
  tab             | "\t"     | `\t`
  backslash       | `\`      | `\`
  letter          | "n"      | "n"
  quote           | "\""     | "\""
  space           | " "      | " "
  accent          | "é"      | "é"
  form_feed       | "\u{c}"  | "\u{c}"
}

test "every report shows each of its values on one line, and otherwise as it is" (
  pieces: List<Piece>,
) {
  raw = pieces.map(piece => piece.raw).join("")
  shown = pieces.map(piece => piece.shown).join("")

  var model = Model<Text, Text, Text>.new("a{raw}")
  model.input("a{raw}", "go{raw}", "b{raw}")
  model.output("b{raw}", "ok{raw}", "c{raw}")
  model.output("c{raw}", "bye{raw}", "a{raw}")
  model.hidden("c{raw}", "d{raw}")
  model.input("d{raw}", "stop{raw}", "a{raw}")

  var tester = Tester.new(model), reports = List<Text>()
  tester.record_input("no{raw}") catch refusal { reports.push("{refusal}") }
  tester.record_input("go{raw}")
  tester.record_output("ok{raw}")
  tester.record_output("odd{raw}") catch violation { reports.push("{violation}") }
  reports.push("{tester.summary()}")
  expect reports.join("\n") == """
    not every possible state takes input no{shown} (permitted: go{shown})
    unexpected output odd{shown}; allowed: output bye{shown}, silence; possible states: c{shown}, d{shown}; history: input go{shown}, output ok{shown}
    2 definite, 1 possible, 2 untested
      possible: c{shown} -- hidden --> d{shown}
      untested: c{shown} -- output bye{shown} --> a{shown}
      untested: d{shown} -- input stop{shown} --> a{shown} (held back by c{shown})
    """

  // The parts of a report can be printed too.
  expect "{tester.history()[0]}" == "input go{shown}"
    and "{tester.history()[1]}" == "output ok{shown}"
  expect "{tester.allowed_responses()[0]}" == "output bye{shown}"
  expect "{tester.summary().held_back[0]}"
    == "d{shown} -- input stop{shown} --> a{shown} (held back by c{shown})"
}
