import livespec { Model, Transition }

test "a model lists its transitions in order, and each one once" {
  var model = Model<Text, Text, Int>.new("idle")
  model.input("idle", "ask", "busy")
  model.hidden("busy", "ready")
  model.input("idle", "ask", "busy")
  model.output("ready", 42, "idle")
  expect model.transitions() == [
    Transition { from: "idle", action: :input("ask"), to: "busy" },
    Transition { from: "busy", action: :hidden, to: "ready" },
    Transition { from: "ready", action: :output(42), to: "idle" },
  ]
}

test "exploring describes each state that can be reached, once" {
  var described = List<Int>()
  counter = Model<Int, Text, Text>.explore(0, (edit model, count) => {
    described.push(count)
    if count < 6 { model.input(count, "add", count + 2) }
    model.input(count, "clear", 0)
  })

  expect described == [0, 2, 4, 6] and counter.transitions().size == 7
}

data TooLarge { state: Int }

test "a description can give up" {
  expect Model<Int, Text, Text>.explore(0, (edit model, count) => {
    if count == 9 { fail TooLarge { state: count } }
    model.hidden(count, count + 1)
  }) fails TooLarge { state: 9 }
}
