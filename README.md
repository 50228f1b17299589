# livespec
A Stet package that tests a running component against a model that permits several responses. You describe the inputs, outputs and hidden moves, and relay what the component does. The tester keeps every model state that's still possible, and picks inputs that lead to untested transitions. You get a failure with the responses that were allowed, or a summary of definite and merely possible coverage.

Add it to your program with `stet add DIR you/livespec`, where DIR is this folder.

```stet
import you/livespec { Component, Model, Tester }

type Kettle { replies: Deque<Text> = Deque() }

// This stands in for a connection to the real thing.
Kettle is Component<Text, Text> {
  fn send(edit self, _input: Text) { @replies.push_back("boiled") }

  // Return none only if nothing comes within this time.
  fn receive(edit self, _patience: Duration) -> Text? { @replies.pop_front() }
}

fn main() {
  var model = Model<Text, Text, Text>.new("off")
  model.input("off", "press", "heating")
  model.output("heating", "empty", "off")
  model.hidden("heating", "hot")
  model.output("hot", "boiled", "off")

  var tester = Tester.new(model), kettle = Kettle {}
  summary = tester.run(edit kettle, steps: 100, patience: 2s)
  Console.print("{summary}")
}
```
```text
3 definite, 0 possible, 1 untested
  untested: heating -- output empty --> off
```
If the kettle never answered, `run` would fail with a `Violation`. It holds what was `observed`, the responses that were `allowed`, the `states` that were possible and the `history`. demo/main.stet shows one, and has a component that speaks unprompted.

## Describing a model
States, inputs and outputs can be of any types that can be a Map's keys. Outputs are compared with `==`, so leave out timestamps and the like before you relay one.

| Call | What it says |
|-|-|
| `Model.new(start)` | The component begins in this state. |
| `input(from, input, to)` | It may be sent this input. |
| `output(from, output, to)` | It may give this output, and owes a response. |
| `hidden(from, to)` | It may move on unseen. If `to` owes a response, so does `from`. |
| `allow_silence(state)` | It owes nothing here, so its outputs are optional. |
| `Model.explore(start, (edit model, state) => …)` | Your function makes those calls for each state that's reached. There have to be finitely many. |

## Testing
| Call | What it does |
|-|-|
| `Tester.new(model, seed: 0, interrupts: true)` | Starts a test. The same seed and events give the same choices. |
| `run(edit component, steps, patience)` | Drives a `Component`, and returns the summary. It stops early only if nothing more can happen. |
| `next_step()` | For a loop of your own: suggests `:send(input)`, `:listen` or `:stop`. |
| `record_input(input)` | Fails with `ForbiddenInput` unless every possible state takes the input. |
| `record_output(output)`, `record_silence()` | Fail with a `Violation` unless some possible state allows it. |
| `record_restart()` | Says that you've put the component back at its start. Coverage is kept. |
| `summary()` | Sorts the transitions into `definite`, `possible` and `untested`. |
| `possible_states()`, `permitted_inputs()`, `allowed_responses()`, `history()` | Say where the test stands. |

**Record events in the order that the component saw them.** `run` reads any output that's waiting before it sends. But over a pipe or a network, an output can cross an input on the way. Either allow for that in the model, or pass `interrupts: false`, which holds inputs back while a response may be owed. An unprompted output that crosses an input always needs the model to allow for it.

Each possible state keeps about two bits for each transition and state of the model, and each step copies them. With 120,000 transitions and one possible state, a step takes about 10 µs, or more once the untested transitions are few and far away. With 8,000 transitions and some thousand possible states, it takes about 2 ms.

## What's proved
An *explanation* is a path through the model that accounts for everything that was recorded.
- An output is rejected exactly when no state at the end of an explanation permits it.
- Silence fails exactly when every such state owes a response.
- A rejected output or silence changes nothing, and an accepted one is added to the history.
- A transition is listed as definite exactly when every explanation uses it. Otherwise it's listed as possible if some explanation does, and as untested if none does.

These hold for calls that return. The tracking works on numbers that stand for your values, and is proved for any model. The `Tester` methods around it are proved for models of Ints.

The rest is only tested: turning your values into numbers and back, recording inputs and restarts, which inputs are permitted, what a `Violation` lists, the steering and `run`. The tests compare the verdicts with a search through every explanation on random models, and run the tester against components that are correct or faulty. Steering is a heuristic, and doesn't promise to cover all that could be covered.
