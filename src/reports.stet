// What a Tester reports.

part of livespec

pub type Response<Output> = output(Output) | silence
pub type Event<Input, Output> = input(Input) | output(Output) | silence

// The component did something that no possible state permits.
pub data Violation<State, Input, Output> {
  observed: Response<Output>,
  allowed: List<Response<Output>>,
  // The states that were possible just before.
  states: List<State>,
  // What was accepted before, since the last restart.
  history: List<Event<Input, Output>>,
}

// A restarting run met a violation, and then tried to bring it about again in fewer events.
pub data FailureReport<State, Input, Output> {
  first: Violation<State, Input, Output>,
  // Of the first and the repeats, the earliest with the fewest events. A shorter one may exist.
  shortest: Violation<State, Input, Output>,
  // How many tries were begun.
  tries: Size,
  // How many of them ended in a violation with the same observed response as the first.
  repeats: Size,
}

// The model doesn't say what every possible state does with this input, so nothing after it could
// be judged. That's a mistake in the test, and not in the component.
pub data ForbiddenInput<Input> { input: Input, permitted: List<Input> }

// An untested transition on an input. Its first state was possible at some moments, and the input
// was withheld at every one of them.
pub data HeldBack<State, Input, Output> {
  transition: Transition<State, Input, Output>,
  // The possible states that didn't take the input at the first of those moments. If they all took
  // it, these are the ones that owed a response.
  by: List<State>,
}

// Each of the model's transitions is in one of the first three lists. An explanation is a path
// through the model that accounts for everything that was recorded.
pub data Summary<State, Input, Output> {
  // Every explanation uses these.
  definite: List<Transition<State, Input, Output>>,
  // Some explanations use these, and some don't. Later events may move one to either other list.
  possible: List<Transition<State, Input, Output>>,
  // No explanation uses these.
  untested: List<Transition<State, Input, Output>>,
  // These are untested too, and the tester was never free to try them.
  held_back: List<HeldBack<State, Input, Output>> = [],
}

Response<Output: Shown> is Shown {
  fn text(self) -> Text {
    match self {
      :output(output) => "output {escaped(output)}"
      :silence => "silence"
    }
  }
}

Event<Input: Shown, Output: Shown> is Shown {
  fn text(self) -> Text {
    match self {
      :input(input) => "input {escaped(input)}"
      :output(output) => "output {escaped(output)}"
      :silence => "silence"
    }
  }
}

Transition<State: Shown, Input: Shown, Output: Shown> is Shown {
  fn text(self) -> Text {
    action = match @action {
      :input(input) => "input {escaped(input)}"
      :output(output) => "output {escaped(output)}"
      :hidden => "hidden"
    }

    "{escaped(@from)} -- {action} --> {escaped(@to)}"
  }
}

HeldBack<State: Shown, Input: Shown, Output: Shown> is Shown {
  fn text(self) -> Text { "{@transition} (held back by {listed(@by)})" }
}

// It's one line, since the log of an uncaught failure would escape line breaks.
Violation<State: Shown, Input: Shown, Output: Shown> is Shown {
  fn text(self) -> Text {
    "unexpected {@observed}; allowed: {listed(@allowed)}; "
      + "possible states: {listed(@states)}; history: {listed(@history)}"
  }
}

FailureReport<State: Shown, Input: Shown, Output: Shown> is Shown {
  fn text(self) -> Text {
    "{@shortest}; events at first: {@first.history.size}; tries: {@tries}; repeats: {@repeats}"
  }
}

ForbiddenInput<Input: Shown> is Shown {
  fn text(self) -> Text {
    "not every possible state takes input {escaped(@input)} (permitted: {listed(@permitted)})"
  }
}

// The totals, and a line for each transition that isn't definitely covered.
Summary<State: Shown + Key + Copy, Input: Shown + Key + Copy, Output: Shown + Key + Copy> is Shown {
  fn text(self) -> Text {
    var text = "{@definite.size} definite, {@possible.size} possible, {@untested.size} untested"
    for transition in @possible { text.add("\n  possible: {transition}") }
    held_lines = Map.of(@held_back, held => (held.transition, "{held}"))
    for transition in @untested {
      line = held_lines.get(transition) else "{transition}"
      text.add("\n  untested: {line}")
    }

    text
  }
}

fn listed<T: Shown>(items: [T]) -> Text {
  if items.is_empty() { "none" } else { items.map(item => escaped(item)).join(", ") }
}

// Backslashes are left alone, so it does no harm to escape a text twice.
fn escaped<T: Shown>(value: T) -> Text {
  "{value}".replace("\n", `\n`).replace("\r", `\r`).replace("\t", `\t`)
}
