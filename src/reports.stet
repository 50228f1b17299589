// What a Tester reports.

part of livespec

pub type Response<Output> = output(Output) | silence
pub type Event<Input, Output> = input(Input) | output(Output) | silence

// The component did something that no possible state permits.
pub data Violation<State, Input, Output> {
  observed: Response<Output>,
  allowed: List<Response<Output>>,
  // The states that were possible just before.
  states: List<State>,
  // What was accepted before, since the last restart.
  history: List<Event<Input, Output>>,
}

// The model doesn't say what every possible state does with this input, so nothing after it could
// be judged. That's a mistake in the test, and not in the component.
pub data ForbiddenInput<Input> { input: Input, permitted: List<Input> }

// Each of the model's transitions is in one of these lists. An explanation is a path through the
// model that accounts for everything that was recorded.
pub data Summary<State, Input, Output> {
  // Every explanation uses these.
  definite: List<Transition<State, Input, Output>>,
  // Some explanations use these, and some don't. Later events may move one to either other list.
  possible: List<Transition<State, Input, Output>>,
  // No explanation uses these.
  untested: List<Transition<State, Input, Output>>,
}
