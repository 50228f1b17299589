// Lets a Tester drive a component by itself.

part of livespec

// A connection to the component that's being tested.
pub trait Component<Input, Output> {
  type Failure

  send(edit self, input: Input) fails Self.Failure

  // Returns the oldest output that hasn't been received, or none if there isn't one within this
  // time, which may be 0s. None is judged as silence, so fail if the connection broke or the wait
  // was canceled.
  receive(edit self, patience: Duration) -> Output? fails Self.Failure
}

// Tests a component for this many steps, or until nothing more can happen, and returns the coverage
// so far. It fails with a Violation, or with the component's own failure. Patience is the longest
// that any response may take.
//
// It goes on when everything is covered, since a fault may only show on a later visit.
pub fn Tester.run<State, Input, Output, C: Component<Input, Output>>(
  edit self,
  edit component: C,
  steps: Size,
  patience: Duration,
) -> Summary<State, Input, Output> fails Violation<State, Input, Output> | C.Failure {
  for step in 1..=steps {
    // The last step listens, so that no input is left with its response unchecked.
    match if step == steps { Advice.listen } else { @guide.advise(@tracker) } {
      // An output that's already waiting came before the input, and has to be judged that way.
      :send(input) => if component.receive(0s) is some(output) {
        @record_output(output)
      } else {
        component.send(@model.inputs.key_at(input))
        @record_permitted_input(input)
      }
      :listen => if component.receive(patience) is some(output) {
        @record_output(output)
      } else {
        @record_silence()
      }
      :stop => break
    }
  }

  @summary()
}
