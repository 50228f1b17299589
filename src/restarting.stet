// Lets a Tester restart a component as it drives it.

part of livespec

// A Component that can be put back at its start.
pub trait Restartable<Input, Output>: Component<Input, Output> {
  type RestartFailure

  // Puts the component in the model's starting state, and drops any outputs that are waiting.
  restart(edit self) fails Self.RestartFailure
}

// Tests a component as `run` does, but restarts it when nothing more can happen. A restart is one
// step. It only ends early if nothing can happen after a restart either.
pub fn Tester.run_with_restarts<State, Input, Output, C: Restartable<Input, Output>>(
  edit self,
  edit component: C,
  steps: Size,
  patience: Duration,
) -> Summary<State, Input, Output>
    fails Violation<State, Input, Output> | C.Failure | C.RestartFailure {
  is_start_dead = choices.is_dead_end(Tracker.new(@tracker.machine))
  for step in 0..steps {
    match if step == steps - 1 { Advice.listen } else { @guide.advise(@tracker) } {
      :send(input) => @offer(edit component, input)
      :listen => @listen(edit component, patience)
      :stop => if is_start_dead { break } else { @restart(edit component) }
    }
  }

  @collect(edit component, steps, patience)
  @summary()
}

fn Tester.restart<State, Input, Output, C: Restartable<Input, Output>>(edit self, edit component: C)
    fails C.RestartFailure {
  component.restart()
  @record_restart()
}
