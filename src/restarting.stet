// Lets a Tester restart a component as it drives it.

part of livespec

// A Component that can be put back at its start.
pub trait Restartable<Input, Output>: Component<Input, Output> {
  type RestartFailure

  // Puts the component in the model's starting state, and drops any outputs that are waiting.
  restart(edit self) fails Self.RestartFailure
}

// Tests a component as `run` does, but restarts it when nothing more can happen, and now and then
// to get at transitions that aren't definitely covered. A restart is one step. It only ends early
// if nothing can happen after a restart either.
//
// After a violation it makes at most this many tries, which each restart the component and play
// some of the failing history again, and then it fails with a report.
pub fn Tester.run_with_restarts<State, Input, Output, C: Restartable<Input, Output>>(
  edit self,
  edit component: C,
  steps: Size,
  patience: Duration,
  tries: Size,
) -> Summary<State, Input, Output>
    fails FailureReport<State, Input, Output> | C.Failure | C.RestartFailure {
  @run_sessions(edit component, steps, patience) catch Violation(first) {
    fail @shorten(edit component, first, tries, patience)
  }

  @summary()
}

fn Tester.run_sessions<State, Input, Output, C: Restartable<Input, Output>>(
  edit self,
  edit component: C,
  steps: Size,
  patience: Duration,
) fails Violation<State, Input, Output> | C.Failure | C.RestartFailure {
  is_start_dead = choices.is_dead_end(Tracker.new(@tracker.machine))
  goal = if is_start_dead { 0 } else { @pacer.count_reachable(@tracker.machine) }

  // How often this run has listened since the last input or restart, and whether its last step was
  // a listen with no response awaited.
  var listens = 0, has_lingered = false
  for step in 0..steps {
    advice = if step == steps - 1 {
      Advice.listen
    } else if @pacer.is_due(@tracker, @guide, goal) {
      if @has_heard_enough(listens, has_lingered) { :stop } else { :listen }
    } else {
      @guide.advise(@tracker)
    }

    @guide.note_finished(@tracker)
    has_lingered = advice is :listen and not choices.awaits_response(@tracker)
    match advice {
      :send(input) => @offer(edit component, input)
      :listen => {
        @listen(edit component, patience)
        listens += 1
      }
      :stop => if is_start_dead { break } else { @restart(edit component) }
    }

    if @tracker.history.last() is some(:input(_) | :restart) { listens = 0 }
  }

  @collect(edit component, steps, patience)
}

// A restart mustn't hide a missing response, or drop a stray one unheard. A model may always owe a
// response, so there's a limit.
fn Tester.has_heard_enough(self, listens: Size, has_lingered: Bool) -> Bool {
  @tracker.history.last() == :silence
    or (has_lingered and not choices.awaits_response(@tracker))
    or listens >= @model.states.size
}

fn Tester.restart<State, Input, Output, C: Restartable<Input, Output>>(edit self, edit component: C)
    fails C.RestartFailure {
  component.restart()
  @guide.abandon_route(@tracker)
  @record_restart()
  @pacer.begin_session(@tracker, edit @guide)
}
