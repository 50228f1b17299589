// Lets a Tester restart a component as it drives it. When to do that is decided in pacer.stet.

part of livespec

// A Component that can be put back at its start.
pub trait Restartable<Input, Output>: Component<Input, Output> {
  type RestartFailure

  // Puts the component in the model's starting state, and drops any outputs that are waiting.
  restart(edit self) fails Self.RestartFailure
}

// Tests a component as `run` does, but restarts it when nothing more can happen, when it has waited
// for optional outputs with nothing to send, and now and then to get at transitions that aren't
// definitely covered. A restart is one step. It only ends early if nothing can happen after a
// restart either, or time is up.
//
// After a violation it makes at most this many tries, which each restart the component and play
// some of the failing history again, and then it fails with a report. The tries share the time
// limit, which a slow send or restart can overrun.
pub fn Tester.run_with_restarts<State, Input, Output, C: Restartable<Input, Output>>(
  edit self,
  edit component: C,
  steps: Size,
  patience: Duration,
  tries: Size,
  time_limit: Duration? = none,
) -> Summary<State, Input, Output>
    fails FailureReport<State, Input, Output> | C.Failure | C.RestartFailure uses Clock {
  spec start = (old @tracker).history.size

  claim if succeeds {
    result == @summary() and @tracker.history.size <= start + 2 * steps
  }

  claim if succeeds { @has_taken(steps, start) or time_limit is not none }
  claim if fails FailureReport(report) { @is_true(report) and report.tries <= tries }

  deadline = Deadline.after(time_limit)
  @run_sessions(edit component, steps, patience, deadline) catch problem {
    match problem {
      Violation(first) => fail @shorten(edit component, first, tries, patience, deadline)
      OutOfTime(_) => {}
      else => fail problem
    }
  }

  @summary()
}

// Since its history had the size start, a run has taken its steps, and collected what was owed.
spec fn Tester.has_taken(self, steps: Int, start: Int) -> Bool {
  taken = @tracker.history.size - start
  taken <= 2 * steps
    and (taken >= steps or choices.is_dead_after(@tracker.machine, []))
    and (taken == 2 * steps or not @may_be_owed_response() or @tracker.history.last() == :silence)
}

fn Tester.run_sessions<State, Input, Output, C: Restartable<Input, Output>>(
  edit self,
  edit component: C,
  steps: Size,
  patience: Duration,
  deadline: Deadline,
) fails Violation<State, Input, Output> | OutOfTime | C.Failure | C.RestartFailure {
  spec start = (old @tracker).history.size

  claim @tracker.history.size <= start + 2 * steps
  claim if succeeds { @has_taken(steps, start) }
  claim if fails OutOfTime(_) { deadline.end is not none }
  claim if fails Violation(violation) { @has_just_met(violation) }

  // If nothing can happen after a restart either, this is just a run.
  if choices.is_dead_end(Tracker.new(@tracker.machine)) {
    return @take_steps(edit component, steps, patience, deadline)
  }

  reachable = @pacer.session.count_reachable(@tracker.machine)

  // After its steps it collects what's owed, as `run` does, and those listens count too.
  for step in 0..2 * steps {
    invariant @tracker.history.size == start + step

    if step >= steps and not choices.awaits_response(@tracker) { break }
    run = Run { step, steps, reachable, is_hurried: deadline.is_within(patience) }
    match @pacer.choose(@tracker, edit @guide, run) {
      :send(input) => @offer(edit component, input, deadline)
      :listen => @listen_and_count(edit component, patience, deadline)
      :restart => @restart(edit component, deadline)
      :look_or_restart => if not @hear_waiting(edit component, deadline) {
        @restart(edit component, deadline)
      }
    }
  }
}

// Makes one of the listens that a restart has to wait for.
fn Tester.listen_and_count<State, Input, Output, C: Component<Input, Output>>(
  edit self,
  edit component: C,
  patience: Duration,
  deadline: Deadline,
) fails Violation<State, Input, Output> | OutOfTime | C.Failure {
  claim @tracker.history.size == (old @tracker).history.size + Int(succeeds)
  claim if fails OutOfTime(_) { deadline.end is not none }
  claim if fails Violation(violation) { @has_just_met(violation) }

  was_awaited = choices.awaits_response(@tracker)
  @listen(edit component, patience, deadline)
  @pacer.listens.add(was_awaited)
}

fn Tester.restart<State, Input, Output, C: Restartable<Input, Output>>(
  edit self,
  edit component: C,
  deadline: Deadline,
) fails OutOfTime | C.RestartFailure {
  proved require may_restart(@tracker)
  claim if fails {
    identical(self, old self)
  } else {
    @tracker.history == old @tracker.history + [:restart]
  }

  claim if fails OutOfTime(_) { deadline.end is not none }

  deadline.check()
  component.restart()
  @guide.abandon_route(@tracker)
  @record_restart()
  @pacer.session.begin_next(@tracker, edit @guide)
}
