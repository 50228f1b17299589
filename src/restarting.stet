// Lets a Tester restart a component as it drives it.

part of livespec

// A Component that can be put back at its start.
pub trait Restartable<Input, Output>: Component<Input, Output> {
  type RestartFailure

  // Puts the component in the model's starting state, and drops any outputs that are waiting.
  restart(edit self) fails Self.RestartFailure
}

// Tests a component as `run` does, but restarts it when nothing more can happen, when it has waited
// for optional outputs with nothing to send, and now and then to get at transitions that aren't
// definitely covered. A restart is one step. It only ends early if nothing can happen after a
// restart either, or time is up.
//
// After a violation it makes at most this many tries, which each restart the component and play
// some of the failing history again, and then it fails with a report. The tries share the time
// limit, which a slow send or restart can overrun.
pub fn Tester.run_with_restarts<State, Input, Output, C: Restartable<Input, Output>>(
  edit self,
  edit component: C,
  steps: Size,
  patience: Duration,
  tries: Size,
  time_limit: Duration? = none,
) -> Summary<State, Input, Output>
    fails FailureReport<State, Input, Output> | C.Failure | C.RestartFailure uses Clock {
  spec start = (old @tracker).history.size

  claim if succeeds {
    result == @summary() and @tracker.history.size <= start + 2 * steps
  }

  claim if succeeds { @has_taken(steps, start) or time_limit is not none }
  claim if fails FailureReport(report) { @is_true(report) and report.tries <= tries }

  deadline = Deadline.after(time_limit)
  @run_sessions(edit component, steps, patience, deadline) catch problem {
    match problem {
      Violation(first) => fail @shorten(edit component, first, tries, patience, deadline)
      OutOfTime(_) => {}
      else => fail problem
    }
  }

  @summary()
}

// Since its history had the size start, a run has taken its steps, and collected what was owed.
spec fn Tester.has_taken(self, steps: Int, start: Int) -> Bool {
  taken = @tracker.history.size - start
  taken <= 2 * steps
    and (taken >= steps or choices.is_dead_after(@tracker.machine, []))
    and (taken == 2 * steps or not @may_be_owed_response() or @tracker.history.last() == :silence)
}

fn Tester.run_sessions<State, Input, Output, C: Restartable<Input, Output>>(
  edit self,
  edit component: C,
  steps: Size,
  patience: Duration,
  deadline: Deadline,
) fails Violation<State, Input, Output> | OutOfTime | C.Failure | C.RestartFailure {
  spec start = (old @tracker).history.size

  claim @tracker.history.size <= start + 2 * steps
  claim if succeeds { @has_taken(steps, start) }
  claim if fails OutOfTime(_) { deadline.end is not none }
  claim if fails Violation(violation) { @has_just_met(violation) }

  is_start_dead = choices.is_dead_end(Tracker.new(@tracker.machine))
  goal = if is_start_dead { 0 } else { @pacer.session.count_reachable(@tracker.machine) }

  // After its steps it collects what's owed, as `run` does, and those listens count too.
  for step in 0..2 * steps {
    invariant @tracker.history.size == start + step

    if step >= steps and not choices.awaits_response(@tracker) { break }

    // The last step listens. But if it's the only one, a restart has no other.
    is_hurried = deadline.is_within(patience)
    advice = if step < steps - 1 {
      @choose(goal, is_hurried)
    } else if step == 0 and goal > 0 and @choose(goal, is_hurried) is :stop {
      Advice.stop
    } else {
      Advice.listen
    }

    match advice {
      :send(input) => @offer(edit component, input, deadline)
      :listen => @listen_and_count(edit component, patience, deadline)
      :stop => {
        if is_start_dead { break }
        if not (is_hurried and @should_look() and @hear_waiting(edit component, deadline)) {
          @restart(edit component, deadline)
        }
      }
    }
  }
}

// Makes one of the listens that a restart has to wait for.
fn Tester.listen_and_count<State, Input, Output, C: Component<Input, Output>>(
  edit self,
  edit component: C,
  patience: Duration,
  deadline: Deadline,
) fails Violation<State, Input, Output> | OutOfTime | C.Failure {
  claim @tracker.history.size == (old @tracker).history.size + Int(succeeds)
  claim if fails OutOfTime(_) { deadline.end is not none }
  claim if fails Violation(violation) { @has_just_met(violation) }

  was_awaited = choices.awaits_response(@tracker)
  @listen(edit component, patience, deadline)
  @pacer.listens.add(was_awaited)
}

// The guide's advice, unless the session is due to end. :stop calls for a restart.
fn Tester.choose(edit self, goal: Size, is_hurried: Bool) -> Advice {
  claim identical(@tracker, old @tracker)
  claim if result is :send(input) { choices.is_free_to_send(@tracker, @guide.interrupts, input) }
  claim if result is :stop {
    may_restart(@tracker) and (goal > 0 or @tracker.history.last() == :silence)
  }

  @pacer.session.count_step()
  is_due = @pacer.session.needs_review(@guide, goal)
    and @pacer.session.review(@tracker, @guide, goal, is_hurried) is :stalled

  // Listening for a stray or optional output would use up a hurried run's time. It only risks that
  // for one that it has just listened for and heard, since those may be all that there is to test.
  if is_hurried
      and goal > 0
      and not choices.awaits_response(@tracker)
      and @tracker.history.last() is some(:output(output)) {
    is_streaming =
      @pacer.listens.has_lingered and choices.allowed_responses(@tracker).has(:output(output))
    if is_due or (choices.permitted_inputs(@tracker).is_empty() and not is_streaming) {
      return :stop
    }
  }

  if not is_due {
    advice = @advise(is_hurried)
    @guide.note_finished(@tracker)
    is_idle = advice is :listen
      and @pacer.session.covered >= goal > 0
      and @pacer.has_sent
      and choices.can_only_wait(@tracker)
    if not is_idle { return advice }
    @pacer.idling.count_step(@tracker)
    if not @pacer.idling.is_used_up() { return advice }
  }

  // A restart mustn't hide a missing response, or drop a stray one unheard.
  if @pacer.listens.are_enough(@tracker) { return :stop }

  // A hurried run can't listen where that may use up its time, so it goes on testing meanwhile.
  if is_hurried and choices.allowed_responses(@tracker).has(:silence) {
    @advise(is_hurried)
  } else {
    :listen
  }
}

// A hurried run hasn't listened for a stray or optional output before its restart, but one may be
// waiting. An optional one may always be, so there's a limit.
fn Tester.should_look(edit self) -> Bool {
  claim identical(@tracker, old @tracker)

  if not choices.may_speak(@tracker) { return true }
  if choices.awaits_response(@tracker) { return false }
  @pacer.idling.count_step(@tracker)
  not @pacer.idling.is_used_up()
}

fn Tester.restart<State, Input, Output, C: Restartable<Input, Output>>(
  edit self,
  edit component: C,
  deadline: Deadline,
) fails OutOfTime | C.RestartFailure {
  proved require may_restart(@tracker)
  claim if fails {
    identical(self, old self)
  } else {
    @tracker.history == old @tracker.history + [:restart]
  }

  claim if fails OutOfTime(_) { deadline.end is not none }

  deadline.check()
  component.restart()
  @guide.abandon_route(@tracker)
  @record_restart()
  @pacer.session.begin_next(@tracker, edit @guide)
}
