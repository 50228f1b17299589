// After a violation, plays the failing history again, and then parts of it, to find a shorter one.

part of livespec

// The violation was true at some moment of the test.
spec fn Tester.has_met(self, violation: Violation<State, Input, Output>) -> Bool {
  any earlier: Tester<State, Input, Output> {
    identical(earlier.model, @model)
      and earlier.tracker.history.is_prefix_of(@tracker.history)
      and earlier.has_just_met(violation)
  }
}

// Both violations happened, on the same response, and the shortest is the first unless a repeat
// beat it.
spec fn Tester.is_true(self, report: FailureReport<State, Input, Output>) -> Bool {
  @has_met(report.first)
    and @has_met(report.shortest)
    and report.shortest.observed == report.first.observed
    and (report.shortest == report.first
      or (report.repeats > 0 and report.shortest.history.size < report.first.history.size))
    and report.repeats <= report.tries
}

// Makes at most this many tries, after the violation that the tester has just met.
fn Tester.shorten<State, Input, Output, C: Restartable<Input, Output>>(
  edit self,
  edit component: C,
  first: Violation<State, Input, Output>,
  tries: Size,
  patience: Duration,
  deadline: Deadline,
) -> FailureReport<State, Input, Output> {
  proved require @has_just_met(first)
  claim @is_true(result) and result.first == first and result.tries <= tries

  var report = FailureReport { first, shortest: first, tries: 0, repeats: 0 }
  var shortener = Shortener.new(@tracker.history.last_items(first.history.size))
  while report.tries < tries and shortener.next_script(deadline) is some(script) {
    invariant @is_true(report) and report.first == first and report.tries <= tries

    deadline.check() catch _ { break }
    report.tries += 1
    start = @tracker.history.size + 1  // The try's history begins after its restart.
    longest = report.shortest.history.size
    outcome = @make_try(edit component, script, longest, patience, deadline) catch _ {
      break  // Neither the component's own failure nor the time limit may lose the violation.
    }

    played = @tracker.history[start..]
    shortener.compare(played, has_failed: outcome is not none)
    if outcome is some(violation) and violation.observed == first.observed {
      report.repeats += 1
      if violation.history.size < report.shortest.history.size {
        shortener.improve(played)
        report.shortest = violation
      }
    }
  }

  report
}

// Restarts the component and plays the script, until its history is longer than longest.
fn Tester.make_try<State, Input, Output, C: Restartable<Input, Output>>(
  edit self,
  edit component: C,
  script: [Label],
  longest: Size,
  patience: Duration,
  deadline: Deadline,
) -> Violation<State, Input, Output>? fails OutOfTime | C.Failure | C.RestartFailure {
  claim (old @tracker).history.is_prefix_of(@tracker.history)
  claim if succeeds {
    @tracker.history.size <= (old @tracker).history.size + longest + 2
  }

  claim if succeeds and result is some(violation) { @has_just_met(violation) }

  component.restart()
  @record_restart()

  // The fault shows after the script, so the try then listens until there's a silence.
  start = @tracker.history.size
  var at = 0, early: Size = 0
  while at <= script.size and @tracker.history.size - start <= longest {
    cue = if at < script.size { script[at] } else { :silence }
    is_done = @play(
      edit component,
      cue,
      edit early,
      patience,
      deadline,
    ) catch Violation(violation) {
      return violation
    }

    if is_done { at += 1 }
  }

  none
}

// Takes at most one step toward an event of a script, and returns true if it's done with that. The
// component may answer differently this time, so the script's outputs only say when to listen.
// Those that were found waiting before their turn are counted in early, and not waited for again.
fn Tester.play<State, Input, Output, C: Component<Input, Output>>(
  edit self,
  edit component: C,
  cue: Label,
  edit early: Size,
  patience: Duration,
  deadline: Deadline,
) -> Bool fails Violation<State, Input, Output> | OutOfTime | C.Failure {
  claim (old @tracker).history.is_prefix_of(@tracker.history)
  claim @tracker.history.size <= (old @tracker).history.size + 1
  claim if fails Violation(violation) { @has_just_met(violation) }

  match cue {
    :input(input) => if choices.free_inputs(@tracker, @guide.interrupts).has(input) {
      @offer(edit component, input, deadline)
      was_sent = @tracker.history.last() == cue
      if not was_sent { early += 1 }
      was_sent
    } else if choices.awaits_response(@tracker) {
      @listen(edit component, patience, deadline)
      false
    } else {
      true
    }
    :output(_) => {
      if early > 0 {
        early -= 1
      } else if choices.may_speak(@tracker) {
        @listen(edit component, patience, deadline)
      }

      true
    }
    :silence => {
      @listen(edit component, patience, deadline)
      @tracker.history.last() == cue
    }
    :hidden | :restart => panic("a session has only inputs, outputs and silences")
  }
}
