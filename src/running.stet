// Lets a Tester drive a component by itself.

part of livespec

// A connection to the component that's being tested.
pub trait Component<Input, Output> {
  type Failure

  send(edit self, input: Input) fails Self.Failure

  // Returns the oldest output that hasn't been received, or none if there isn't one within this
  // time, which may be 0s. None may be judged as silence, so fail if the connection broke or the
  // wait was canceled.
  receive(edit self, patience: Duration) -> Output? fails Self.Failure
}

// Tests a component for this many steps, or until nothing more can happen, and returns the coverage
// so far. It fails with a Violation, or with the component's own failure. Patience is the longest
// that any response may take.
//
// It goes on when everything is covered, since a fault may only show on a later visit. After its
// steps, it listens while a response may be owed and the last event wasn't a silence. A model may
// always owe one, so it does that at most as many times again.
//
// Once the time limit has passed, it makes no more calls and returns the coverage so far, even if a
// response is owed. A slow send can overrun the limit.
pub fn Tester.run<State, Input, Output, C: Component<Input, Output>>(
  edit self,
  edit component: C,
  steps: Size,
  patience: Duration,
  time_limit: Duration? = none,
) -> Summary<State, Input, Output> fails Violation<State, Input, Output> | C.Failure uses Clock {
  spec limit = (old @tracker).history.size + 2 * steps

  claim if succeeds { result == @summary() }

  // It only passes with a response still to come if it has listened for as long as it may, or
  // has run out of time.
  claim @tracker.history.size <= limit
  claim if succeeds and @may_be_owed_response() and @tracker.history.last() != :silence {
    @tracker.history.size == limit or time_limit is not none
  }

  claim if fails Violation(violation) { @has_just_met(violation) }

  @take_steps(edit component, steps, patience, Deadline.after(time_limit)) catch OutOfTime(_) {}
  @summary()
}

fn Tester.take_steps<State, Input, Output, C: Component<Input, Output>>(
  edit self,
  edit component: C,
  steps: Size,
  patience: Duration,
  deadline: Deadline,
) fails Violation<State, Input, Output> | OutOfTime | C.Failure {
  spec limit = (old @tracker).history.size + 2 * steps

  claim @tracker.history.size <= limit
  claim if succeeds and @may_be_owed_response() and @tracker.history.last() != :silence {
    @tracker.history.size == limit
  }

  claim if fails OutOfTime(_) { deadline.end is not none }
  claim if fails Violation(violation) { @has_just_met(violation) }

  for step in 0..steps {
    // Each step records one event.
    invariant @tracker.history.size == (old @tracker).history.size + step

    // The last step listens, so that the last input's first response is checked too.
    is_hurried = deadline.is_within(patience)
    match if step == steps - 1 { Advice.listen } else { @guide.advise(@tracker, is_hurried) } {
      :send(input) => @offer(edit component, input, deadline)
      :listen => @listen(edit component, patience, deadline)
      :stop => break
    }
  }

  @collect(edit component, steps, patience, deadline)
}

// Listens while a response is awaited, at most this many times.
fn Tester.collect<State, Input, Output, C: Component<Input, Output>>(
  edit self,
  edit component: C,
  most: Size,
  patience: Duration,
  deadline: Deadline,
) fails Violation<State, Input, Output> | OutOfTime | C.Failure {
  spec size = (old @tracker).history.size

  claim @tracker.history.size <= size + most
  claim if succeeds and @may_be_owed_response() and @tracker.history.last() != :silence {
    @tracker.history.size == size + most and (old @tracker).history.last() != :silence
  }

  claim if fails OutOfTime(_) { deadline.end is not none }
  claim if fails Violation(violation) { @has_just_met(violation) }

  for extra in 0..most {
    invariant @tracker.history.size == size + extra
    invariant extra == 0 or (old @tracker).history.last() != :silence

    if not choices.awaits_response(@tracker) { break }
    @listen(edit component, patience, deadline)
  }
}

fn Tester.listen<State, Input, Output, C: Component<Input, Output>>(
  edit self,
  edit component: C,
  patience: Duration,
  deadline: Deadline,
) fails Violation<State, Input, Output> | OutOfTime | C.Failure {
  claim if succeeds { @tracker.history.last() is some(:output(_) | :silence) }
  claim @pacer.listens.count == old @pacer.listens.count
  claim @tracker.history.size == (old @tracker).history.size + Int(succeeds)
  claim (old @tracker).history.is_prefix_of(@tracker.history)
  claim if fails OutOfTime(_) { deadline.end is not none }
  claim if fails Violation(violation) { @has_just_met(violation) }

  wait = deadline.allow(patience)
  if component.receive(wait) is some(output) {
    @record_output(output)
  } else if wait < patience {
    fail OutOfTime {}  // That isn't a silence, since a response could still have come.
  } else {
    @record_silence()
  }
}

// Sends an input, unless an output is already waiting. That came first, and has to be judged that
// way.
fn Tester.offer<State, Input, Output, C: Component<Input, Output>>(
  edit self,
  edit component: C,
  number: Size,
  deadline: Deadline,
) fails Violation<State, Input, Output> | OutOfTime | C.Failure {
  proved require choices.is_free_to_send(@tracker, @guide.interrupts, number)
  claim if succeeds { @tracker.history.last() is some(:output(_) | :input(_)) }
  claim @tracker.history.size == (old @tracker).history.size + Int(succeeds)
  claim (old @tracker).history.is_prefix_of(@tracker.history)
  claim if fails OutOfTime(_) { deadline.end is not none }
  claim if fails Violation(violation) { @has_just_met(violation) }

  if not @hear_waiting(edit component, deadline) { @send(edit component, number, deadline) }
}

// Records an output if one is already waiting, and says whether it did.
fn Tester.hear_waiting<State, Input, Output, C: Component<Input, Output>>(
  edit self,
  edit component: C,
  deadline: Deadline,
) -> Bool fails Violation<State, Input, Output> | OutOfTime | C.Failure {
  claim if succeeds and result {
    @tracker.history.last() is some(:output(_))
      and @tracker.history.size == (old @tracker).history.size + 1
      and (old @tracker).history.is_prefix_of(@tracker.history)
  } else {
    identical(self, old self)
  }

  claim if fails OutOfTime(_) { deadline.end is not none }
  claim if fails Violation(violation) { @has_just_met(violation) }

  deadline.check()
  output = component.receive(0s) else return false
  @record_output(output)
  true
}

// Every input of a run or a try is sent from here, so that none is one that has to be withheld.
fn Tester.send<State, Input, Output, C: Component<Input, Output>>(
  edit self,
  edit component: C,
  number: Size,
  deadline: Deadline,
) fails OutOfTime | C.Failure {
  proved require choices.is_free_to_send(@tracker, @guide.interrupts, number)
  claim if fails {
    identical(self, old self)
  } else {
    @tracker.history == old @tracker.history + [:input(number)]
  }

  claim if fails OutOfTime(_) { deadline.end is not none }

  deadline.check()
  component.send(@model.inputs.key_at(number))
  @record_permitted_input(number)
}
