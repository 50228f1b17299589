// Stands between a tester and a component, so that a test can check what really passed.

import livespec { Component, Restartable }
import random
import ./actor { Actor }
import ./plain { History, PlainModel }

pub data Disconnected {}

// What passed since one start, and how often the component was listened to since its last input.
pub data Session { passed: History = [], listens_since_input: Int = 0 }

pub data Wire<C> {
  component: C,
  // A receive that finds nothing is a silence if it was given this long.
  patience: Duration,
  // It panics at a call that begins at this time or later, or that's asked to wait past it.
  end: MonotonicTime = MonotonicTime.distant_future(),
  // This call fails, and doesn't reach the component. The first is number 1.
  failing_call: Int? = none,
  calls: Int = 0,
  current: Session = Session {},
  ended: List<Session> = [],
}

pub fn wired_actor(model: PlainModel, rng: random.Rng) -> Wire<Actor> {
  Wire { component: Actor { model, rng }, patience: 3s }
}

pub fn Wire.sessions(self) -> List<Session> { @ended + [@current] }

fn Wire.begin_call(edit self, wait: Duration) fails Disconnected {
  now = Clock.monotonic()
  if now >= @end or now + wait > @end { panic("a wait of {wait}, with {@end - now} left") }
  @calls += 1
  if @calls == @failing_call { fail Disconnected {} }
}

pub Wire<C: Component<Int, Int>> is Component<Int, Int> {
  fn send(edit self, input: Int) fails Disconnected | C.Failure {
    @begin_call(0s)
    @component.send(input)
    @current.passed.push(:input(input))
    @current.listens_since_input = 0
  }

  fn receive(edit self, wait: Duration) -> Int? fails Disconnected | C.Failure {
    @begin_call(wait)
    is_cut_short = Clock.monotonic() + wait == @end
    reply = @component.receive(wait)
    if reply is some(output) {
      @current.passed.push(:output(output))
    } else if wait == @patience {
      @current.passed.push(:silence)
    }

    if wait == @patience or (is_cut_short and reply is not none) {
      @current.listens_since_input += 1
    }

    reply
  }
}

pub Wire<C: Restartable<Int, Int>> is Restartable<Int, Int> {
  fn restart(edit self) fails Disconnected | C.RestartFailure {
    @begin_call(0s)
    @component.restart()
    @ended.push(replace(edit @current, Session {}))
  }
}

// It didn't end straight after an input, or too soon for a missing response to show.
pub fn Session.was_heard_out(self, model: PlainModel) -> Bool {
  @passed.last() is some(:output(_) | :silence)
    and (not model.awaits_response(@passed) or @listens_since_input >= model.count_named_states())
}

// An input was sent while a response was awaited.
pub fn Session.was_interrupted(self, model: PlainModel) -> Bool {
  for at, event in @passed {
    if event is :input(_) and model.awaits_response(copy @passed[..at]) { return true }
  }

  false
}
