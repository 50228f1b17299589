// Checks the tries against the rules, on random components that always answer alike.

import livespec { Component, Event, FailureReport, Model, Restartable, Tester }
import random
import ./helpers/plain { History }

const patience = 3s

// What an input or a silence does in one of a component's secret states.
data Reaction { to: Int, replies: List<Int> }
data Broken {}

// Its inputs are 0 and 1, and a silence acts as a third. The outputs 2 and 3 are faults. It keeps
// what passed in each session, and fails one of its calls.
data Automaton {
  reactions: List<List<Reaction>>,
  failing_call: Int = 0,
  calls: Int = 0,
  state: Int = 0,
  replies: Deque<Int> = Deque(),
  sessions: List<History> = [[]],
}

// Only the last state has faults, and it takes several steps to get there.
fn random_automaton(edit rng: random.Rng) -> Automaton {
  size = rng.between(2, 7)
  reactions = List.filled_by(size, state => List.filled_by(3, _ => Reaction {
    to: if rng.chance(0.5) { (state + 1) % size } else { rng.below(state + 1) },
    replies: List.filled_by(rng.below(3), _ => rng.below(if state == size - 1 { 4 } else { 2 })),
  }))

  Automaton { reactions }
}

fn Automaton.begin_call(edit self) {
  @calls += 1
  if @calls == @failing_call { fail Broken {} }
}

fn Automaton.note(edit self, event: Event<Int, Int>) {
  @sessions[@sessions.size - 1].push(event)
  if event is :output(_) { return }
  reaction = @reactions[@state][if event is :input(input) { input } else { 2 }]
  @state = reaction.to
  for reply in reaction.replies { @replies.push_back(reply) }
}

Automaton is Component<Int, Int> {
  fn send(edit self, input: Int) fails Broken {
    @begin_call()
    @note(:input(input))
  }

  fn receive(edit self, wait: Duration) -> Int? fails Broken {
    @begin_call()
    reply = @replies.pop_front()
    if reply is some(output) { @note(:output(output)) } else if wait == patience { @note(:silence) }

    reply
  }
}

Automaton is Restartable<Int, Int> {
  fn restart(edit self) fails Broken {
    @begin_call()
    @state = 0
    @replies = Deque()
    @sessions.push([])
  }
}

// Anything goes, but for the outputs 2 and 3.
fn open_model() -> Model<Int, Int, Int> {
  var model = Model<Int, Int, Int>.new(0)
  model.allow_silence(0)
  for value in 0..2 {
    model.input(0, value, 0)
    model.output(0, value, 0)
  }

  model
}

fn report_on(edit automaton: Automaton, seed: Int, tries: Size) -> FailureReport<Int, Int, Int>? {
  var tester = Tester.new(open_model(), seed)
  _ = tester.run_with_restarts(edit automaton, 100, patience, tries) catch problem {
    return match problem {
      FailureReport(report) => report
      Broken(_) => none
    }
  }

  none
}

fn is_fault(event: Event<Int, Int>) -> Bool { event is :output(2 | 3) }
fn inputs_of(history: History) -> History { history.filter(event => event is :input(_)) }

fn is_subsequence(part: History, whole: History) -> Bool {
  var found = 0
  for event in whole {
    if part.get(found) == event { found += 1 }
  }

  found == part.size
}

test "a report says what really happened, though the component may break in a try" (seed: u64) {
  var rng = random.new(seed)
  var automaton = Automaton { ..random_automaton(edit rng), failing_call: rng.below(400) }
  tries = rng.below(40)
  report = report_on(edit automaton, rng.below(1000), tries) else {
    expect not automaton.sessions.any(session => session.any(is_fault))
    return
  }

  first = automaton.sessions.find_where(session => session.any(is_fault)) else panic("it failed")
  :output(fault) = report.first.observed else panic("silence is always allowed")
  failing = automaton.sessions[first]
  expect failing == report.first.history + [:output(fault)]

  var shortest = report.first.history, repeats = 0
  for session in automaton.sessions[first + 1..] {
    expect session.size <= shortest.size + 1 and is_subsequence(inputs_of(session), failing)
    expect not session.first_items(max(session.size - 1, 0)).any(is_fault)
    if session.last() != :output(fault) { continue }
    repeats += 1
    if session.size <= shortest.size { shortest = copy session[..session.size - 1] }
  }

  expect report.shortest.history == shortest and report.shortest.observed == :output(fault)
  expect report.repeats == repeats and report.tries <= tries

  // A try whose restart fails has been begun too.
  restarts = automaton.sessions.size - 1 - first
  if automaton.calls == automaton.failing_call {
    expect report.tries - restarts is 0 | 1
  } else {
    expect report.tries == restarts
      and (automaton.failing_call == 0 or automaton.calls < automaton.failing_call)
    expect tries == 0 or automaton.sessions[first + 1] == failing
  }
}

// Plays just these inputs and silences, and reads each output as soon as it's there. It returns all
// that passed, up to the first fault.
fn played(automaton: Automaton, cues: History) -> History {
  var fresh = Automaton { reactions: automaton.reactions }
  for cue in cues + [:silence] {
    while fresh.replies.pop_front() is some(output) {
      fresh.note(:output(output))
      if output >= 2 { return fresh.sessions[0] }
    }

    fresh.note(cue)
  }

  fresh.sessions[0]
}

test "tries are only left when no silence and no stretch of inputs can be left out" (seed: u64) {
  var rng = random.new(seed)
  for _ in 0..5 {
    var automaton = random_automaton(edit rng)
    report = report_on(edit automaton, rng.below(1000), tries: 100_000) else continue
    expect report.tries < 100_000
    :output(fault) = report.first.observed else panic("silence is always allowed")
    cues = report.shortest.history.filter(event => event is not :output(_))
    for from in 0..cues.size {
      for to in from + 1..=cues.size {
        silences = cues[from..to].filter(cue => cue is :silence)
        for rest in [silences, History()] {
          other = played(automaton, cues[..from].list() + rest + cues[to..].list())
          expect other.last() != :output(fault) or other.size > report.shortest.history.size
        }
      }
    }
  }
}

test "the first try doesn't wait again for an output that it has read early" {
  // Each input gets a reply, and the third is a fault.
  reactions = List.filled_by(
    3,
    state => List.filled(2, Reaction { to: min(state + 1, 2), replies: [state] })
      + [Reaction { to: state, replies: [] }],
  )

  var automaton = Automaton { reactions }, tester = Tester.new(open_model())

  // By hand, the second input is sent before the first reply is read.
  for step in ["send", "send", "listen", "listen", "send"] {
    if step == "send" {
      automaton.send(0)
      tester.record_input(0)
    } else {
      tester.record_output(automaton.receive(patience) else panic("it's waiting"))
    }
  }

  expect tester.run_with_restarts(edit automaton, 1, patience, tries: 1) fails FailureReport {
    repeats: 1,
    ..,
  }
}
