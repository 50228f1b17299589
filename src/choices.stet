// What may happen next, given the states that are still possible.

import bitset { BitSet }
import ./explanations { is_possible }
import ./machine { Edge, Label, Machine, drift_stays_inside, drifts_join, drifts_to }
import ./moments { is_refused }
import ./tracker { Tracker, candidates_are_the_possible_states, hidden_moves_lead_to_candidates }

// What the tester should do next. It stops where nothing more can happen.
pub type Advice = send(Size) | listen | stop

// The outputs that the tracker would accept, in order, and then silence if it would accept that.
pub fn allowed_responses(tracker: Tracker) -> List<Label> {
  claim every label: Label {
    result.has(label)
      == (label is :output(_) | :silence and any edge in tracker.machine.edges {
        edge.label == label and is_possible(tracker.machine.edges, tracker.history, edge.from)
      })
  }

  proof candidates_are_the_possible_states(tracker)
  var labels = open_labels(tracker).keys().filter(label => label is :output(_) | :silence)
  labels.sort_by(label => if label is :output(output) { (0, output) } else { (1, 0) })
  labels
}

// The labels of the edges that leave the possible states.
fn open_labels(tracker: Tracker) -> Set<Label> {
  claim every edge in tracker.machine.edges {
    if tracker.candidates.has(edge.from) { result.has(edge.label) }
  }

  claim every label in result {
    any edge in tracker.machine.edges { edge.label == label and tracker.candidates.has(edge.from) }
  }

  machine = tracker.machine
  states = tracker.candidates.keys()
  var labels = Set<Label>()
  for at, state in states {
    invariant every done in states[..at] {
      every id in machine.outgoing[done] { labels.has(machine.edges[id].label) }
    }

    labels.extend(machine.outgoing[state].map(id => machine.edges[id].label))
  }

  labels
}

// Some possible state owes a response.
pub spec fn is_in_debt(tracker: Tracker) -> Bool {
  any state: Size {
    is_possible(tracker.machine.edges, tracker.history, state)
      and not tracker.machine.may_be_silent(state)
  }
}

// A response may be owed, and the component hasn't just been given time for it.
pub fn awaits_response(tracker: Tracker) -> Bool {
  claim result == (is_in_debt(tracker) and tracker.history.last() != :silence)

  if tracker.history.last() == :silence { return false }
  tracker.candidates.any((state, _) => tracker.machine.owes(state))
}

// Every state that's consistent with the whole history takes the input.
pub spec fn is_permitted(tracker: Tracker, input: Size) -> Bool {
  every state: Size {
    if is_possible(tracker.machine.edges, tracker.history, state) {
      tracker.machine.takes_input(state, input)
    }
  }
}

// The inputs that every possible state takes, at once or after forced moves.
pub fn permitted_inputs(tracker: Tracker) -> Set<Size> {
  claim every input: Size { result.has(input) == is_permitted(tracker, input) }
  claim never panics

  machine = tracker.machine
  proof hidden_moves_lead_to_candidates(tracker)
  proof drift_stays_inside(
    machine.forced_moves(),
    tracker.candidates.keys(),
    tracker.candidates.keys()[0],
  )
  prove any state in tracker.candidates.keys() { machine.is_anchor[state] }
  anchors = tracker.candidates.keys().filter(state => machine.is_anchor[state])
  var permitted = Set.of(machine.inputs_taken(anchors[0]))
  for at in 1..anchors.size {
    invariant every input: Size {
      permitted.has(input) == every anchor in anchors[..at] { machine.takes_input(anchor, input) }
    }

    taken = BitSet.of(machine.inputs_taken(anchors[at]))
    permitted.retain(input => taken.has(input))
  }

  proof candidates_are_the_possible_states(tracker)
  prove every input: Size {
    if permitted.has(input) { is_permitted(tracker, input) }
  } by {
    anchors_speak_for_all(tracker, input)
  }

  permitted
}

// The input is permitted, and `interrupts: false` doesn't say to wait.
pub spec fn is_free_to_send(tracker: Tracker, interrupts: Bool, input: Size) -> Bool {
  is_permitted(tracker, input)
    and (interrupts or not is_in_debt(tracker) or tracker.history.last() == :silence)
}

// The inputs that the tester is free to send. It withholds the others.
pub fn free_inputs(tracker: Tracker, interrupts: Bool) -> Set<Size> {
  if not interrupts and awaits_response(tracker) { Set() } else { permitted_inputs(tracker) }
}

// Some output is allowed.
pub fn may_speak(tracker: Tracker) -> Bool {
  claim result == any edge in tracker.machine.edges {
    edge.label is :output(_) and is_possible(tracker.machine.edges, tracker.history, edge.from)
  }

  machine = tracker.machine
  tracker.candidates.any(
    (state, _) => machine.outgoing[state].any(id => machine.edges[id].label is :output(_))
  )
}

// There's nothing to do but listen for an output that needn't come.
pub fn can_only_wait(tracker: Tracker) -> Bool {
  responses = allowed_responses(tracker)
  responses.has(:silence) and responses.size > 1 and permitted_inputs(tracker).is_empty()
}

// After this history, no input is permitted and no output is allowed.
pub spec fn is_dead_after(machine: Machine, history: [Label]) -> Bool {
  (every input: Size { is_refused(machine, history, input) }) and every edge in machine.edges {
    edge.label is not :output(_) or not is_possible(machine.edges, history, edge.from)
  }
}

pub fn is_dead_end(tracker: Tracker) -> Bool {
  claim result == is_dead_after(tracker.machine, tracker.history)

  inputs = permitted_inputs(tracker)
  prove inputs.is_empty() or not is_refused(tracker.machine, tracker.history, inputs.key_at(0))
  inputs.is_empty() and not may_speak(tracker)
}

// Each possible state drifts to an anchor, which is then possible too, and takes all that it does.
proof fn anchors_speak_for_all(tracker: Tracker, input: Size) {
  spec edges = tracker.machine.edges
  spec forced = tracker.machine.forced_moves()

  require every state, _ in tracker.candidates {
    if tracker.machine.is_anchor[state] { tracker.machine.takes_input(state, input) }
  }

  claim is_permitted(tracker, input)

  hidden_moves_lead_to_candidates(tracker)
  prove every state, _ in tracker.candidates {
    every anchor in 0..tracker.machine.is_anchor.size {
      if tracker.machine.is_anchor[anchor] and drifts_to(forced, state, anchor) {
        tracker.machine.takes_input(state, input)
      }
    }
  } by {
    drift_stays_inside(forced, tracker.candidates.keys(), state)
    prove tracker.candidates.has(anchor)
    prove every edge in edges {
      if drifts_to(forced, anchor, edge.from) { drifts_to(forced, state, edge.from) }
    } by {
      drifts_join(forced, state, anchor, edge.from)
    }
  }
}

// So the tracker accepts every input that's permitted.
pub proof fn permitted_input_has_an_edge(tracker: Tracker, input: Size) {
  spec edges = tracker.machine.edges

  require is_permitted(tracker, input)

  claim any edge in edges {
    edge.label == :input(input) and is_possible(edges, tracker.history, edge.from)
  }

  hidden_moves_lead_to_candidates(tracker)
  state = tracker.candidates.keys()[0]
  drift_stays_inside(tracker.machine.forced_moves(), tracker.candidates.keys(), state)
}
