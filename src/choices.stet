// What may happen next, given the states that are still possible.

import ./explanations { is_possible }
import ./machine { Edge, Label }
import ./tracker { Tracker, candidates_are_the_possible_states }

// The outputs that the tracker would accept, in order, and then silence if it would accept that.
pub fn allowed_responses(tracker: Tracker) -> List<Label> {
  claim every label: Label {
    result.has(label)
      == (label is :output(_) | :silence and any edge in tracker.machine.edges {
        edge.label == label and is_possible(tracker.machine.edges, tracker.history, edge.from)
      })
  }

  proof candidates_are_the_possible_states(tracker)
  var labels = open_labels(tracker).keys().filter(label => label is :output(_) | :silence)
  labels.sort_by(label => if label is :output(output) { (0, output) } else { (1, 0) })
  labels
}

// The labels of the edges that leave the possible states.
fn open_labels(tracker: Tracker) -> Set<Label> {
  claim every edge in tracker.machine.edges {
    if tracker.candidates.has(edge.from) { result.has(edge.label) }
  }

  claim every label in result {
    any edge in tracker.machine.edges { edge.label == label and tracker.candidates.has(edge.from) }
  }

  machine = tracker.machine
  states = tracker.candidates.keys()
  var labels = Set<Label>()
  for at, state in states {
    invariant every done in states[..at] {
      every id in machine.outgoing[done] { labels.has(machine.edges[id].label) }
    }

    labels.extend(machine.outgoing[state].map(id => machine.edges[id].label))
  }

  labels
}

// Whether any possible state owes a response.
pub fn may_owe_response(tracker: Tracker) -> Bool {
  machine = tracker.machine
  tracker.candidates.any(
    (state, _) => not machine.outgoing[state].any(id => machine.edges[id].label is :silence)
  )
}

// The inputs that every possible state takes, at once or after hidden moves.
pub fn permitted_inputs(tracker: Tracker) -> Set<Size> {
  // Each possible state drifts to an anchor, which is then possible too, and takes all that it
  // does.
  machine = tracker.machine
  anchors = tracker.candidates.keys().filter(state => machine.is_anchor[state])
  var permitted = machine.inputs_taken(anchors[0])
  for at in 1..anchors.size { permitted.retain_all(machine.inputs_taken(anchors[at])) }
  permitted
}
