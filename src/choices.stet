// What may happen next, given the states that are still possible.

import graph { Graph }
import ./explanations { is_possible }
import ./machine { Edge, Label }
import ./tracker { Tracker, candidates_are_the_possible_states }

// The outputs that the tracker would accept, in order, and then silence if it would accept that.
pub fn allowed_responses(tracker: Tracker) -> List<Label> {
  claim every label: Label {
    result.has(label)
      == (label is :output(_) | :silence and any edge in tracker.machine.edges {
        edge.label == label and is_possible(tracker.machine.edges, tracker.history, edge.from)
      })
  }

  proof candidates_are_the_possible_states(tracker)
  var labels = open_labels(tracker).keys().filter(label => label is :output(_) | :silence)
  labels.sort_by(label => if label is :output(output) { (0, output) } else { (1, 0) })
  labels
}

// The labels of the edges that leave the possible states.
fn open_labels(tracker: Tracker) -> Set<Label> {
  claim every edge in tracker.machine.edges {
    if tracker.candidates.has(edge.from) { result.has(edge.label) }
  }

  claim every label in result {
    any edge in tracker.machine.edges { edge.label == label and tracker.candidates.has(edge.from) }
  }

  machine = tracker.machine
  states = tracker.candidates.keys()
  var labels = Set<Label>()
  for at, state in states {
    invariant every done in states[..at] {
      every id in machine.outgoing[done] { labels.has(machine.edges[id].label) }
    }

    labels.extend(machine.outgoing[state].map(id => machine.edges[id].label))
  }

  labels
}

// Whether any possible state owes a response.
pub fn may_owe_response(tracker: Tracker) -> Bool {
  machine = tracker.machine
  tracker.candidates.any(
    (state, _) => not machine.outgoing[state].any(id => machine.edges[id].label is :silence)
  )
}

// The inputs that every possible state takes, at once or after hidden moves.
pub fn permitted_inputs(tracker: Tracker) -> Set<Size> {
  // Each state leads to a resting group, and a group's states lead only to each other. So every
  // state takes an input exactly when every group has a state that takes it at once.
  var permitted: Set<Size>? = none
  for group in resting_groups(tracker) {
    var taken = Set<Size>()
    for state in group {
      for id in tracker.machine.outgoing[state] {
        if tracker.machine.edges[id].label is :input(input) { taken.add(input) }
      }
    }

    if edit permitted is some(so_far) { so_far.retain_all(taken) } else { permitted = taken }
  }

  permitted else panic("some state is always possible")
}

// The groups of possible states in which hidden moves lead from each to all, and never out.
fn resting_groups(tracker: Tracker) -> List<List<Size>> {
  states = Set.of(tracker.candidates.keys())
  moves = Graph.of(states.keys(), (edit moves, state) => {
    for id in tracker.machine.outgoing[state] {
      :hidden = tracker.machine.edges[id].label else continue
      target = tracker.machine.edges[id].to
      moves.add(states.position(target) else panic("a hidden move leads to a possible state"))
    }
  })

  components = moves.strongly_connected_components()
  var groups = List<List<Size>>()
  for component in 0..components.count {
    members = components.members(component)
    is_resting =
      members.all(node => moves.successors(node).all(next => components.labels[next] == component))
    if is_resting { groups.push(members.map(node => states.key_at(node))) }
  }

  groups
}
