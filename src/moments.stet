// What it means for an edge to be held back. None of this is compiled.
//
// A moment is the start, or the time just after an event or a restart. It goes by the size that the
// history had then, so `history[..at]` is all that was known at that moment.

import ./explanations { Path, explains, is_possible, takes_edge }
import ./machine { Edge, Label, Machine }
import ./tracker { Tracker }

// After this history, some possible state doesn't take the input.
pub spec fn is_refused(machine: Machine, history: [Label], input: Size) -> Bool {
  any state: Size {
    is_possible(machine.edges, history, state) and not machine.takes_input(state, input)
  }
}

// After this history, the edge's first state is possible, and its input isn't withheld.
pub spec fn is_free_to_try(
  machine: Machine,
  interrupts: Bool,
  history: [Label],
  edge: Edge,
) -> Bool {
  edge.label is :input(input)
    and is_possible(machine.edges, history, edge.from)
    and not is_refused(machine, history, input)
    and (interrupts or history.last() == :silence or every state: Size {
      if is_possible(machine.edges, history, state) { machine.may_be_silent(state) }
    })
}

pub spec fn is_first_moment(machine: Machine, history: [Label], state: Size, first: Int) -> Bool {
  0 <= first <= history.size
    and is_possible(machine.edges, history[..first], state)
    and every at in 0..first { not is_possible(machine.edges, history[..at], state) }
}

// It's an untested edge on an input, whose first state has been possible, and which has never been
// free to try.
pub spec fn is_held_back(tracker: Tracker, interrupts: Bool, id: Int) -> Bool {
  machine = tracker.machine
  history = tracker.history
  0 <= id < machine.edges.size
    and machine.edges[id].label is :input(_)
    and (every path: Path {
      if explains(machine.edges, history, path) { not takes_edge(path, id) }
    })
    and (any at in 0..history.size + 1 {
      is_possible(machine.edges, history[..at], machine.edges[id].from)
    })
    and every at in 0..history.size + 1 {
      not is_free_to_try(machine, interrupts, history[..at], machine.edges[id])
    }
}

// After this history, these are the possible states that don't take the input, or if they all do,
// those that owe a response.
pub spec fn are_holders(machine: Machine, history: [Label], input: Size, states: [Size]) -> Bool {
  every state: Size {
    states.has(state)
      == (is_possible(machine.edges, history, state)
        and if is_refused(machine, history, input) {
          not machine.takes_input(state, input)
        } else {
          not machine.may_be_silent(state)
        })
  }
}
