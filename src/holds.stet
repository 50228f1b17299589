// Notes whether the tester has ever been free to try each transition on an input, and if not, why.
//
// A moment is the start, or the time just after an event or a restart. It goes by the size that the
// history had then.

import ./choices
import ./machine { Machine }
import ./tracker { Tracker }

// How an edge's input has fared at the moments when its first state was possible. If it was
// withheld at all of them, this has the first.
type Chance = none_yet | withheld(Size) | was_free

pub type Holds {
  // There's one for each edge.
  chances: List<Chance>,
  // The states that were possible at each moment that a Chance has named. Which of them were to
  // blame is only worked out for a summary, since most holds are lifted before then.
  states_at: Map<Size, List<Size>> = Map(),
}

// An edge that's held back, and the states that it's held back by, in order.
pub data Hold { id: Size, by: List<Size> }

pub fn Holds.new(tracker: Tracker, interrupts: Bool) -> Holds {
  var holds = Holds { chances: List.filled(tracker.machine.edges.size, Chance.none_yet) }
  holds.note(tracker, interrupts)
  holds
}

// Takes note of the moment that the tracker has just come to.
pub fn Holds.note(edit self, tracker: Tracker, interrupts: Bool) {
  open = @never_free(tracker)
  if open.is_empty() { return }

  now = tracker.history.size
  free = choices.free_inputs(tracker, interrupts)
  for id in open {
    if tracker.machine.edges[id].label is :input(input) and free.has(input) {
      @chances[id] = :was_free
    } else if @chances[id] is :none_yet {
      @chances[id] = :withheld(now)
      if not @states_at.has(now) { @states_at[now] = tracker.candidates.keys() }
    }
  }
}

// The edges on inputs that leave the possible states, and have never been free to try.
fn Holds.never_free(self, tracker: Tracker) -> List<Size> {
  machine = tracker.machine
  var ids = List<Size>()
  for state in tracker.candidates.keys() {
    for id in machine.outgoing[state] {
      if machine.edges[id].label is :input(_) and @chances[id] is not :was_free { ids.push(id) }
    }
  }

  ids
}

// The edges that are held back, in order.
pub fn Holds.list(self, tracker: Tracker) -> List<Hold> {
  machine = tracker.machine
  used = tracker.usage().sometimes

  // Many edges may share a moment and an input, and so a search.
  var holds = List<Hold>(), known = Map<(Size, Size), List<Size>>()
  for id, chance in @chances {
    if chance is :withheld(at) and machine.edges[id].label is :input(input) and not used.has(id) {
      if not known.has((at, input)) { known[(at, input)] = holders(machine, @states_at[at], input) }
      holds.push(Hold { id, by: known[(at, input)] })
    }
  }

  holds
}

// Which of the possible states kept an input from being sent.
fn holders(machine: Machine, states: [Size], input: Size) -> List<Size> {
  ready = machine.takers(Set.of(states), input)
  unready = states.filter(state => not ready.has(state))
  (if unready.is_empty() { states.filter(state => machine.owes(state)) } else { unready }).sorted()
}
