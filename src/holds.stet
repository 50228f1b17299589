// Notes whether the tester has ever been free to try each transition on an input, and if not, why.
// moments.stet says what a moment is, and what it means to be held back.

part holds_proofs

import ./choices
import ./explanations { is_possible }
import ./machine { Edge, Label, Machine }
import ./moments { are_holders, is_first_moment, is_free_to_try, is_held_back, is_refused }
import ./tracker { Tracker, candidates_are_the_possible_states, hidden_moves_lead_to_candidates }

// How an edge's input has fared at the moments when its first state was possible. If it was
// withheld at all of them, this has the first.
type Chance = none_yet | withheld(Size) | was_free

pub type Holds {
  // There's one for each edge.
  chances: List<Chance>,
  // The states that were possible at each moment that a Chance has named. Which of them were to
  // blame is only worked out for a summary, since most holds are lifted before then.
  states_at: Map<Size, List<Size>> = Map(),
}

// An edge that's held back, and the states that it's held back by, in order.
pub data Hold { id: Size, by: List<Size> }

// The edge is held back, and by the holders of the first moment at which its state was possible.
pub spec fn Hold.is_right(self, tracker: Tracker, interrupts: Bool) -> Bool {
  machine = tracker.machine
  @id < machine.edges.size
    and is_held_back(tracker, interrupts, @id)
    and machine.edges[@id].label is :input(input)
    and any first in 0..tracker.history.size + 1 {
      is_first_moment(machine, tracker.history, machine.edges[@id].from, first)
        and are_holders(machine, tracker.history[..first], input, @by)
    }
}

pub fn Holds.new(tracker: Tracker, interrupts: Bool) -> Holds {
  proved require tracker.history.is_empty()
  claim result.has_noted(tracker.machine, interrupts, tracker.history, 1)

  var holds = Holds { chances: List.filled(tracker.machine.edges.size, Chance.none_yet) }
  holds.note(tracker, interrupts)
  holds
}

// Takes note of the moment that the tracker has just come to.
pub fn Holds.note(edit self, tracker: Tracker, interrupts: Bool) {
  spec machine = tracker.machine
  spec history = tracker.history

  proved require @has_noted(machine, interrupts, history, history.size)
  claim @has_noted(machine, interrupts, history, history.size + 1)
  claim never panics

  @update(tracker, interrupts)
  proof candidates_are_the_possible_states(tracker)
  proof hidden_moves_lead_to_candidates(tracker)
  prove are_possible(machine, history, tracker.candidates.keys())
  prove every id, chance in @chances {
    is_true_of(chance, machine, interrupts, history, history.size + 1, machine.edges[id])
  } by {
    one_more_moment(chance, (old self).chances[id], machine, interrupts, history, machine.edges[id])
  }
}

// Brings each edge's Chance up to date.
fn Holds.update(edit self, tracker: Tracker, interrupts: Bool) {
  spec edges = tracker.machine.edges
  spec before = (old self).chances

  proved require @chances.size == edges.size and every chance in @chances {
    if chance is :withheld(at) { @states_at.has(at) }
  }

  claim @chances.size == edges.size and every id, chance in @chances {
    follows(chance, before[id], tracker.machine, interrupts, tracker.history, edges[id])
  }

  claim every chance in @chances {
    if chance is :withheld(at) { @states_at.has(at) }
  }

  claim every at, states in @states_at {
    (old self).states_at.get(at) == states
      or (at == tracker.history.size and states == tracker.candidates.keys())
  }

  claim never panics

  proof candidates_are_the_possible_states(tracker)
  open = @never_free(tracker)
  if open.is_empty() { return }

  now = tracker.history.size
  free = choices.free_inputs(tracker, interrupts)
  prove every id in open {
    is_free_to_try(tracker.machine, interrupts, tracker.history, edges[id])
      == (edges[id].label is :input(input) and free.has(input))
  }

  for done, id in open {
    invariant every other, chance in @chances {
      if open[..done].has(other) {
        follows(chance, before[other], tracker.machine, interrupts, tracker.history, edges[other])
      } else {
        chance == before[other]
      }
    }

    if tracker.machine.edges[id].label is :input(input) and free.has(input) {
      @chances[id] = :was_free
    } else if @chances[id] is :none_yet {
      @chances[id] = :withheld(now)
      if not @states_at.has(now) { @states_at[now] = tracker.candidates.keys() }
    }
  }
}

// The edges on inputs that leave the possible states, and have never been free to try.
fn Holds.never_free(self, tracker: Tracker) -> List<Size> {
  proved require @chances.size == tracker.machine.edges.size
  claim every id in result { id < @chances.size }
  claim every id, edge in tracker.machine.edges {
    result.has(id)
      == (tracker.candidates.has(edge.from)
        and edge.label is :input(_)
        and @chances[id] is not :was_free)
  }

  claim never panics

  machine = tracker.machine
  states = tracker.candidates.keys()
  var ids = List<Size>()
  for at, state in states {
    invariant every id in ids { id < @chances.size }
    invariant every id, edge in machine.edges {
      ids.has(id)
        == (states[..at].has(edge.from)
          and edge.label is :input(_)
          and @chances[id] is not :was_free)
    }

    ids.extend(
      machine.outgoing[state].filter(
        id => machine.edges[id].label is :input(_) and @chances[id] is not :was_free
      )
    )
  }

  ids
}

// The edges that are held back, in order.
pub fn Holds.list(self, tracker: Tracker, interrupts: ProofOnly<Bool>) -> List<Hold> {
  proved require @has_noted(tracker.machine, interrupts, tracker.history, tracker.history.size + 1)
  claim every hold in result { hold.is_right(tracker, interrupts) }
  claim every id in 0..tracker.machine.edges.size {
    if is_held_back(tracker, interrupts, id) {
      any hold in result { hold.id == id }
    }
  }

  machine = tracker.machine
  used = tracker.usage().sometimes

  // Many edges may share a moment and an input, and so a search.
  var holds = List<Hold>(), known = Map<(Size, Size), List<Size>>()
  for id, chance in @chances {
    invariant every hold in holds { hold.is_right(tracker, interrupts) }
    invariant every done in 0..id {
      if is_held_back(tracker, interrupts, done) {
        any hold in holds { hold.id == done }
      }
    }

    invariant every key, states in known {
      key.0 <= tracker.history.size
        and are_holders(machine, tracker.history[..key.0], key.1, states)
    }

    prove is_true_of(
      chance,
      machine,
      interrupts,
      tracker.history,
      tracker.history.size + 1,
      machine.edges[id],
    )
    prove is_held_back(tracker, interrupts, id)
      == (chance is :withheld(_) and machine.edges[id].label is :input(_) and not used.has(id))
    if chance is :withheld(at) and machine.edges[id].label is :input(input) and not used.has(id) {
      if not known.has((at, input)) {
        known[(at, input)] =
          holders(machine, @states_at[at], input, proof_only(tracker.history[..at]))
      }

      holds.push(Hold { id, by: known[(at, input)] })
    }
  }

  holds
}

// Which of the possible states kept an input from being sent.
fn holders(
  machine: Machine,
  states: [Size],
  input: Size,
  history: ProofOnly<List<Label>>,
) -> List<Size> {
  proved require are_possible(machine, history, states)
  claim are_holders(machine, history, input, result)

  ready = machine.takers(states, input)
  unready = states.filter(state => not ready.has(state))
  prove every state: Size {
    unready.has(state) == (states.has(state) and not machine.takes_input(state, input))
  }

  prove unready.is_empty() == not is_refused(machine, history, input)
  if not unready.is_empty() { return unready.sorted() }

  owing = states.filter(state => machine.owes(state))
  prove every state: Size {
    owing.has(state) == (states.has(state) and not machine.may_be_silent(state))
  }

  owing.sorted()
}
