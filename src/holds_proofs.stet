// Why Holds is right. What it knows of each edge is true of the moments that it has noted, and a
// longer history leaves those moments as they were.

part of holds

// It has noted the first moments of this history, as many as count says.
pub spec fn Holds.has_noted(
  self,
  machine: Machine,
  interrupts: Bool,
  history: [Label],
  count: Int,
) -> Bool {
  opaque

  0 <= count <= history.size + 1
    and @chances.size == machine.edges.size
    and (every id, chance in @chances {
      is_true_of(chance, machine, interrupts, history, count, machine.edges[id])
    })
    and (every chance in @chances {
      if chance is :withheld(at) { @states_at.has(at) }
    })
    and every at, states in @states_at {
      at < count and are_possible(machine, history[..at], states)
    }
}

spec fn is_true_of(
  chance: Chance,
  machine: Machine,
  interrupts: Bool,
  history: [Label],
  count: Int,
  edge: Edge,
) -> Bool {
  0 <= count <= history.size + 1 and match chance {
    :none_yet => edge.label is not :input(_)
      or every at in 0..count { not is_possible(machine.edges, history[..at], edge.from) }
    :withheld(first) => first < count
      and is_first_moment(machine, history, edge.from, first)
      and every at in 0..count { not is_free_to_try(machine, interrupts, history[..at], edge) }
    :was_free => any at in 0..count { is_free_to_try(machine, interrupts, history[..at], edge) }
  }
}

spec fn are_possible(machine: Machine, history: [Label], states: [Size]) -> Bool {
  machine.is_closed(states) and every state: Size {
    states.has(state) == is_possible(machine.edges, history, state)
  }
}

// What a Chance becomes at the last moment of this history.
spec fn follows(
  chance: Chance,
  before: Chance,
  machine: Machine,
  interrupts: Bool,
  history: [Label],
  edge: Edge,
) -> Bool {
  if is_free_to_try(machine, interrupts, history, edge) {
    chance is :was_free
  } else if before is :none_yet
      and edge.label is :input(_)
      and is_possible(machine.edges, history, edge.from) {
    chance is :withheld(at) and at == history.size
  } else {
    chance == before
  }
}

proof fn one_more_moment(
  chance: Chance,
  before: Chance,
  machine: Machine,
  interrupts: Bool,
  history: [Label],
  edge: Edge,
) {
  require is_true_of(before, machine, interrupts, history, history.size, edge)
  require follows(chance, before, machine, interrupts, history, edge)
  claim is_true_of(chance, machine, interrupts, history, history.size + 1, edge)
}

pub proof fn the_past_stays(
  holds: Holds,
  machine: Machine,
  interrupts: Bool,
  history: [Label],
  label: Label,
) {
  require holds.has_noted(machine, interrupts, history, history.size + 1)
  claim holds.has_noted(machine, interrupts, history + [label], history.size + 1)

  // All that's known of a moment is in terms of the history up to it.
  prove every at in 0..=history.size { (history + [label])[..at] == history[..at] }
}
