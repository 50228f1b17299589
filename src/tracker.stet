// Follows a component through a machine, and keeps every state that it could be in.
//
// An explanation is a path from the start whose visible labels are the history. There can be
// endlessly many, so for each state the tracker only keeps which edges all of the explanations that
// end there use, and which any of them uses.

import bitset { BitSet }
import ./machine { Label, Machine }

// The edges that some explanations use: those that all of them do, and those that any does.
pub data Usage { always: BitSet, sometimes: BitSet }

// The states in which an explanation can end, each with the usage of those that do.
pub type Candidates = Map<Size, Usage>

pub type Tracker {
  pub readonly machine: Machine,
  pub readonly history: List<Label>,
  pub readonly candidates: Candidates,
}

pub fn Tracker.new(take machine: Machine) -> Tracker {
  var candidates = Candidates()
  candidates[0] = Usage { always: BitSet.new(), sometimes: BitSet.new() }
  follow_hidden_moves(machine, edit candidates)
  Tracker { machine, history: [], candidates }
}

// Adds an event to the history. If nothing explains it, this changes nothing and returns false.
pub fn Tracker.record(edit self, label: Label) -> Bool {
  require label is not :hidden

  var next = follow_label(@machine, @candidates, label)
  if next.is_empty() { return false }
  follow_hidden_moves(@machine, edit next)
  @candidates = next
  @history.push(label)
  true
}

// The usage of all the explanations, wherever they end.
pub fn Tracker.usage(self) -> Usage {
  var total: Usage? = none
  for _, usage in @candidates {
    if edit total is some(so_far) { so_far.include(usage) } else { total = usage }
  }

  total else panic("a history that nothing explains is never recorded")
}

fn follow_label(machine: Machine, candidates: Candidates, label: Label) -> Candidates {
  var next = Candidates()
  for state, usage in candidates {
    for id in machine.outgoing[state] {
      edge = machine.edges[id]
      if edge.label == label { _ = arrive(edit next, edge.to, usage.followed_by(id)) }
    }
  }

  next
}

// A state is visited again whenever its usage changes, since the states after it inherit that.
fn follow_hidden_moves(machine: Machine, edit candidates: Candidates) {
  var pending = Set.of(candidates.keys())
  while not pending.is_empty() {
    for state in replace(edit pending, Set<Size>()) {
      for id in machine.outgoing[state] {
        edge = machine.edges[id]
        if edge.label is not :hidden { continue }
        usage = candidates[state].followed_by(id)
        if arrive(edit candidates, edge.to, usage) { pending.add(edge.to) }
      }
    }
  }
}

// Adds some explanations that end in a state, and returns true if that changed anything.
fn arrive(edit candidates: Candidates, state: Size, take usage: Usage) -> Bool {
  if edit candidates.get(state) is some(known) {
    if known.includes(usage) { return false }
    known.include(usage)
  } else {
    candidates[state] = usage
  }

  true
}

fn Usage.followed_by(self, id: Size) -> Usage {
  var longer = copy self
  longer.always.add(id)
  longer.sometimes.add(id)
  longer
}

fn Usage.includes(self, other: Usage) -> Bool {
  other.always.has_all(@always) and @sometimes.has_all(other.sometimes)
}

fn Usage.include(edit self, other: Usage) {
  @always.retain_all(other.always)
  @sometimes.add_all(other.sometimes)
}
