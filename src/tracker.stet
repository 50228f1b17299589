// Follows a component through a machine, and keeps every state that it could be in.
//
// An explanation is a path from the start whose visible labels are the history. There can be
// endlessly many, so for each state the tracker only keeps which edges all of the explanations that
// end there use, and which any of them uses.

part tracker_proofs, tracker_ending

import bitset { BitSet }
import ./explanations { Path, can_end, end_of, explains, is_possible, takes_edge }
import ./machine { Edge, Label, Machine }

// The edges that some explanations use: those that all of them do, and those that any does.
pub data Usage { always: BitSet, sometimes: BitSet }

// The states in which an explanation can end, each with the usage of those that do.
pub type Candidates = Map<Size, Usage>

pub type Tracker {
  pub readonly machine: Machine,
  pub readonly history: List<Label>,
  pub readonly candidates: Candidates,
}
  claim @candidates.size > 0
  claim misses_nothing(@machine.edges, @history, @candidates)
  claim invents_nothing(@machine, @history, @candidates)

pub fn Tracker.new(take machine: Machine) -> Tracker {
  claim identical(result.machine, old machine) and result.history.is_empty()

  var candidates = Candidates()
  candidates[0] = Usage { always: BitSet.new(), sometimes: BitSet.new() }
  follow_hidden_moves(machine, edit candidates, proof_only([]))
  prove every path: Path {
    if explains(machine.edges, [], path) { allows_for(candidates, machine.edges, path) }
  } by {
    start_allows_for(machine.edges, candidates, path)
  }

  Tracker { machine, history: [], candidates }
}

// Adds an event to the history. If nothing explains it, this changes nothing and returns false.
pub fn Tracker.record(edit self, label: Label) -> Bool {
  require label is not :hidden

  // It's accepted exactly when some state that's consistent with the whole history permits it.
  claim result == any edge in @machine.edges {
    edge.label == label and is_possible(@machine.edges, old @history, edge.from)
  }

  claim if result { @history == old @history + [label] } else { identical(self, old self) }
  claim identical(@machine, old @machine)

  var next = follow_label(@machine, @candidates, label, proof_only(@history))
  if next.is_empty() { return false }
  spec first = next
  follow_hidden_moves(@machine, edit next, proof_only(@history + [label]))
  proof growth_keeps_followed(@machine.edges, @candidates, label, first, next)
  prove every path: Path {
    if explains(@machine.edges, @history + [label], path) { allows_for(next, @machine.edges, path) }
  } by {
    next_allows_for(@machine.edges, @history, label, @candidates, next, path)
  }

  @candidates = next
  @history.push(label)
  true
}

pub proof fn candidates_are_the_possible_states(tracker: Tracker) {
  claim every state: Size {
    tracker.candidates.has(state) == is_possible(tracker.machine.edges, tracker.history, state)
  }
}

pub proof fn hidden_moves_lead_to_candidates(tracker: Tracker) {
  spec edges = tracker.machine.edges

  claim every edge in edges {
    if edge.label is :hidden and tracker.candidates.has(edge.from) {
      tracker.candidates.has(edge.to)
    }
  }

  prove every id, edge in edges {
    every path: Path {
      if edge.label is :hidden
          and explains(edges, tracker.history, path)
          and end_of(edges, path) == edge.from {
        tracker.candidates.has(edge.to)
      }
    }
  } by {
    one_more_step(edges, tracker.history, path, id)
  }
}

// The usage of all the explanations, wherever they end.
pub fn Tracker.usage(self) -> Usage {
  claim every id: Int {
    result.always.has(id) == every path: Path {
      if explains(@machine.edges, @history, path) { takes_edge(path, id) }
    }
  }

  claim every id: Int {
    result.sometimes.has(id) == any path: Path {
      explains(@machine.edges, @history, path) and takes_edge(path, id)
    }
  }

  merged(@candidates)
}

fn merged(candidates: Candidates) -> Usage {
  require candidates.size > 0
  claim every state: Size {
    if candidates.has(state) { covers(result, candidates[state]) }
  }

  claim every id: Int {
    result.always.has(id) or any state: Size {
      candidates.has(state) and not candidates[state].always.has(id)
    }
  }

  claim every id: Int {
    if result.sometimes.has(id) {
      any state: Size {
        candidates.has(state) and candidates[state].sometimes.has(id)
      }
    }
  }

  states = candidates.keys()
  var total = copy candidates[states[0]]
  for at in 1..states.size {
    invariant every done in 0..at { covers(total, candidates[states[done]]) }

    total.include(candidates[states[at]])
  }

  total
}

fn follow_label(
  machine: Machine,
  candidates: Candidates,
  label: Label,
  history: ProofOnly<List<Label>>,
) -> Candidates {
  proved require label is not :hidden and invents_nothing(machine, history, candidates)
  claim invents_nothing(machine, history + [label], result)
  claim are_followed(machine.edges, candidates, label, result)
  claim if result.size > 0 {
    any edge in machine.edges { edge.label == label and candidates.has(edge.from) }
  }

  var next = Candidates()
  states = candidates.keys()
  for at, state in states {
    invariant every done in 0..at {
      is_followed(machine.edges, states[done], candidates[states[done]], label, next)
    }

    _ = follow_edges(machine, state, candidates[state], label, edit next, history)
  }

  next
}

// A state is visited again whenever its usage changes, since the states after it inherit that.
fn follow_hidden_moves(
  machine: Machine,
  edit candidates: Candidates,
  history: ProofOnly<List<Label>>,
) {
  proved require invents_nothing(machine, history, candidates)
  claim invents_nothing(machine, history, candidates) and only_grew(old candidates, candidates)
  claim are_followed(machine.edges, candidates, :hidden, candidates)
  claim terminates

  var pending = Set.of(candidates.keys())
  while not pending.is_empty() {
    decreases (room_to_grow(machine, candidates), pending.size)

    spec before = candidates
    take_tour(machine, edit candidates, edit pending, history)
    proof growth_takes_room(machine, history, before, candidates)
    prove pending.is_empty() or has_grown(before, candidates, pending.key_at(0))
  }
}

// Visits each pending state, and those that this changes further along the tour.
fn take_tour(
  machine: Machine,
  edit candidates: Candidates,
  edit pending: Set<Size>,
  history: ProofOnly<List<Label>>,
) {
  proved require invents_nothing(machine, history, candidates)
  proved require is_left_to_do(machine.edges, candidates, pending)
  claim invents_nothing(machine, history, candidates) and only_grew(old candidates, candidates)
  claim is_left_to_do(machine.edges, candidates, pending)
  claim every state: Size {
    if pending.has(state) { has_grown(old candidates, candidates, state) }
  }

  tour = machine.tours.from(pending.keys())
  for at, state in tour {
    invariant invents_nothing(machine, history, candidates)
      and only_grew(old candidates, candidates)
    invariant is_left_to_do(machine.edges, candidates, pending)
    invariant every other: Size {
      if pending.has(other) {
        tour[at..].has(other) or has_grown(old candidates, candidates, other)
      }
    }

    if not pending.swap_remove(state) { continue }
    usage = copy candidates[state]
    pending.extend(follow_edges(machine, state, usage, :hidden, edit candidates, history))
  }
}

// Takes each edge with this label from a state, and returns the states in next that this changed.
fn follow_edges(
  machine: Machine,
  state: Size,
  usage: Usage,
  label: Label,
  edit next: Candidates,
  history: ProofOnly<List<Label>>,
) -> List<Size> {
  proved require state < machine.outgoing.size and is_real(machine.edges, history, state, usage)
  proved require invents_nothing(machine, history_after(history, label), next)
  claim invents_nothing(machine, history_after(history, label), next) and only_grew(old next, next)
  claim is_followed(machine.edges, state, usage, label, next)
  claim every other in result { has_grown(old next, next, other) }
  claim every other: Size {
    result.has(other) or identical(next.get(other), (old next).get(other))
  }

  claim identical(next, old next)
    or any edge in machine.edges { edge.label == label and edge.from == state }

  var changed = List<Size>()
  for at, id in machine.outgoing[state] {
    invariant every done in machine.outgoing[state][..at] {
      if machine.edges[done].label == label { inherits(next, machine.edges[done].to, usage, done) }
    }

    edge = machine.edges[id]
    if edge.label != label { continue }
    longer = usage.followed_by(id)
    proof extension_is_real(machine.edges, history, usage, id, longer)
    if arrive(edit next, edge.to, longer) { changed.push(edge.to) }
  }

  changed
}

// Adds some explanations that end in a state, and returns true if that changed anything.
fn arrive(edit candidates: Candidates, state: Size, take usage: Usage) -> Bool {
  if edit candidates.get(state) is some(known) {
    if known.includes(usage) { return false }
    known.include(usage)
  } else {
    candidates[state] = usage
  }

  true
}

fn Usage.followed_by(self, id: Size) -> Usage {
  claim is_extension(self, id, result)

  var longer = copy self
  longer.always.add(id)
  longer.sometimes.add(id)
  longer
}

fn Usage.includes(self, other: Usage) -> Bool {
  other.always.has_all(@always) and @sometimes.has_all(other.sometimes)
}

fn Usage.include(edit self, other: Usage) {
  @always.retain_all(other.always)
  @sometimes.add_all(other.sometimes)
}
