// A model whose states, inputs and outputs have been replaced by numbers. It starts in state 0.
//
// Silence and restarts are edges like any other, so that one rule follows every kind of event.

part drift, drift_proofs

import bitset { BitSet }
import ./tours { Tours }

pub type Label = hidden | input(Size) | output(Size) | silence | restart
pub data Edge { from: Size, label: Label, to: Size }

pub type Machine {
  // The model's transitions come first, in their own order.
  pub readonly edges: List<Edge>,
  // For each state, the positions of the edges that leave it.
  pub readonly outgoing: List<List<Size>>,
  // The states that a component needn't leave unseen. The hidden moves of the others are forced.
  pub readonly choosers: BitSet,
  // For each state, the states that have a forced move to it.
  forced_sources: List<List<Size>>,
  // Which states are enough to ask, to find the inputs that are safe to send.
  pub readonly is_anchor: List<Bool>,
  pub readonly tours: Tours,
}
  claim @outgoing.size > 0 and fits(@edges, @outgoing.size)
  claim is_index(@outgoing, @edges)
  claim @forced_sources.size == @outgoing.size and are_sources(@forced_moves(), @forced_sources)
  claim every edge in @forced_moves() {
    edge.to < @forced_sources.size and @forced_sources[edge.to].has(edge.from)
  }
  claim @is_anchor.size == @outgoing.size and anchors_every_state(@forced_moves(), @is_anchor)
  claim @tours.group_of.size == @outgoing.size

pub spec fn fits(edges: [Edge], state_count: Int) -> Bool {
  every edge in edges { edge.from < state_count and edge.to < state_count }
}

pub spec fn is_index(outgoing: [List<Size>], edges: [Edge]) -> Bool {
  (every id, edge in edges { edge.from < outgoing.size and outgoing[edge.from].has(id) })
    and every state, ids in outgoing {
      every id in ids { id < edges.size and edges[id].from == state }
    }
}

// A state that isn't excused owes a response if it has an output, or a hidden move to a state that
// owes one.
pub spec fn owes_response(transitions: [Edge], is_excused: [Bool], state: Int) -> Bool {
  any chain: Chain { leads_to_output(transitions, is_excused, state, chain) }
}

// The positions of some hidden moves, and then of an output.
pub spec type Chain = output(Int) | hidden(Int, Chain)

pub spec fn leads_to_output(
  transitions: [Edge],
  is_excused: [Bool],
  state: Int,
  chain: Chain,
) -> Bool {
  if not 0 <= state < is_excused.size or is_excused[state] { return false }
  match chain {
    :output(id) => 0 <= id < transitions.size
      and transitions[id].from == state
      and transitions[id].label is :output(_)
    :hidden(id, rest) => 0 <= id < transitions.size
      and transitions[id].from == state
      and transitions[id].label is :hidden
      and leads_to_output(transitions, is_excused, transitions[id].to, rest)
  }
}

// It has the model's transitions, and adds just a restart for each state and the allowed silences.
pub spec fn Machine.is_built_from(self, transitions: [Edge], is_excused: [Bool]) -> Bool {
  @outgoing.size == is_excused.size
    and transitions.is_prefix_of(@edges)
    and (every id in transitions.size..@edges.size {
      edge = @edges[id]
      (edge.label is :restart and edge.to == 0)
        or (edge.label is :silence
          and edge.to == edge.from
          and not owes_response(transitions, is_excused, edge.from))
    })
    and every state in 0..is_excused.size {
      owes_response(transitions, is_excused, state)
        or @edges.has(Edge { from: state, label: :silence, to: state })
    }
    and every state in 0..is_excused.size {
      @edges.has(Edge { from: state, label: :restart, to: 0 })
    }
    and every state in 0..is_excused.size {
      @choosers.has(state) == has_choice(transitions, is_excused, state)
    }
}

// is_excused has an item for each state, which is true if the model allows it to be silent.
pub fn Machine.new(transitions: [Edge], is_excused: [Bool]) -> Machine {
  proved require is_excused.size > 0 and fits(transitions, is_excused.size)
  claim result.is_built_from(transitions, is_excused)

  owes = owing_states(transitions, is_excused)
  var edges = copy transitions
  for state in 0..owes.size {
    if not owes[state] { edges.push(Edge { from: state, label: :silence, to: state }) }
  }

  for state in 0..owes.size { edges.push(Edge { from: state, label: :restart, to: 0 }) }

  var outgoing = List.filled(owes.size, List<Size>())
  for id, edge in edges { outgoing[edge.from].push(id) }
  choosers = choosing_states(transitions, is_excused)
  forced_moves = edges.filter(edge => edge.label is :hidden and not choosers.has(edge.from))
  forced_sources = hidden_sources(forced_moves, owes.size)
  is_anchor = anchors(forced_sources, proof_only(forced_moves))
  tours = Tours.new(hidden_sources(edges, owes.size))
  Machine { edges, outgoing, choosers, forced_sources, is_anchor, tours }
}

// Only a state that owes no response has an edge for a silence.
pub spec fn Machine.may_be_silent(self, state: Int) -> Bool {
  @edges.any(edge => edge.from == state and edge.label is :silence)
}

pub fn Machine.owes(self, state: Size) -> Bool {
  proved require state < @outgoing.size
  claim result == not @may_be_silent(state)

  not @outgoing[state].any(id => @edges[id].label is :silence)
}

// Adds the states that these lead to without a restart. It doesn't look beyond one that's there.
pub fn Machine.add_reachable(self, starts: [Size], edit reached: BitSet) {
  var pending = starts.filter(state => reached.add(state))
  while pending.pop() is some(state) {
    for id in @outgoing[state] {
      edge = @edges[id]
      if edge.label is not :restart and reached.add(edge.to) { pending.push(edge.to) }
    }
  }
}

fn choosing_states(transitions: [Edge], is_excused: [Bool]) -> BitSet {
  claim every state: Int {
    result.has(state) == has_choice(transitions, is_excused, state)
  }

  var choosers = BitSet.new()
  for state in 0..is_excused.size {
    if is_excused[state] { choosers.add(state) }
  }

  for edge in transitions {
    if edge.label is :output(_) { choosers.add(edge.from) }
  }

  choosers
}

fn owing_states(transitions: [Edge], is_excused: [Bool]) -> List<Bool> {
  proved require fits(transitions, is_excused.size)
  claim result.size == is_excused.size
  claim every state, owes in result { owes == owes_response(transitions, is_excused, state) }

  sources = hidden_sources(transitions, is_excused.size)
  var pending = List<Size>()
  for at, edge in transitions {
    prove if edge.label is :output(_) and not is_excused[edge.from] {
      leads_to_output(transitions, is_excused, edge.from, :output(at))
    }

    if edge.label is :output(_) { pending.push(edge.from) }
  }

  var owes = List.filled(is_excused.size, false)
  while pending.pop() is some(state) {
    invariant every other in pending {
      other < is_excused.size
        and (is_excused[other] or owes_response(transitions, is_excused, other))
    }

    invariant every other in 0..owes.size {
      if owes[other] { owes_response(transitions, is_excused, other) }
    }

    invariant every edge in transitions {
      if edge.label is :output(_) or (edge.label is :hidden and owes[edge.to]) {
        owes[edge.from] or is_excused[edge.from] or pending.has(edge.from)
      }
    }

    decreases (owes.count(is_known => not is_known), pending.size)

    if owes[state] or is_excused[state] { continue }
    prove every from in sources[state] {
      is_excused[from] or owes_response(transitions, is_excused, from)
    } by {
      debt_passes_back(transitions, is_excused, from, state)
    }

    owes[state] = true
    pending.extend(sources[state])
  }

  prove every state in 0..owes.size {
    every chain: Chain {
      if leads_to_output(transitions, is_excused, state, chain) { owes[state] }
    }
  } by {
    no_debt_is_missed(transitions, is_excused, owes, state, chain)
  }

  owes
}

spec fn moves_unseen(transitions: [Edge], from: Int, to: Int) -> Bool {
  any edge in transitions {
    edge.from == from and edge.label is :hidden and edge.to == to
  }
}

proof fn debt_passes_back(transitions: [Edge], is_excused: [Bool], from: Int, to: Int) {
  require 0 <= from < is_excused.size and moves_unseen(transitions, from, to)
  require owes_response(transitions, is_excused, to)
  claim is_excused[from] or owes_response(transitions, is_excused, from)

  prove every id, edge in transitions {
    every chain: Chain {
      if edge.from == from
          and edge.label is :hidden
          and not is_excused[from]
          and leads_to_output(transitions, is_excused, edge.to, chain) {
        owes_response(transitions, is_excused, from)
      }
    }
  } by {
    prove leads_to_output(transitions, is_excused, from, :hidden(id, chain))
  }
}

proof fn no_debt_is_missed(
  transitions: [Edge],
  is_excused: [Bool],
  owes: [Bool],
  state: Int,
  chain: Chain,
) {
  require owes.size == is_excused.size and fits(transitions, owes.size)
  require every edge in transitions {
    if edge.label is :output(_) or (edge.label is :hidden and owes[edge.to]) {
      owes[edge.from] or is_excused[edge.from]
    }
  }

  require leads_to_output(transitions, is_excused, state, chain)
  claim 0 <= state < owes.size and owes[state]

  if chain is :hidden(id, rest) {
    no_debt_is_missed(transitions, is_excused, owes, transitions[id].to, rest)
  }
}
