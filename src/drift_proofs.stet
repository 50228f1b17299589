// Lemmas about chains of hidden moves.

part of machine

pub proof fn drifts_to_itself(edges: [Edge], state: Int) {
  claim drifts_to(edges, state, state)

  prove leads_unseen(edges, state, :stay, state)
}

proof fn a_move_is_a_drift(edges: [Edge], from: Int, to: Int) {
  require moves_unseen(edges, from, to)
  claim drifts_to(edges, from, to)

  prove every id, edge in edges {
    if edge.from == from and edge.label is :hidden and edge.to == to { drifts_to(edges, from, to) }
  } by {
    prove leads_unseen(edges, from, :move(id, :stay), to)
  }
}

pub proof fn drifts_join(edges: [Edge], from: Int, middle: Int, to: Int) {
  require drifts_to(edges, from, middle) and drifts_to(edges, middle, to)
  claim drifts_to(edges, from, to)

  prove every moves: Moves {
    if leads_unseen(edges, from, moves, middle) { drifts_to(edges, from, to) }
  } by {
    moves_join(edges, from, moves, middle, to)
  }
}

proof fn moves_join(edges: [Edge], from: Int, moves: Moves, middle: Int, to: Int) {
  require leads_unseen(edges, from, moves, middle) and drifts_to(edges, middle, to)
  claim drifts_to(edges, from, to)

  if moves is :move(id, rest) {
    moves_join(edges, edges[id].to, rest, middle, to)
    prove every later: Moves {
      if leads_unseen(edges, edges[id].to, later, to) { drifts_to(edges, from, to) }
    } by {
      prove leads_unseen(edges, from, :move(id, later), to)
    }
  }
}

// If no hidden move leads out of some states, no chain of them does.
pub proof fn drift_stays_inside(edges: [Edge], states: [Size], from: Size) {
  require states.has(from) and every edge in edges {
    if edge.label is :hidden and states.has(edge.from) { states.has(edge.to) }
  }

  claim every to: Size {
    if drifts_to(edges, from, to) { states.has(to) }
  }

  prove every to: Size {
    every moves: Moves {
      if leads_unseen(edges, from, moves, to) { states.has(to) }
    }
  } by {
    moves_stay_inside(edges, states, from, moves, to)
  }
}

proof fn moves_stay_inside(edges: [Edge], states: [Size], from: Size, moves: Moves, to: Size) {
  require states.has(from) and every edge in edges {
    if edge.label is :hidden and states.has(edge.from) { states.has(edge.to) }
  }

  require leads_unseen(edges, from, moves, to)
  claim states.has(to)

  if moves is :move(id, rest) { moves_stay_inside(edges, states, edges[id].to, rest, to) }
}

// If marks pass back along every hidden move among some states, they pass back along any chain.
proof fn moves_lead_back(
  edges: [Edge],
  states: [Size],
  marked: Set<Size>,
  from: Size,
  moves: Moves,
  to: Size,
) {
  require states.has(from) and every edge in edges {
    if edge.label is :hidden and states.has(edge.from) {
      states.has(edge.to) and (marked.has(edge.from) or not marked.has(edge.to))
    }
  }

  require leads_unseen(edges, from, moves, to) and marked.has(to)
  claim marked.has(from)

  if moves is :move(id, rest) {
    moves_lead_back(edges, states, marked, edges[id].to, rest, to)
  }
}

proof fn input_passes_back(machine: Machine, from: Int, to: Int, input: Size) {
  spec forced = machine.forced_moves()

  require moves_unseen(forced, from, to) and machine.takes_input(to, input)

  claim machine.takes_input(from, input)

  a_move_is_a_drift(forced, from, to)
  prove every edge in machine.edges {
    if drifts_to(forced, to, edge.from) { drifts_to(forced, from, edge.from) }
  } by {
    drifts_join(forced, from, to, edge.from)
  }
}

// A state that takes an input has an edge for it, or a forced move.
pub proof fn taking_has_a_first_step(machine: Machine, state: Int, input: Size) {
  require machine.takes_input(state, input)

  claim any edge in machine.edges {
    edge.from == state
      and (edge.label == :input(input)
        or (edge.label is :hidden and not machine.choosers.has(state)))
  }
}
