// Lemmas about chains of hidden moves.

part of machine

pub proof fn drifts_to_itself(edges: [Edge], state: Int) {
  claim drifts_to(edges, state, state)

  prove leads_unseen(edges, state, :stay, state)
}

proof fn a_move_is_a_drift(edges: [Edge], from: Int, to: Int) {
  require moves_unseen(edges, from, to)
  claim drifts_to(edges, from, to)

  prove every id, edge in edges {
    if edge.from == from and edge.label is :hidden and edge.to == to { drifts_to(edges, from, to) }
  } by {
    prove leads_unseen(edges, from, :move(id, :stay), to)
  }
}

pub proof fn drifts_join(edges: [Edge], from: Int, middle: Int, to: Int) {
  require drifts_to(edges, from, middle) and drifts_to(edges, middle, to)
  claim drifts_to(edges, from, to)

  prove every moves: Moves {
    if leads_unseen(edges, from, moves, middle) { drifts_to(edges, from, to) }
  } by {
    moves_join(edges, from, moves, middle, to)
  }
}

proof fn moves_join(edges: [Edge], from: Int, moves: Moves, middle: Int, to: Int) {
  require leads_unseen(edges, from, moves, middle) and drifts_to(edges, middle, to)
  claim drifts_to(edges, from, to)

  if moves is :move(id, rest) {
    moves_join(edges, edges[id].to, rest, middle, to)
    prove every later: Moves {
      if leads_unseen(edges, edges[id].to, later, to) { drifts_to(edges, from, to) }
    } by {
      prove leads_unseen(edges, from, :move(id, later), to)
    }
  }
}

// If no hidden move leads out of some states, no chain of them does.
pub proof fn drift_stays_inside(edges: [Edge], states: [Size], from: Size) {
  require states.has(from) and every edge in edges {
    if edge.label is :hidden and states.has(edge.from) { states.has(edge.to) }
  }

  claim every to: Size {
    if drifts_to(edges, from, to) { states.has(to) }
  }

  prove every to: Size {
    every moves: Moves {
      if leads_unseen(edges, from, moves, to) { states.has(to) }
    }
  } by {
    moves_stay_inside(edges, states, from, moves, to)
  }
}

proof fn moves_stay_inside(edges: [Edge], states: [Size], from: Size, moves: Moves, to: Size) {
  require states.has(from) and every edge in edges {
    if edge.label is :hidden and states.has(edge.from) { states.has(edge.to) }
  }

  require leads_unseen(edges, from, moves, to)
  claim states.has(to)

  if moves is :move(id, rest) { moves_stay_inside(edges, states, edges[id].to, rest, to) }
}
