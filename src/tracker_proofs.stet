// Why the tracker's candidates are exactly right. They miss nothing, by induction on a path, since
// every edge that could be taken has been followed. They invent nothing, since each is made by
// adding an edge to explanations that exist.

part of tracker

// The second usage stands for no explanation that the first doesn't allow for.
spec fn covers(usage: Usage, other: Usage) -> Bool {
  (every id: Int {
    if usage.always.has(id) { other.always.has(id) }
  })
    and every id: Int {
      if other.sometimes.has(id) { usage.sometimes.has(id) }
    }
}

spec fn only_grew(before: Candidates, after: Candidates) -> Bool {
  every state: Size {
    if before.has(state) { after.has(state) and covers(after[state], before[state]) }
  }
}

// The state allows for the explanations behind this usage, followed by this edge.
spec fn inherits(candidates: Candidates, state: Size, usage: Usage, last: Int) -> Bool {
  candidates.has(state)
    and (every id: Int {
      if candidates[state].always.has(id) { usage.always.has(id) or id == last }
    })
    and every id: Int {
      if usage.sometimes.has(id) or id == last { candidates[state].sometimes.has(id) }
    }
}

// Every edge with this label has been followed from the state.
spec fn is_followed(
  edges: [Edge],
  state: Size,
  usage: Usage,
  label: Label,
  next: Candidates,
) -> Bool {
  every id, edge in edges {
    if edge.from == state and edge.label == label { inherits(next, edge.to, usage, id) }
  }
}

spec fn are_followed(
  edges: [Edge],
  candidates: Candidates,
  label: Label,
  next: Candidates,
) -> Bool {
  every state: Size {
    if candidates.has(state) { is_followed(edges, state, candidates[state], label, next) }
  }
}

// The pending states are candidates, and the hidden moves of all the others have been followed.
spec fn is_left_to_do(edges: [Edge], candidates: Candidates, pending: Set<Size>) -> Bool {
  every state: Size {
    if pending.has(state) {
      candidates.has(state)
    } else if candidates.has(state) {
      is_followed(edges, state, candidates[state], :hidden, candidates)
    }
  }
}

spec fn allows_for(candidates: Candidates, edges: [Edge], path: Path) -> Bool {
  state = end_of(edges, path)
  candidates.has(state)
    and (every id: Int {
      if candidates[state].always.has(id) { takes_edge(path, id) }
    })
    and every id: Int {
      if takes_edge(path, id) { candidates[state].sometimes.has(id) }
    }
}

spec fn misses_nothing(edges: [Edge], history: [Label], candidates: Candidates) -> Bool {
  every path: Path {
    if explains(edges, history, path) { allows_for(candidates, edges, path) }
  }
}

spec fn is_within(usage: Usage, edge_count: Int) -> Bool {
  every id: Int {
    if usage.always.has(id) or usage.sometimes.has(id) { 0 <= id < edge_count }
  }
}

spec fn is_real(edges: [Edge], history: [Label], state: Int, usage: Usage) -> Bool {
  is_possible(edges, history, state)
    and is_within(usage, edges.size)
    and (every id: Int {
      usage.always.has(id) or can_end(edges, history, state, id, false)
    })
    and every id: Int {
      if usage.sometimes.has(id) { can_end(edges, history, state, id, true) }
    }
}

spec fn invents_nothing(machine: Machine, history: [Label], candidates: Candidates) -> Bool {
  every state: Size {
    if candidates.has(state) {
      state < machine.outgoing.size and is_real(machine.edges, history, state, candidates[state])
    }
  }
}

spec fn is_extension(usage: Usage, last: Int, longer: Usage) -> Bool {
  (every id: Int {
    longer.always.has(id) == (usage.always.has(id) or id == last)
  })
    and every id: Int {
      longer.sometimes.has(id) == (usage.sometimes.has(id) or id == last)
    }
}

spec fn history_after(history: [Label], label: Label) -> [Label] {
  if label is :hidden { history } else { history + [label] }
}

proof fn one_more_step(edges: [Edge], history: [Label], path: Path, id: Int) {
  require 0 <= id < edges.size
    and explains(edges, history, path)
    and end_of(edges, path) == edges[id].from
  claim explains(edges, history_after(history, edges[id].label), :step(path, id))
}

proof fn extension_is_real(
  edges: [Edge],
  history: [Label],
  usage: Usage,
  last: Int,
  longer: Usage,
) {
  require 0 <= last < edges.size and is_real(edges, history, edges[last].from, usage)
  require is_extension(usage, last, longer)
  claim is_real(edges, history_after(history, edges[last].label), edges[last].to, longer)

  after = history_after(history, edges[last].label)
  prove every path: Path {
    if explains(edges, history, path) and end_of(edges, path) == edges[last].from {
      is_possible(edges, after, edges[last].to) and every id: Int {
        can_end(edges, after, edges[last].to, id, id == last or takes_edge(path, id))
      }
    }
  } by {
    one_more_step(edges, history, path, last)
  }
}

proof fn start_allows_for(edges: [Edge], candidates: Candidates, path: Path) {
  require allows_for(candidates, edges, :start)
    and are_followed(edges, candidates, :hidden, candidates)
  require explains(edges, [], path)
  claim allows_for(candidates, edges, path)

  if path is :step(before, id) { start_allows_for(edges, candidates, before) }
}

proof fn next_allows_for(
  edges: [Edge],
  history: [Label],
  label: Label,
  candidates: Candidates,
  next: Candidates,
  path: Path,
) {
  require misses_nothing(edges, history, candidates)
  require are_followed(edges, candidates, label, next) and are_followed(edges, next, :hidden, next)
  require explains(edges, history + [label], path)
  claim allows_for(next, edges, path)

  if path is :step(before, id) {
    if edges[id].label is :hidden {
      next_allows_for(edges, history, label, candidates, next, before)

      // A hidden move stays among the new candidates.
      step_allows_for(edges, next, next, before, id)
    } else {
      // This edge is the new event, so the path before it explains the old history.
      step_allows_for(edges, candidates, next, before, id)
    }
  }
}

proof fn step_allows_for(
  edges: [Edge],
  candidates: Candidates,
  next: Candidates,
  path: Path,
  id: Int,
) {
  require 0 <= id < edges.size and edges[id].from == end_of(edges, path)
  require allows_for(candidates, edges, path)
    and are_followed(edges, candidates, edges[id].label, next)
  claim allows_for(next, edges, :step(path, id))
}

proof fn growth_keeps_followed(
  edges: [Edge],
  candidates: Candidates,
  label: Label,
  before: Candidates,
  after: Candidates,
) {
  require are_followed(edges, candidates, label, before) and only_grew(before, after)
  claim are_followed(edges, candidates, label, after)
}
