// Where hidden moves can take a component, and so which inputs it's ready for.

part of machine

// The inputs that a state takes, at once or after hidden moves.
pub fn Machine.inputs_taken(self, state: Size) -> Set<Size> {
  var reached = Set.of([state]), inputs = Set<Size>(), done = 0
  while done < reached.size {
    for id in @outgoing[reached.key_at(done)] {
      edge = @edges[id]
      if edge.label is :hidden { reached.add(edge.to) }
      if edge.label is :input(input) { inputs.add(input) }
    }

    done += 1
  }

  inputs
}

// Marks one state in each resting group, in which hidden moves lead from each state to all, and
// never out.
fn anchors(edges: [Edge], state_count: Size) -> List<Bool> {
  proved require fits(edges, state_count)

  sources = hidden_sources(edges, state_count)

  // No pick drifts to an earlier one. So if they're tried again from the last, all that drift to
  // another are left out.
  picks = destinations(sources, List.filled_by(state_count, state => Size(state)))
  var is_anchor = List.filled(state_count, false)
  for state in destinations(sources, picks.reversed()) { is_anchor[state] = true }
  is_anchor
}

// Picks each of the states in turn, unless it drifts to one that's been picked.
fn destinations(sources: [List<Size>], states: [Size]) -> List<Size> {
  var picks = List<Size>(), is_settled = List.filled(sources.size, false)
  for state in states {
    if is_settled[state] { continue }
    picks.push(state)
    var pending: List<Size> = [state]
    while pending.pop() is some(next) {
      if is_settled[next] { continue }
      is_settled[next] = true
      pending.extend(sources[next])
    }
  }

  picks
}

// For each state, the states that have a hidden move to it.
fn hidden_sources(edges: [Edge], state_count: Size) -> List<List<Size>> {
  proved require fits(edges, state_count)
  claim result.size == state_count
  claim every edge in edges {
    if edge.label is :hidden { result[edge.to].has(edge.from) }
  }

  claim are_sources(edges, result)

  var sources = List.filled(state_count, List<Size>())
  for at, edge in edges {
    invariant every id in 0..at {
      if edges[id].label is :hidden { sources[edges[id].to].has(edges[id].from) }
    }

    invariant are_sources(edges, sources)

    if edge.label is :hidden { sources[edge.to].push(edge.from) }
  }

  sources
}

spec fn are_sources(edges: [Edge], sources: [List<Size>]) -> Bool {
  every to, states in sources {
    every from in states { from < sources.size and moves_unseen(edges, from, to) }
  }
}
