// Where hidden moves can take a component, and so which inputs it's ready for.

part of machine

// The positions of some hidden moves, with the first outermost.
pub spec type Moves = stay | move(Int, Moves)

pub spec fn leads_unseen(edges: [Edge], from: Int, moves: Moves, to: Int) -> Bool {
  match moves {
    :stay => from == to
    :move(id, rest) => 0 <= id < edges.size
      and edges[id].from == from
      and edges[id].label is :hidden
      and leads_unseen(edges, edges[id].to, rest, to)
  }
}

// Hidden moves lead from one state to the other, or they're the same.
pub spec fn drifts_to(edges: [Edge], from: Int, to: Int) -> Bool {
  any moves: Moves { leads_unseen(edges, from, moves, to) }
}

// A component needn't leave this state unseen, since it may stay silent there, or speak instead.
pub spec fn has_choice(transitions: [Edge], is_excused: [Bool], state: Int) -> Bool {
  (0 <= state < is_excused.size and is_excused[state])
    or any edge in transitions { edge.from == state and edge.label is :output(_) }
}

// The hidden moves that an input may wait for.
pub spec fn Machine.forced_moves(self) -> [Edge] {
  @edges.filter(edge => edge.label is :hidden and not @choosers.has(edge.from))
}

// The state takes the input, at once or after forced moves.
pub spec fn Machine.takes_input(self, state: Int, input: Size) -> Bool {
  any edge in @edges {
    edge.label == :input(input) and drifts_to(@forced_moves(), state, edge.from)
  }
}

pub spec fn anchors_every_state(edges: [Edge], is_anchor: [Bool]) -> Bool {
  every state in 0..is_anchor.size {
    any anchor in 0..is_anchor.size { is_anchor[anchor] and drifts_to(edges, state, anchor) }
  }
}

// The inputs that a state takes, at once or after forced moves. One may be listed more than once.
pub fn Machine.inputs_taken(self, state: Size) -> List<Size> {
  spec forced = @forced_moves()

  require state < @outgoing.size
  claim every input: Size { result.has(input) == @takes_input(state, input) }

  proof drifts_to_itself(forced, state)
  var reached = Set.of([state]), inputs = List<Size>(), done = 0
  while done < reached.size {
    invariant 0 <= done <= reached.size and reached.has(state)
    invariant every other in reached { other < @outgoing.size and drifts_to(forced, state, other) }
    invariant every input in inputs { @takes_input(state, input) }
    invariant every at in 0..done {
      every id in @outgoing[reached.key_at(at)] { @is_noted(@edges[id], reached, inputs) }
    }

    invariant reached.size <= @outgoing.size
    decreases @outgoing.size - done

    from = reached.key_at(done)
    for position, id in @outgoing[from] {
      invariant done < reached.size and reached.key_at(done) == from and reached.has(state)
      invariant every other in reached {
        other < @outgoing.size and drifts_to(forced, state, other)
      }

      invariant every input in inputs { @takes_input(state, input) }
      invariant every at in 0..done {
        every earlier in @outgoing[reached.key_at(at)] {
          @is_noted(@edges[earlier], reached, inputs)
        }
      }

      invariant every earlier in @outgoing[from][..position] {
        @is_noted(@edges[earlier], reached, inputs)
      }

      edge = @edges[id]
      is_forced = edge.label is :hidden and not @choosers.has(from)
      prove if is_forced { drifts_to(forced, state, edge.to) } by {
        a_move_is_a_drift(forced, from, edge.to)
        drifts_join(forced, state, from, edge.to)
      }

      if is_forced { reached.add(edge.to) }
      if edge.label is :input(input) { inputs.push(input) }
    }

    proof pigeonhole_in_range(reached.keys(), other => other, 0, @outgoing.size)
    done += 1
  }

  prove every edge in @edges {
    if reached.has(edge.from) { @is_noted(edge, reached, inputs) }
  }

  proof drift_stays_inside(forced, reached.keys(), state)
  inputs
}

// The search has what this edge adds to it.
spec fn Machine.is_noted(self, edge: Edge, reached: Set<Size>, inputs: [Size]) -> Bool {
  match edge.label {
    :hidden => @choosers.has(edge.from) or reached.has(edge.to)
    :input(input) => inputs.has(input)
    else => true
  }
}

// No hidden move leads out of these states.
pub spec fn Machine.is_closed(self, states: [Size]) -> Bool {
  (every state in states { state < @outgoing.size }) and every edge in @edges {
    if edge.label is :hidden and states.has(edge.from) { states.has(edge.to) }
  }
}

// Those of the states that take an input.
pub fn Machine.takers(self, states: [Size], input: Size) -> Set<Size> {
  spec forced = @forced_moves()

  proved require @is_closed(states)
  claim every state in states { result.has(state) == @takes_input(state, input) }

  var takers = Set<Size>(), unmarked = Set.of(states)
  var pending =
    states.filter(state => @outgoing[state].any(id => @edges[id].label == :input(input)))

  prove every state in pending { @takes_input(state, input) } by { drifts_to_itself(forced, state) }
  while pending.pop() is some(state) {
    invariant every other: Size {
      states.has(other) == (unmarked.has(other) or takers.has(other))
    }

    invariant every other in pending { @takes_input(other, input) }
    invariant every other in takers { @takes_input(other, input) }
    invariant every edge in @edges {
      if edge.label == :input(input) and states.has(edge.from) {
        takers.has(edge.from) or pending.has(edge.from)
      }
    }

    invariant every edge in forced {
      if takers.has(edge.to) and states.has(edge.from) {
        takers.has(edge.from) or pending.has(edge.from)
      }
    }

    decreases (unmarked.size, pending.size)

    if not unmarked.swap_remove(state) { continue }
    prove every from in @forced_sources[state] { @takes_input(from, input) } by {
      input_passes_back(self, from, state, input)
    }

    takers.add(state)
    pending.extend(@forced_sources[state])
  }

  prove every state in states {
    every edge in @edges {
      every moves: Moves {
        if edge.label == :input(input) and leads_unseen(forced, state, moves, edge.from) {
          takers.has(state)
        }
      }
    }
  } by {
    moves_stay_inside(forced, states, state, moves, edge.from)
    moves_lead_back(forced, states, takers, state, moves, edge.from)
  }

  takers
}

// Marks one state in each resting group, in which these moves lead from each state to all, and
// never out. They're the forced ones, so a state that has a choice is a group by itself.
fn anchors(sources: [List<Size>], edges: ProofOnly<List<Edge>>) -> List<Bool> {
  proved require are_sources(edges, sources)
  claim result.size == sources.size and anchors_every_state(edges, result)

  states = List.filled_by(sources.size, state => Size(state))

  // No pick drifts to an earlier one. So if they're tried again from the last, all that drift to
  // another are left out.
  picks = destinations(sources, states, edges).reversed()
  kept = destinations(sources, picks, edges)
  prove every state in states {
    every pick in picks {
      every anchor in kept {
        if drifts_to(edges, state, pick) and drifts_to(edges, pick, anchor) {
          drifts_to(edges, state, anchor)
        }
      }
    }
  } by {
    drifts_join(edges, state, pick, anchor)
  }

  prove every state in states { drifts_to_any(edges, state, kept) }

  var is_anchor = List.filled(sources.size, false)
  for state in kept { is_anchor[state] = true }
  is_anchor
}

spec fn drifts_to_any(edges: [Edge], from: Int, states: [Size]) -> Bool {
  any to in states { drifts_to(edges, from, to) }
}

// Picks each of the states in turn, unless it drifts to one that's been picked.
fn destinations(sources: [List<Size>], states: [Size], edges: ProofOnly<List<Edge>>) -> List<Size> {
  proved require are_sources(edges, sources) and every state in states { state < sources.size }
  claim every pick in result { pick < sources.size }
  claim every state in states { drifts_to_any(edges, state, result) }

  var picks = List<Size>(), is_settled = List.filled(sources.size, false)
  for state in states {
    invariant every other in 0..sources.size {
      if is_settled[other] { drifts_to_any(edges, other, picks) }
    }

    if is_settled[state] { continue }
    picks.push(state)
    settle(sources, state, edit is_settled, edges)
  }

  picks
}

// Marks a state, and those that drift to it by way of states that aren't marked yet.
fn settle(
  sources: [List<Size>],
  state: Size,
  edit is_settled: [Bool],
  edges: ProofOnly<List<Edge>>,
) {
  proved require are_sources(edges, sources)
    and state < sources.size
    and is_settled.size == sources.size
  claim is_settled[state]
  claim every other, was_settled in old is_settled {
    if was_settled {
      is_settled[other]
    } else if is_settled[other] {
      drifts_to(edges, other, state)
    }
  }

  proof drifts_to_itself(edges, state)
  var pending: List<Size> = [state]
  while pending.pop() is some(next) {
    invariant is_settled[state] or pending.has(state)
    invariant every other in pending { other < sources.size and drifts_to(edges, other, state) }

    decreases (is_settled.count(is_marked => not is_marked), pending.size)

    if is_settled[next] { continue }
    prove every from in sources[next] { drifts_to(edges, from, state) } by {
      a_move_is_a_drift(edges, from, next)
      drifts_join(edges, from, next, state)
    }

    is_settled[next] = true
    pending.extend(sources[next])
  }
}

// For each state, the states that have a hidden move to it.
fn hidden_sources(edges: [Edge], state_count: Size) -> List<List<Size>> {
  proved require fits(edges, state_count)
  claim result.size == state_count
  claim every edge in edges {
    if edge.label is :hidden { result[edge.to].has(edge.from) }
  }

  claim are_sources(edges, result)

  var sources = List.filled(state_count, List<Size>())
  for edge in edges {
    if edge.label is :hidden { sources[edge.to].push(edge.from) }
  }

  sources
}

spec fn are_sources(edges: [Edge], sources: [List<Size>]) -> Bool {
  every to, states in sources {
    every from in states { from < sources.size and moves_unseen(edges, from, to) }
  }
}
