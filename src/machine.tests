import graph

fn edge(from: Size, label: Label, to: Size) -> Edge { Edge { from, label, to } }

fn silent_states(transitions: [Edge], is_excused: [Bool]) -> List<Size> {
  Machine.new(transitions, is_excused).edges.filter(e => e.label is :silence).map(e => e.from)
}

test "a state with an output owes it, and so do those that lead there unseen" {
  chain = [edge(0, :input(0), 1), edge(1, :hidden, 2), edge(2, :output(0), 3)]
  expect silent_states(chain, [false; 4]) == [0, 3]
}

test "an excused state owes nothing, and passes no debt back" {
  chain = [edge(0, :hidden, 1), edge(1, :hidden, 2), edge(2, :output(0), 0)]
  expect silent_states(chain, [false, true, false]) == [0, 1]
}

test "a loop of hidden moves owes a response only if it has a way out to one" {
  spin = [edge(0, :hidden, 1), edge(1, :hidden, 0)]
  expect silent_states(spin, [false; 2]) == [0, 1]
  expect silent_states(spin.list() + [edge(1, :output(0), 2)], [false; 3]) == [2]
}

test "every state has a restart, after the model's own transitions" {
  machine = Machine.new([edge(0, :output(0), 1)], [false; 2])
  expect machine.outgoing[0].map(id => machine.edges[id].label) == [:output(0), :restart]
  expect machine.outgoing[1].map(id => machine.edges[id].to) == [1, 0]
}

test "a state that may stay or speak is an anchor, and takes only its own inputs" {
  chain = [
    edge(0, :hidden, 1),
    edge(1, :hidden, 2),
    edge(2, :hidden, 3),
    edge(2, :output(0), 0),
    edge(3, :hidden, 4),
    edge(4, :input(0), 0),
  ]

  machine = Machine.new(chain, [false, true, false, false, false])
  expect machine.is_anchor == [false, true, true, false, true]
  expect machine.takers([0, 1, 2, 3, 4], 0) == Set.of([3, 4])
}

type Small = Size where it < 6

// More anchors would permit the same inputs, but each would cost a search in every step.
test "there's one anchor in each resting group, and none elsewhere" (moves: List<(Small, Small)>) {
  edges = moves.map(((from, to)) => edge(from, :hidden, to))
  machine = Machine.new(edges, [false; 6])
  states: List<Size> = [0, 1, 2, 3, 4, 5]
  for group in graph.strongly_connected_components(states, edges.map(e => (e.from, e.to))) {
    is_resting = edges.all(e => group.has(e.to) or not group.has(e.from))
    expect group.count(state => machine.is_anchor[state]) == Int(is_resting)
  }
}
