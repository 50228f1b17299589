// A model whose states, inputs and outputs have been replaced by numbers. It starts in state 0.
//
// Silence and restarts are edges like any other, so that one rule follows every kind of event.

pub type Label = hidden | input(Size) | output(Size) | silence | restart
pub data Edge { from: Size, label: Label, to: Size }

pub type Machine {
  // The model's transitions come first, in their own order.
  pub readonly edges: List<Edge>,
  // For each state, the positions of the edges that leave it.
  pub readonly outgoing: List<List<Size>>,
}

// is_excused has an item for each state, which is true if the model allows it to be silent.
pub fn Machine.new(transitions: [Edge], is_excused: [Bool]) -> Machine {
  owes = owing_states(transitions, is_excused)
  var edges = copy transitions
  for state in 0..owes.size {
    if not owes[state] { edges.push(Edge { from: state, label: :silence, to: state }) }
  }

  for state in 0..owes.size { edges.push(Edge { from: state, label: :restart, to: 0 }) }

  var outgoing = List.filled(owes.size, List<Size>())
  for id, edge in edges { outgoing[edge.from].push(id) }
  Machine { edges, outgoing }
}

// Says of each state whether it owes a response. One that isn't excused does if it has an output,
// or a hidden move to a state that owes one.
fn owing_states(transitions: [Edge], is_excused: [Bool]) -> List<Bool> {
  var hidden_sources = List.filled(is_excused.size, List<Size>()), pending = List<Size>()
  for edge in transitions {
    if edge.label is :hidden { hidden_sources[edge.to].push(edge.from) }
    if edge.label is :output(_) { pending.push(edge.from) }
  }

  var owes = List.filled(is_excused.size, false)
  while pending.pop() is some(state) {
    if owes[state] or is_excused[state] { continue }
    owes[state] = true
    pending.extend(hidden_sources[state])
  }

  owes
}
