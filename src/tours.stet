// A good order in which to follow hidden moves, so that what's known of one state gets to all that
// it drifts to in a single pass. In a poor order, each pass would only take it one move further.
//
// Only the speed depends on this, so the order needs no proof.

import graph { Graph }

// States that all drift to each other. Its tour goes inward to one of them, which gathers what's
// known of each, and then outward, which hands that to all.
data Group { tour: List<Size> = [], next: List<Size> = [] }

// A group's hidden moves only lead to groups with lower numbers, which are its `next`.
pub type Tours { groups: List<Group>, pub readonly group_of: List<Size> }
  where group_of.all(group => group < groups.size),
    groups.all(group => group.next.all(next => next < groups.size))

// For each state, sources has the states with a hidden move to it.
pub fn Tours.new(sources: [List<Size>]) -> Tours {
  claim result.group_of.size == sources.size

  moves = Graph.of_lists(sources.map(states => states.map(state => Int(state)))).reversed()
  components = moves.strongly_connected_components()
  group_of = components.labels.map(label => Size(label))
  inner = moves.filter_edges((from, edge) => group_of[from] == group_of[edge.target])
  hubs = List.filled_by(components.count, group => Int(components.members(group)[0]))

  var groups = List.filled(components.count, Group {})

  // allow(slow-guard): the check reads each hub once, as the search does anyway.
  for state in inner.reversed().reachable(hubs).reversed() + inner.reachable(hubs) {
    groups[group_of[state]].tour.push(state)
  }

  for to, states in sources {
    for from in states {
      if group_of[from] != group_of[to] { groups[group_of[from]].next.push(group_of[to]) }
    }
  }

  Tours { groups, group_of }
}

// Goes through these states, and all that they drift to.
pub fn Tours.from(self, states: [Size]) -> List<Size> {
  proved require every state in states { state < @group_of.size }
  claim every state in states { result.has(state) }

  var reached = Set.of(states.map(state => @group_of[state]))
  for done in 0..@groups.size {
    invariant every group in reached { group < @groups.size }

    if done >= reached.size { break }
    reached.extend(@groups[reached.key_at(done)].next)
  }

  var tour = List<Size>()
  for group in reverse reached.keys().sorted() { tour.extend(@groups[group].tour) }

  // These are in it already, but this way no verdict rests on that.
  tour.extend(states)
  tour
}
