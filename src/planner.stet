// Searches for the cheapest route to a target, which is an edge that's still to be tested.

import bitset { BitSet }
import graph
import random
import ./machine { Machine }
import ./misses { Misses }
import ./route { Route }
import ./tracker { Tracker, Usage }

pub type Planner {
  search: graph.Search,
  // How many edges are on the path to each state that the search has reached.
  depths: List<Size>,
  // States that are known to lead to no target, so that a search needn't go there.
  pub readonly finished: BitSet = BitSet.new(),
}

pub fn Planner.new(machine: Machine) -> Planner {
  state_count = machine.outgoing.size
  Planner { search: graph.Search.new(state_count + 1), depths: List.filled(state_count, 0) }
}

// A silence isn't a transition, but listening once in each quiet state catches stray outputs.
pub fn is_target(machine: Machine, usage: Usage, id: Size) -> Bool {
  proved require id < machine.edges.size

  match machine.edges[id].label {
    :input(_) | :output(_) | :hidden => not usage.always.has(id)
    :silence => not usage.sometimes.has(id)
    :restart => false
  }
}

// Picks the cheapest target. One miss may be bad luck, but after two, its own decide the way there.
pub fn Planner.plan(edit self, tracker: Tracker, misses: Misses, edit rng: random.Rng) -> Route? {
  usage = tracker.usage()
  var edges = try @cheapest_path(tracker, usage, misses, edit rng, retry: none)
  target = edges[edges.size - 1]
  if misses.count(target) > 1 {
    edges = @cheapest_path(tracker, usage, misses, edit rng, retry: target)
      else panic("it has just been reached")
  }

  if rng.choice(telltales(tracker.machine, target)) is some(id) { edges.push(id) }
  Route.new(tracker.machine, edges, target)
}

// Gives a route another way to its target, if there's one that's no longer.
pub fn Planner.reroute(
  edit self,
  edit route: Route,
  tracker: Tracker,
  misses: Misses,
  edit rng: random.Rng,
) {
  left = route.edges_left()
  var edges = @cheapest_path(
    tracker,
    tracker.usage(),
    misses,
    edit rng,
    retry: route.target,
    most_edges: left,
  ) else return
  if rng.choice(telltales(tracker.machine, route.target)) is some(id) { edges.push(id) }

  // allow(slow-guard): the check reads each edge once, as the copy does anyway.
  if edges.size <= left { route.divert(tracker.machine, edges) }
}

// Takes note that no target can be reached from the possible states.
pub fn Planner.note_finished(edit self, tracker: Tracker) {
  if tracker.candidates.any((state, _) => not @finished.has(state)) {
    tracker.machine.add_reachable(tracker.candidates.keys(), edit @finished)
  }
}

// Searches from all the possible states for an extra node, to which every target leads, or just the
// one that's being tried again. It doesn't extend a path that has most_edges. It's inline, so that
// the usual search doesn't pay for the tests of a retry.
inline fn Planner.cheapest_path(
  edit self,
  tracker: Tracker,
  usage: Usage,
  misses: Misses,
  edit rng: random.Rng,
  retry: Size?,
  most_edges: Size? = none,
) -> List<Size>? {
  machine = tracker.machine
  goal = machine.outgoing.size
  starts = tracker.candidates.map(
    (state, _) => search_step(state, misses.doubt(retry, :start(state), usage, edit rng))
  )

  // allow(slow-guard): the check reads each start once, as the search does anyway.
  @search.start(starts)
  for state, _ in tracker.candidates { @depths[state] = 0 }
  while @search.next() is some((state, _)) {
    if state == goal {
      path = @search.paths.path(goal) else panic("the search has reached the goal")
      return path.edges.map(id => Size(id))
    }

    depth = @depths[state]
    if depth == most_edges { continue }
    for id in machine.outgoing[state] {
      edge = machine.edges[id]
      if edge.label is :restart { continue }
      cost = misses.edge_cost(id) + misses.doubt(retry, :edge(id), usage, edit rng)
      if not @finished.has(edge.to) and @search.relax(search_step(edge.to, cost, id)) {
        @depths[edge.to] = depth + 1
      }

      if retry == id {
        _ = @search.relax(search_step(goal, 0, id))
      } else if retry is none and is_target(machine, usage, id) {
        _ = @search.relax(search_step(goal, cost + misses.surcharge(id, edit rng), id))
      }
    }
  }

  none
}

// A hidden move only shows by what follows it. These are the edges that can come after this one,
// with labels that couldn't have come before. An edge that can be seen needs none.
fn telltales(machine: Machine, id: Size) -> List<Size> {
  edge = machine.edges[id]
  if edge.label is not :hidden { return [] }
  labels_before = Set.of(machine.outgoing[edge.from].map(other => machine.edges[other].label))
  machine.outgoing[edge.to].filter(next => not labels_before.has(machine.edges[next].label))
}

// Costs only rank routes, so all that are too large for the search can count as the same.
fn search_step(to: Size, cost: Int, id: Size = 0) -> graph.Step {
  graph.Step { to, cost: u32(min(cost, u32.max_value())), edge: u32(id) }
}
