// Chooses what to do next, so as to get to the transitions that haven't been definitely covered.
//
// It plans the cheapest route to one, as if the component would make each choice as hoped. Another
// choice does no harm if it leaves the target no farther away. A route that comes to nothing makes
// its target more costly, so that other targets get their turn, and its guesses too, so that other
// routes do. Nothing here affects a verdict.

import bitset { BitSet }
import graph
import random
import ./choices { Advice }
import ./explanations { is_possible }
import ./machine { Label, Machine }
import ./misses { Misses }
import ./route { Route }
import ./tracker { Tracker, Usage }
import ./waits { Waits }

pub type Guide {
  // Whether an input may be sent while a response may be owed.
  pub readonly interrupts: Bool,
  rng: random.Rng,
  search: graph.Search,
  // How many edges are on the path to each state that the search has reached.
  depths: List<Size>,
  misses: Misses,
  waits: Waits,
  route: Route? = none,
  // How many random steps to take before the next route.
  detour: Size = 0,
  pub readonly last_detour: Size = 0,
  // No target can be reached, which only a restart can change.
  pub readonly is_exhausted: Bool = false,
  // States that are known to lead to no target, so that a search needn't go there.
  finished: BitSet = BitSet.new(),
}
  // A route that has nothing more to see is given up at once.
  claim if @route is some(route) { route.has_more_to_see() }
  claim every method { @interrupts == old @interrupts }

pub fn Guide.new(machine: Machine, seed: Int, interrupts: Bool) -> Guide {
  claim result.interrupts == interrupts

  Guide {
    interrupts,
    rng: random.new(seed),
    search: graph.Search.new(machine.outgoing.size + 1),
    depths: List.filled(machine.outgoing.size, 0),
    misses: Misses.new(machine.edges.size),
    waits: Waits.new(machine.edges.size),
  }
}

// If it's hurried, there's no time to hear a silence.
pub fn Guide.advise(edit self, tracker: Tracker, is_hurried: Bool = false) -> Advice {
  claim if result is :send(input) { choices.is_free_to_send(tracker, @interrupts, input) }
  claim if result is :stop {
    tracker.history.last() == :silence
      and (every input: Size { not choices.is_permitted(tracker, input) })
      and every edge in tracker.machine.edges {
        edge.label is not :output(_)
          or not is_possible(tracker.machine.edges, tracker.history, edge.from)
      }
  }

  if not @interrupts and choices.awaits_response(tracker) { return :listen }

  inputs = choices.permitted_inputs(tracker)
  may_speak = choices.may_speak(tracker)
  if @pursue(@route.take(), tracker, inputs, may_speak, is_hurried) is some(advice) {
    return advice
  }

  if @detour == 0 and not @is_exhausted {
    planned = @plan(tracker)
    @is_exhausted = planned is none and is_settled(tracker)
    if @pursue(planned, tracker, inputs, may_speak, is_hurried) is some(advice) { return advice }
  }

  if may_speak and @rng.below(2) == 0 { return :listen }
  if @rng.choice(inputs.keys()) is some(input) { return :send(input) }
  if may_speak or tracker.history.last() != :silence { :listen } else { :stop }
}

// Keeps a route if it has a next step, and otherwise gives it up.
fn Guide.pursue(
  edit self,
  take candidate: Route?,
  tracker: Tracker,
  inputs: Set<Size>,
  may_speak: Bool,
  is_hurried: Bool,
) -> Advice? {
  claim result is none or result == :listen or (result is some(:send(input)) and inputs.has(input))

  var route = try candidate
  if route.has_more_to_see()
      and @step_along(edit route, tracker, inputs, may_speak, is_hurried) is some(advice) {
    @route = route
    return advice
  }

  @give_up(route, tracker.machine, tracker.usage())
  none
}

// The next step toward the route's target. One that has stalled waits, or looks for another way.
fn Guide.step_along(
  edit self,
  edit route: Route,
  tracker: Tracker,
  inputs: Set<Size>,
  may_speak: Bool,
  is_hurried: Bool,
) -> Advice? {
  proved require route.has_more_to_see()

  // A reply of several lines may lead away and back, so it's only judged once there's a choice.
  if route.stalls() > 0 and may_speak and inputs.is_empty() { return :listen }

  route.rejoin(tracker, edit @waits)
  if route.next_step(tracker.machine, inputs, may_speak) is some(advice) { return advice }
  if may_speak and route.has_more_to_see() {
    is_awaited = choices.awaits_response(tracker)
    if is_awaited or not is_hurried {
      if @waits.allows(route.next_edge(), route.stalls(), is_awaited) { return :listen }
      @waits.note_failure(route.next_edge())
    }
  }

  if route.has_strayed { @reroute(edit route, tracker) }
  route.next_step(tracker.machine, inputs, may_speak)
}

// Gives a route another way to its target, if there's one that's no longer.
fn Guide.reroute(edit self, edit route: Route, tracker: Tracker) {
  left = route.edges_left()
  var edges =
    @cheapest_path(tracker, tracker.usage(), retry: route.target, most_edges: left) else return
  if @rng.choice(telltales(tracker.machine, route.target)) is some(id) { edges.push(id) }
  if edges.size <= left { route.divert(tracker.machine, edges) }
}

// An input to send in place of a listen, unless a response is sure to come. When there's no time to
// hear a silence, a listen that gets no response shows nothing, and uses up the time.
pub fn Guide.input_instead(edit self, tracker: Tracker) -> Size? {
  claim if result is some(input) { choices.is_free_to_send(tracker, @interrupts, input) }

  if tracker.candidates.all((state, _) => tracker.machine.owes(state)) { return none }
  @rng.choice(choices.free_inputs(tracker, @interrupts).keys())
}

// Takes note of an event that the tracker has just recorded, whether or not it was advised.
pub fn Guide.follow(edit self, tracker: Tracker, label: Label) {
  @waits.earn_credit()
  if label is :restart {
    @route = none

    // Otherwise a run would always begin as planned, and some first steps would never be tried.
    @detour = if @rng.below(2) == 0 { @last_detour } else { 0 }
    @is_exhausted = false
    return
  }

  var route = @route.take() else {
    if @detour > 0 { @detour -= 1 }
    return
  }

  standing = route.follow(tracker, label, edit @waits)
  if standing is :on_course {
    @route = route
    return
  }

  usage = tracker.usage()
  if not is_target(tracker.machine, usage, route.target) { return }
  if standing is :strayed { @route = route } else { @give_up(route, tracker.machine, usage) }
}

// How many steps to allow for the route, or 0 if there's none. Unplanned events only earn it more
// once it has got nearer, since they may go on for ever. It also gets time for a wait, or restarts
// could cut that short again and again, and it would never be paid for.
pub fn Guide.route_steps(self) -> Size {
  route = @route else return 0
  2 * route.edges.size + route.delay + @waits.most_stalls(route.next_edge())
}

// Counts any route as missed, or the session after a restart would begin with the same one.
pub fn Guide.abandon_route(edit self, tracker: Tracker) {
  if @route.take() is some(route) { @give_up(route, tracker.machine, tracker.usage()) }
}

// Saves searching the whole model again after each restart. Only a restarting run calls this, since
// it changes how later searches break ties, and so the advice that a seed gives.
pub fn Guide.note_finished(edit self, tracker: Tracker) {
  if @is_exhausted and tracker.candidates.any((state, _) => not @finished.has(state)) {
    tracker.machine.add_reachable(tracker.candidates.keys(), edit @finished)
  }
}

pub fn Guide.set_detour(edit self, steps: Size) { @detour = steps }

// A silence isn't a transition, but listening once in each quiet state catches stray outputs.
fn is_target(machine: Machine, usage: Usage, id: Size) -> Bool {
  match machine.edges[id].label {
    :input(_) | :output(_) | :hidden => not usage.always.has(id)
    :silence => not usage.sometimes.has(id)
    :restart => false
  }
}

// No later event can show that an edge wasn't used after all, and so make a silence a target again.
fn is_settled(tracker: Tracker) -> Bool {
  used = tracker.usage().sometimes
  tracker.candidates.all((_, usage) => usage.sometimes.has_all(used))
}

// Picks the cheapest target. One miss may be bad luck, but after two, its own decide the way there.
fn Guide.plan(edit self, tracker: Tracker) -> Route? {
  usage = tracker.usage()
  var edges = try @cheapest_path(tracker, usage, retry: none)
  target = edges[edges.size - 1]
  if @misses.count(target) > 1 {
    edges = @cheapest_path(tracker, usage, retry: target) else panic("it has just been reached")
  }

  if @rng.choice(telltales(tracker.machine, target)) is some(id) { edges.push(id) }
  Route.new(tracker.machine, edges, target)
}

// Searches from all the possible states for an extra node, to which every target leads, or just the
// one that's being tried again. It doesn't extend a path that has most_edges.
fn Guide.cheapest_path(
  edit self,
  tracker: Tracker,
  usage: Usage,
  retry: Size?,
  most_edges: Size? = none,
) -> List<Size>? {
  machine = tracker.machine
  goal = machine.outgoing.size
  starts = tracker.candidates.map(
    (state, _) => search_step(state, @misses.doubt(retry, :start(state), usage, edit @rng))
  )

  // allow(slow-guard): the check reads each start once, as the search does anyway.
  @search.start(starts)
  for state, _ in tracker.candidates { @depths[state] = 0 }
  while @search.next() is some((state, _)) {
    if state == goal {
      path = @search.paths.path(goal) else panic("the search has reached the goal")
      return path.edges.map(id => Size(id))
    }

    depth = @depths[state]
    if depth == most_edges { continue }
    for id in machine.outgoing[state] {
      edge = machine.edges[id]
      if edge.label is :restart { continue }
      cost = @misses.edge_cost(id) + @misses.doubt(retry, :edge(id), usage, edit @rng)
      if not @finished.has(edge.to) and @search.relax(search_step(edge.to, cost, id)) {
        @depths[edge.to] = depth + 1
      }

      if retry == id {
        _ = @search.relax(search_step(goal, 0, id))
      } else if retry is none and is_target(machine, usage, id) {
        _ = @search.relax(search_step(goal, cost + @misses.surcharge(id, edit @rng), id))
      }
    }
  }

  none
}

// A hidden move only shows by what follows it. These are the edges that can come after this one,
// with labels that couldn't have come before. An edge that can be seen needs none.
fn telltales(machine: Machine, id: Size) -> List<Size> {
  edge = machine.edges[id]
  if edge.label is not :hidden { return [] }
  labels_before = Set.of(machine.outgoing[edge.from].map(other => machine.edges[other].label))
  machine.outgoing[edge.to].filter(next => not labels_before.has(machine.edges[next].label))
}

// Costs only rank routes, so all that are too large for the search can count as the same.
fn search_step(to: Size, cost: Int, id: Size = 0) -> graph.Step {
  graph.Step { to, cost: u32(min(cost, u32.max_value())), edge: u32(id) }
}

// The more often a target has been missed, the longer the detour. It may take several particular
// steps to tell two explanations apart, or to get the component to choose differently.
fn Guide.give_up(edit self, route: Route, machine: Machine, usage: Usage) {
  @misses.add(route, machine, usage)
  @detour = @rng.below(@misses.count(route.target))
  @last_detour = @detour
}
