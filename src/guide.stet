// Chooses what to do next, so as to get to the transitions that haven't been definitely covered.
//
// It plans the cheapest route to one, as if the component would make each choice as hoped. A route
// that comes to nothing makes its edges and its target more costly, so that other routes and other
// targets get their turn. Nothing here affects a verdict.

import graph
import random
import ./choices
import ./explanations { is_possible }
import ./machine { Label, Machine }
import ./tracker { Tracker, Usage }

// What an edge costs at first. The seed adds less than this to a target, so it only breaks ties.
const step_cost = 8

pub type Advice = send(Size) | listen | stop

// The edges before `done` have gone as planned.
type Route { edges: List<Size>, target: Size, done: Size = 0, has_waited: Bool = false }

// How many routes that came to nothing went through an edge, and how many were aimed at it.
data Setbacks { on_the_way: Size = 0, as_target: Size = 0 }

pub type Guide {
  // Whether an input may be sent while a response may be owed.
  pub readonly interrupts: Bool,
  rng: random.Rng,
  search: graph.Search,
  setbacks: List<Setbacks>,
  route: Route? = none,
  // How many random steps to take before the next route.
  detour: Size = 0,
  last_detour: Size = 0,
  // No target can be reached, which only a restart can change.
  is_exhausted: Bool = false,
}
  claim every method { @interrupts == old @interrupts }

pub fn Guide.new(machine: Machine, seed: Int, interrupts: Bool) -> Guide {
  claim result.interrupts == interrupts

  Guide {
    interrupts,
    rng: random.new(seed),
    search: graph.Search.new(machine.outgoing.size + 1),
    setbacks: List.filled(machine.edges.size, Setbacks {}),
  }
}

pub fn Guide.advise(edit self, tracker: Tracker) -> Advice {
  claim if result is :send(input) { choices.is_permitted(tracker, input) }
  claim if result is :send(_) and not @interrupts and choices.is_in_debt(tracker) {
    tracker.history.last() == :silence
  }

  claim if result is :stop {
    tracker.history.last() == :silence
      and (every input: Size { not choices.is_permitted(tracker, input) })
      and every edge in tracker.machine.edges {
        edge.label is not :output(_)
          or not is_possible(tracker.machine.edges, tracker.history, edge.from)
      }
  }

  was_silent = tracker.history.last() == :silence
  if not @interrupts and not was_silent and choices.may_owe_response(tracker) { return :listen }

  inputs = choices.permitted_inputs(tracker)
  may_speak = choices.allowed_responses(tracker).any(label => label is :output(_))
  if @route is none and @detour == 0 and not @is_exhausted {
    @route = @plan(tracker)
    @is_exhausted = @route is none
  }

  if edit @route is some(route) {
    if route.next_visible(tracker.machine) is some(at) {
      :input(input) = tracker.machine.edges[route.edges[at]].label else return :listen
      if inputs.has(input) { return :send(input) }

      // A response may rule out the states that don't take the input.
      if may_speak and not route.has_waited {
        route.has_waited = true
        return :listen
      }
    }

    @give_up(tracker.machine)
  }

  if may_speak and @rng.below(2) == 0 { return :listen }
  if @rng.choice(inputs.keys()) is some(input) { return :send(input) }
  if may_speak or not was_silent { :listen } else { :stop }
}

// Takes note of an event that the tracker has just recorded, whether or not it was advised.
pub fn Guide.follow(edit self, tracker: Tracker, label: Label) {
  if label is :restart {
    @route = none

    // Otherwise a run would always begin as planned, and some first steps would never be tried.
    @detour = if @rng.below(2) == 0 { @last_detour } else { 0 }
    @is_exhausted = false
    return
  }

  edit route = @route else {
    if @detour > 0 { @detour -= 1 }
    return
  }

  at = route.next_visible(tracker.machine) else panic("a route with nothing to see is given up")
  edge = tracker.machine.edges[route.edges[at]]
  if edge.label == label {
    route.done = at + 1
    route.has_waited = false
    if route.next_visible(tracker.machine) is not none { return }
  } else if edge.label is :input(_) and tracker.candidates.has(edge.from) {
    return  // Something else came first, but the input can still be sent.
  }

  if is_target(tracker.machine, tracker.usage(), route.target) {
    @give_up(tracker.machine)
  } else {
    @route = none
  }
}

// A silence isn't a transition, but listening once in each quiet state catches stray outputs.
fn is_target(machine: Machine, usage: Usage, id: Size) -> Bool {
  match machine.edges[id].label {
    :input(_) | :output(_) | :hidden => not usage.always.has(id)
    :silence => not usage.sometimes.has(id)
    :restart => false
  }
}

// Searches from all the possible states for an extra node, to which every target leads.
fn Guide.plan(edit self, tracker: Tracker) -> Route? {
  machine = tracker.machine
  usage = tracker.usage()
  goal = machine.outgoing.size

  // allow(slow-guard): the check reads each start once, as the search does anyway.
  @search.start(tracker.candidates.map((state, _) => graph.Step { to: state, cost: 0 }))
  while @search.next() is some((state, _)) {
    if state == goal {
      path = @search.paths.path(goal) else panic("the search has reached the goal")
      var edges = path.edges.map(id => Size(id))
      target = edges[edges.size - 1]
      if @rng.choice(telltales(machine, target)) is some(id) { edges.push(id) }
      return Route { edges, target }
    }

    for id in machine.outgoing[state] {
      edge = machine.edges[id]
      if edge.label is :restart { continue }
      setbacks = @setbacks[id]
      cost = step_cost * (1 + setbacks.on_the_way)
      _ = @search.relax(search_step(edge.to, cost, id))
      if is_target(machine, usage, id) {
        // The square lets a distant target overtake a hopeless one nearby after a few tries.
        surcharge = step_cost * setbacks.as_target * setbacks.as_target + @rng.below(step_cost)
        _ = @search.relax(search_step(goal, cost + surcharge, id))
      }
    }
  }

  none
}

// A hidden move only shows by what follows it. These are the edges that can come after this one,
// with labels that couldn't have come before. An edge that can be seen needs none.
fn telltales(machine: Machine, id: Size) -> List<Size> {
  edge = machine.edges[id]
  if edge.label is not :hidden { return [] }
  labels_before = Set.of(machine.outgoing[edge.from].map(other => machine.edges[other].label))
  machine.outgoing[edge.to].filter(next => not labels_before.has(machine.edges[next].label))
}

// Costs only rank routes, so all that are too large for the search can count as the same.
fn search_step(to: Size, cost: Int, id: Size) -> graph.Step {
  graph.Step { to, cost: u32(min(cost, u32.max_value())), edge: u32(id) }
}

// The more often a target has been missed, the longer the detour. It may take several particular
// steps to tell two explanations apart, or to get the component to choose differently.
fn Guide.give_up(edit self, machine: Machine) {
  route = @route.take() else panic("only a route is given up")
  tried = route.next_visible(machine).map(at => at + 1) else route.edges.size
  for id in route.edges[..tried] { @setbacks[id].on_the_way += 1 }
  @setbacks[route.target].as_target += 1
  @detour = @rng.below(@setbacks[route.target].as_target)
  @last_detour = @detour
}

// The position of the next edge that can be seen.
fn Route.next_visible(self, machine: Machine) -> Size? {
  @done + try @edges[@done..].find_where(id => machine.edges[id].label is not :hidden)
}
