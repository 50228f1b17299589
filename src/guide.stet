// Chooses what to do next, so as to get to the transitions that haven't been definitely covered.
//
// The planner finds a route to one, and the guide follows it. If it stalls, the guide waits for as
// long as Waits allows, and then asks for another way. If it comes to nothing, that goes into
// Misses, and the guide takes a detour of random steps. Nothing here affects a verdict.

import random
import ./choices { Advice }
import ./counts
import ./explanations { is_possible }
import ./machine { Label, Machine }
import ./misses { Misses }
import ./planner { Planner, is_target }
import ./route { Route }
import ./tracker { Tracker, Usage }
import ./waits { Waits }

pub type Guide {
  // Whether an input may be sent while a response may be owed.
  pub readonly interrupts: Bool,
  // How many edges its machine has.
  pub readonly edge_count: Size,
  rng: random.Rng,
  planner: Planner,
  misses: Misses,
  waits: Waits,
  route: Route? = none,
  // How many random steps to take before the next route.
  detour: Size = 0,
  pub readonly last_detour: Size = 0,
  // No target can be reached, which only a restart can change.
  pub readonly is_exhausted: Bool = false,
}
  claim @misses.edge_count() == @edge_count and @waits.edge_count() == @edge_count
  // A route that has nothing more to see is given up at once.
  claim if @route is some(route) { route.fits(@edge_count) and route.has_more_to_see() }
  claim every method {
    @interrupts == old @interrupts and @edge_count == old @edge_count
  }

pub fn Guide.new(machine: Machine, seed: Int, interrupts: Bool) -> Guide {
  claim result.interrupts == interrupts and result.edge_count == machine.edges.size

  Guide {
    interrupts,
    edge_count: machine.edges.size,
    rng: random.new(seed),
    planner: Planner.new(machine),
    misses: Misses.new(machine.edges.size),
    waits: Waits.new(machine.edges.size),
  }
}

// A run is hurried once it has less than the patience left, and so no time to hear a silence.
pub fn Guide.advise(edit self, tracker: Tracker, is_hurried: Bool = false) -> Advice {
  require tracker.machine.edges.size == @edge_count
  claim if result is :send(input) { choices.is_free_to_send(tracker, @interrupts, input) }
  claim if result is :stop {
    tracker.history.last() == :silence
      and (every input: Size { not choices.is_permitted(tracker, input) })
      and every edge in tracker.machine.edges {
        edge.label is not :output(_)
          or not is_possible(tracker.machine.edges, tracker.history, edge.from)
      }
  }

  advice = @steer(tracker, is_hurried)
  if is_hurried and advice is :listen and @input_instead(tracker) is some(input) {
    :send(input)
  } else {
    advice
  }
}

// The next step of a route, or else a random one.
fn Guide.steer(edit self, tracker: Tracker, is_hurried: Bool) -> Advice {
  proved require tracker.machine.edges.size == @edge_count

  if not @interrupts and choices.awaits_response(tracker) { return :listen }

  inputs = choices.permitted_inputs(tracker)
  may_speak = choices.may_speak(tracker)
  if @pursue(@route.take(), tracker, inputs, may_speak, is_hurried) is some(advice) {
    return advice
  }

  if @detour == 0 and not @is_exhausted {
    planned = @planner.plan(tracker, @misses, edit @rng)
    @is_exhausted = planned is none and is_settled(tracker)
    if @pursue(planned, tracker, inputs, may_speak, is_hurried) is some(advice) { return advice }
  }

  if may_speak and @rng.below(2) == 0 { return :listen }
  if @rng.choice(inputs.keys()) is some(input) { return :send(input) }
  if may_speak or tracker.history.last() != :silence { :listen } else { :stop }
}

// Keeps a route if it has a next step, and otherwise gives it up.
fn Guide.pursue(
  edit self,
  take candidate: Route?,
  tracker: Tracker,
  inputs: Set<Size>,
  may_speak: Bool,
  is_hurried: Bool,
) -> Advice? {
  proved require tracker.machine.edges.size == @edge_count
  proved require if candidate is some(route) { route.fits(@edge_count) }
  claim result is none or result == :listen or (result is some(:send(input)) and inputs.has(input))

  var route = try candidate
  if route.has_more_to_see()
      and @step_along(edit route, tracker, inputs, may_speak, is_hurried) is some(advice) {
    @route = route
    return advice
  }

  @give_up(route, tracker.machine, tracker.usage())
  none
}

// The next step toward the route's target. One that has stalled waits, or looks for another way.
fn Guide.step_along(
  edit self,
  edit route: Route,
  tracker: Tracker,
  inputs: Set<Size>,
  may_speak: Bool,
  is_hurried: Bool,
) -> Advice? {
  proved require route.has_more_to_see()

  // A reply of several lines may lead away and back, so it's only judged once there's a choice.
  if route.stalls() > 0 and may_speak and inputs.is_empty() { return :listen }

  route.rejoin(tracker, edit @waits)
  if route.next_step(tracker.machine, inputs, may_speak) is some(advice) { return advice }
  if may_speak and route.has_more_to_see() {
    is_awaited = choices.awaits_response(tracker)
    if is_awaited or not is_hurried {
      if @waits.allows(route.next_edge(), route.stalls(), is_awaited) { return :listen }
      @waits.note_failure(route.next_edge())
    }
  }

  if route.has_strayed { @planner.reroute(edit route, tracker, @misses, edit @rng) }
  route.next_step(tracker.machine, inputs, may_speak)
}

// An input to send in place of a listen, unless a response is sure to come. When there's no time to
// hear a silence, a listen that gets no response shows nothing, and uses up the time.
fn Guide.input_instead(edit self, tracker: Tracker) -> Size? {
  claim if result is some(input) { choices.is_free_to_send(tracker, @interrupts, input) }

  if tracker.candidates.all((state, _) => tracker.machine.owes(state)) { return none }
  @rng.choice(choices.free_inputs(tracker, @interrupts).keys())
}

// Takes note of an event that the tracker has just recorded, whether or not it was advised.
pub fn Guide.follow(edit self, tracker: Tracker, label: Label) {
  proved require tracker.machine.edges.size == @edge_count
  claim never panics except [counts.increment]

  @waits.earn_credit()
  if label is :restart {
    @route = none

    // Otherwise a run would always begin as planned, and some first steps would never be tried.
    @detour = if @rng.below(2) == 0 { @last_detour } else { 0 }
    @is_exhausted = false
    return
  }

  var route = @route.take() else {
    if @detour > 0 { @detour -= 1 }
    return
  }

  standing = route.follow(tracker, label, edit @waits)
  if standing is :on_course {
    @route = route
    return
  }

  usage = tracker.usage()
  if not is_target(tracker.machine, usage, route.target) { return }
  if standing is :strayed { @route = route } else { @give_up(route, tracker.machine, usage) }
}

// How many steps to allow for the route, or 0 if there's none. Unplanned events only earn it more
// once it has got nearer, since they may go on for ever. It also gets time for a wait, or restarts
// could cut that short again and again, and it would never be paid for.
pub fn Guide.route_steps(self) -> Size {
  route = @route else return 0
  2 * route.edges.size + route.delay + @waits.most_stalls(route.next_edge())
}

// Counts any route as missed, or the session after a restart would begin with the same one.
pub fn Guide.abandon_route(edit self, tracker: Tracker) {
  proved require tracker.machine.edges.size == @edge_count

  if @route.take() is some(route) { @give_up(route, tracker.machine, tracker.usage()) }
}

// Saves searching the whole model again after each restart. Only a restarting run calls this, since
// it changes how later searches break ties, and so the advice that a seed gives.
pub fn Guide.note_finished(edit self, tracker: Tracker) {
  if @is_exhausted { @planner.note_finished(tracker) }
}

pub fn Guide.skip_detour(edit self) { @detour = 0 }

// No later event can show that an edge wasn't used after all, and so make a silence a target again.
fn is_settled(tracker: Tracker) -> Bool {
  used = tracker.usage().sometimes
  tracker.candidates.all((_, usage) => usage.sometimes.has_all(used))
}

// The more often a target has been missed, the longer the detour. It may take several particular
// steps to tell two explanations apart, or to get the component to choose differently.
fn Guide.give_up(edit self, route: Route, machine: Machine, usage: Usage) {
  proved require machine.edges.size == @edge_count and route.fits(@edge_count)

  @misses.add(route, machine, usage)
  @detour = @rng.below(@misses.count(route.target))
  @last_detour = @detour
}
