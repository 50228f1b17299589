// A way to a target, and how far along it the component has got.
//
// It's planned as if the component would make each choice as hoped. An event that wasn't planned is
// a stall, and does no harm if it leaves the target no farther away.

import ./choices { Advice }
import ./counts
import ./machine { Label, Machine }
import ./tracker { Tracker }
import ./waits { Waits }

pub type Route {
  pub readonly edges: List<Size>,
  pub readonly target: Size,
  // How many of the edges are behind it. The number that are left never grows.
  done: Size = 0,
  // The position of the next edge that can be seen, or the end if only hidden moves are left.
  pub readonly next: Size = 0,
  // How many unplanned events there have been, and how many there were when it last got nearer.
  unplanned: Size = 0,
  pub readonly delay: Size = 0,
  // After an unplanned response, the component may not be on the route any more.
  pub readonly has_strayed: Bool = false,
}
  claim @done <= @next <= @edges.size and @delay <= @unplanned

// How a route stands after an event. It has ended if it has nothing more to see, or another input
// has led off it.
pub type Standing = on_course | strayed | ended

// It has an edge at least, and names none that a machine with so many doesn't have.
pub spec fn Route.fits(self, edge_count: Int) -> Bool {
  @edges.size > 0 and @target < edge_count and every id in @edges { id < edge_count }
}

pub fn Route.new(machine: Machine, take edges: List<Size>, target: Size) -> Route {
  require edges.has(target) and edges.all(id => id < machine.edges.size)
  claim result.fits(machine.edges.size)

  var route = Route { edges, target }
  route.go_to(machine, 0)
  route
}

pub fn Route.has_more_to_see(self) -> Bool { @next < @edges.size }

pub fn Route.next_edge(self) -> Size {
  proved require @has_more_to_see()

  @edges[@next]
}

pub fn Route.edges_left(self) -> Size { @edges.size - @done }

// How many unplanned events there have been since it last got nearer.
pub fn Route.stalls(self) -> Size { @unplanned - @delay }

// What the route calls for, unless it has strayed or has already listened in vain.
pub fn Route.next_step(self, machine: Machine, inputs: Set<Size>, may_speak: Bool) -> Advice? {
  if @has_strayed or not @has_more_to_see() { return none }
  if machine.edges[@next_edge()].label is :input(input) {
    if inputs.has(input) { return :send(input) }

    // Only a response can rule out the states that don't take the input.
    if not may_speak { return none }
  }

  if @stalls() == 0 { :listen } else { none }
}

// Takes note of an event that the tracker has just recorded.
pub fn Route.follow(edit self, tracker: Tracker, label: Label, edit waits: Waits) -> Standing {
  proved require @has_more_to_see() and @fits(tracker.machine.edges.size)
  proved require waits.edge_count() == tracker.machine.edges.size
  claim never panics except [counts.increment]

  edge = tracker.machine.edges[@next_edge()]
  if edge.label == label and not @has_strayed {
    @arrive(tracker.machine, @next + 1, edit waits)
    return if @has_more_to_see() { :on_course } else { :ended }
  }

  counts.increment(edit @unplanned)

  // Something else came first, but the input can still be sent.
  if edge.label is :input(_) and tracker.candidates.has(edge.from) { return :on_course }
  if label is :input(_) { return :ended }
  @has_strayed = true
  :strayed
}

// If it has strayed, takes it up again at the first of its states that's possible.
pub fn Route.rejoin(edit self, tracker: Tracker, edit waits: Waits) {
  proved require @has_more_to_see()

  if not @has_strayed { return }
  skipped = @edges[@done..].find_where(id => tracker.candidates.has(tracker.machine.edges[id].from))
    else return
  @has_strayed = false
  if skipped > 0 { @arrive(tracker.machine, @done + skipped, edit waits) }
}

// Goes on by these edges in place of those that are left. If they're fewer, it has got nearer.
pub fn Route.divert(edit self, machine: Machine, rest: [Size]) {
  require rest.size > 0 and rest.all(id => id < machine.edges.size)
  claim if (old self).fits(machine.edges.size) { @fits(machine.edges.size) }

  is_nearer = rest.size < @edges_left()
  self = Route { ..self, edges: @edges[..@done] + rest, next: @done, has_strayed: false }
  @go_to(machine, @done)
  if is_nearer { @clear_stalls() }
}

// Moves on to where the component has got, and remembers how long that took. It's inline, so that
// the proof of `follow` sees the indexes that it uses.
inline fn Route.arrive(edit self, machine: Machine, done: Size, edit waits: Waits) {
  waits.note_success(@next_edge(), @stalls())
  @go_to(machine, done)
  @clear_stalls()
}

fn Route.go_to(edit self, machine: Machine, done: Size) {
  ahead = @edges[done..]
  hidden = ahead.find_where(id => machine.edges[id].label is not :hidden) else ahead.size
  @done = done
  @next = done + hidden
}

fn Route.clear_stalls(edit self) { @delay = @unplanned }
