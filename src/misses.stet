// Remembers the routes that came to nothing, and prices the next ones accordingly.
//
// A miss makes its target more costly, so that other targets get their turn, and its guesses too,
// so that other routes do.

import random
import ./counts
import ./machine { Edge, Machine }
import ./route { Route }
import ./tracker { Usage }

// What an edge costs at first. The seed adds less than this to a target, so it only breaks ties.
const step_cost = 8

// The most that a guess costs once it has let a target down.
const miss_cost = 16 * step_cost

// What a route hopes for and can't bring about: that the component is in this one of the possible
// states, or that it chooses this edge.
pub type Guess = start(Size) | edge(Size)

// How many targets have been missed by guessing an edge, and how often it was missed as a target.
data Setbacks { on_the_way: Size = 0, as_target: Size = 0 }

pub type Misses {
  // There's an item for each of the machine's edges.
  setbacks: List<Setbacks>,
  // How often each target has been missed by a route that made each guess. Each has its own counts,
  // or a hopeless target would go on raising the cost of the only way that works to another.
  by_guess: Map<(Size, Guess), Int> = Map(),
}

pub fn Misses.new(edge_count: Size) -> Misses {
  Misses { setbacks: List.filled(edge_count, Setbacks {}) }
}

pub spec fn Misses.edge_count(self) -> Int { @setbacks.size }

// How often this target has been missed.
pub fn Misses.count(self, target: Size) -> Size { @setbacks[target].as_target }

// Blames a route's start, the edge that it was waiting to see, and those on the way there that the
// component may have passed over unseen.
pub fn Misses.add(edit self, route: Route, machine: Machine, usage: Usage) {
  proved require route.fits(machine.edges.size) and @edge_count() == machine.edges.size
  claim never panics except [counts.increment]

  @by_guess.increment((route.target, :start(machine.edges[route.edges[0]].from)))
  for at, id in route.edges.first_items(route.next + 1) {
    is_unmet = at == route.next
    if not is_unmet and not has_unseen_rival(machine, machine.edges[id]) { continue }

    // The first miss warns the other targets too, unless there's reason to trust the edge.
    is_first = not @by_guess.has((route.target, :edge(id)))
    if is_first and (is_unmet or not usage.always.has(id)) {
      counts.increment(edit @setbacks[id].on_the_way)
    }

    @by_guess.increment((route.target, :edge(id)))
  }

  counts.increment(edit @setbacks[route.target].as_target)
}

// What an edge costs on the way to any target.
pub fn Misses.edge_cost(self, id: Size) -> Int { step_cost * (1 + @setbacks[id].on_the_way) }

// What it adds to aim for this target. The square lets a distant target overtake a hopeless one
// nearby after a few tries.
pub fn Misses.surcharge(self, target: Size, edit rng: random.Rng) -> Int {
  count = @count(target)
  step_cost * count * count + rng.below(step_cost)
}

// What a guess adds to the cost of trying a target again. It grows slowly for an edge that the
// component is known to have taken, and otherwise soon outweighs a long way round.
pub fn Misses.doubt(self, retry: Size?, guess: Guess, usage: Usage, edit rng: random.Rng) -> Int {
  target = retry else return 0
  count = @by_guess.get((target, guess)) else return 0
  if guess is :edge(id) and usage.always.has(id) { return step_cost * count }

  // It's random, or two guesses could take turns in step, and never be made together.
  rng.below(miss_cost * count * count)
}

// The component could pass this edge over, and nobody would see the difference at once.
fn has_unseen_rival(machine: Machine, edge: Edge) -> Bool {
  proved require machine.edges.has(edge)

  machine.outgoing[edge.from].any(
    other => machine.edges[other] != edge and match machine.edges[other].label {
      :hidden => true
      :restart => false
      label => label == edge.label or edge.label is :hidden
    }
  )
}
