// Says how long a route that has stalled may wait for an output, and pays for the long waits.
//
// There's no telling how long a wait needs, so one that runs out is twice as long the next time.
// Those are paid for from a credit that each event adds to, so outputs that never come only get a
// share of the steps.

import ./counts

// What a listen takes from the credit, which earns 1 for each event. It's more if no response is
// awaited, since a silence takes all of the patience.
const listen_price = 2
const quiet_listen_price = 16

// The most stalls that a route has got over at an edge, and the credit for its next long wait.
data Allowance { longest: Size = 0, budget: Size = listen_price }

// It has an allowance for each of the machine's edges.
pub type Waits { allowances: List<Allowance>, credit: Size = 0 }

pub fn Waits.new(edge_count: Size) -> Waits {
  Waits { allowances: List.filled(edge_count, Allowance {}) }
}

pub spec fn Waits.edge_count(self) -> Int { @allowances.size }

pub fn Waits.earn_credit(edit self) { counts.increment(edit @credit) }

// A route that has stalled so many times at this edge may listen again.
pub fn Waits.allows(self, id: Size, stalls: Size, is_awaited: Bool) -> Bool {
  allowance = @allowances[id]
  price = if is_awaited { listen_price } else { quiet_listen_price }

  // A wait that has worked before needs no credit, or a job that hangs at times would seldom end.
  stalls <= allowance.longest or (@can_afford(id) and stalls * price <= allowance.budget)
}

// The most stalls that it now allows at this edge.
pub fn Waits.most_stalls(self, id: Size) -> Size {
  allowance = @allowances[id]
  max(allowance.longest, if @can_afford(id) { allowance.budget / listen_price } else { 0 })
}

// Takes note that a route got past this edge, after so many stalls.
pub fn Waits.note_success(edit self, id: Size, stalls: Size) {
  @allowances[id].longest = max(@allowances[id].longest, stalls)
}

// Takes note that a wait at this edge has run out. If it was a long one, that pays for it.
pub fn Waits.note_failure(edit self, id: Size) {
  if not @can_afford(id) { return }
  @credit -= @allowances[id].budget
  @allowances[id].budget *= 2
}

fn Waits.can_afford(self, id: Size) -> Bool { @credit >= @allowances[id].budget }
