// Why following hidden moves ends. A state is only visited again if it has grown, and each state
// can only grow so far: it becomes a candidate once, and each edge leaves its `always` once and
// joins its `sometimes` once.

part of tracker

spec fn has_grown(before: Candidates, after: Candidates, state: Size) -> Bool {
  after.has(state) and not (before.has(state) and covers(before[state], after[state]))
}

spec fn room_to_grow(machine: Machine, candidates: Candidates) -> Int {
  claim result >= 0

  range_list(0, machine.outgoing.size)
    .sum(state => room_in_state(machine.edges.size, candidates, state))
}

spec fn room_in_state(edge_count: Size, candidates: Candidates, state: Int) -> Int {
  claim result >= 0

  if candidates.has(state) {
    room_in_usage(edge_count, candidates[state])
  } else {
    2 * edge_count + 1
  }
}

spec fn room_in_usage(edge_count: Size, usage: Usage) -> Int {
  claim 0 <= result <= 2 * edge_count

  range_list(0, edge_count).sum(id => room_for_edge(usage, id))
}

spec fn room_for_edge(usage: Usage, id: Int) -> Int {
  Int(usage.always.has(id)) + Int(not usage.sometimes.has(id))
}

proof fn growth_takes_room(
  machine: Machine,
  history: [Label],
  before: Candidates,
  after: Candidates,
) {
  spec edge_count = machine.edges.size

  require invents_nothing(machine, history, before) and invents_nothing(machine, history, after)
  require only_grew(before, after)

  claim room_to_grow(machine, after) <= room_to_grow(machine, before)
  claim every state: Size {
    if has_grown(before, after, state) {
      room_to_grow(machine, after) < room_to_grow(machine, before)
    }
  }

  prove every state in 0..machine.outgoing.size {
    room_in_state(edge_count, after, state) + Int(has_grown(before, after, state))
      <= room_in_state(edge_count, before, state)
  } by {
    if before.has(state) { covering_takes_room(edge_count, before[state], after[state]) }
  }

  sum_falls(
    machine.outgoing.size,
    state => room_in_state(edge_count, before, state),
    state => room_in_state(edge_count, after, state),
  )
}

proof fn covering_takes_room(edge_count: Size, before: Usage, after: Usage) {
  require is_within(before, edge_count) and is_within(after, edge_count) and covers(after, before)
  claim room_in_usage(edge_count, after) + Int(not covers(before, after))
    <= room_in_usage(edge_count, before)

  sum_falls(edge_count, id => room_for_edge(before, id), id => room_for_edge(after, id))

  // If the usage has changed, it has done so at one of the machine's edges.
  prove covers(before, after)
    or any id in 0..edge_count { room_for_edge(after, id) < room_for_edge(before, id) }
}

proof fn sum_falls(count: Size, before: fn(Int) -> Int, after: fn(Int) -> Int) {
  require every i in 0..count { after(i) <= before(i) }
  claim range_list(0, count).sum(after) <= range_list(0, count).sum(before)
  claim every i in 0..count {
    if after(i) < before(i) {
      range_list(0, count).sum(after) < range_list(0, count).sum(before)
    }
  }

  if count > 0 { sum_falls(count - 1, before, after) }
}
