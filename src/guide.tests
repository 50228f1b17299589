import ./machine { Edge }

// Each input leads to either of two states, and outputs may show later which it was.
fn random_machine(edit rng: random.Rng) -> Machine {
  size = rng.between(2, 6)
  var edges = Set<Edge>()
  for from in 0..size {
    is_quiet = rng.chance(0.6)
    for _ in 0..rng.between(1, 2) {
      label: Label = if is_quiet { :input(0) } else { :output(rng.below(4)) }
      edges.add(Edge {
        from,
        label: if rng.chance(0.1) { :hidden } else { label },
        to: rng.below(size),
      })
    }
  }

  Machine.new(edges.keys(), List.filled(size, false))
}

test "it never stops planning while there's something left to aim for" (seed: u64) {
  var rng = random.new(seed)
  for _ in 0..50 {
    var tracker = Tracker.new(random_machine(edit rng))
    var guide = Guide.new(tracker.machine, rng.below(1000), interrupts: true)
    for _ in 0..60 {
      // The advice is ignored, as a caller may do, so that any history can come up.
      _ = guide.advise(tracker)
      if guide.is_exhausted {
        expect guide.planner.plan(tracker, guide.misses, edit guide.rng) is none
      }

      inputs = choices.permitted_inputs(tracker).map(input => Label.input(input))
      label =
        rng.choice(choices.allowed_responses(tracker) + inputs) else panic("there's always one")
      expect tracker.record(label)
      guide.follow(tracker, label)
    }
  }
}

test "no target is ever reached by way of a state that's been called finished" (seed: u64) {
  var rng = random.new(seed)
  for _ in 0..20 {
    var tracker = Tracker.new(random_machine(edit rng))
    var guide = Guide.new(tracker.machine, rng.below(1000), interrupts: true)
    for _ in 0..60 {
      _ = guide.advise(tracker)
      guide.note_finished(tracker)
      for id, edge in tracker.machine.edges {
        if edge.label is :restart or not guide.planner.finished.has(edge.from) { continue }
        expect guide.planner.finished.has(edge.to)
          and not is_target(tracker.machine, tracker.usage(), id)
      }

      inputs = choices.permitted_inputs(tracker).map(input => Label.input(input))
      labels = choices.allowed_responses(tracker) + inputs
      label: Label = if rng.chance(0.1) { :restart } else { labels[rng.below(labels.size)] }
      expect tracker.record(label)
      guide.follow(tracker, label)
    }
  }
}
