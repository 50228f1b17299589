import ./machine { Machine }

type State = Size where it < 3

fn tracker_of(transitions: [(State, Label, State)]) -> Tracker {
  edges = transitions.map(((from, label, to)) => Edge { from, label, to })
  Tracker.new(Machine.new(edges, [false; 3]))
}

test "the responses of all the possible states are allowed" {
  tracker = tracker_of([(0, :output(7), 0), (0, :hidden, 1), (1, :output(3), 0), (1, :hidden, 2)])
  expect allowed_responses(tracker) == [:output(3), :output(7), :silence]
}

test "an input isn't permitted if the component may have stopped taking it" {
  tracker = tracker_of([(0, :input(0), 0), (0, :input(1), 0), (0, :hidden, 1), (1, :input(1), 0)])
  expect permitted_inputs(tracker) == Set.of([1])
}

test "an input may wait for hidden moves, even in a loop" {
  tracker = tracker_of([
    (0, :hidden, 1),
    (1, :hidden, 2),
    (2, :hidden, 1),
    (1, :input(0), 0),
    (2, :input(1), 0),
  ])

  expect permitted_inputs(tracker) == Set.of([0, 1])
}
