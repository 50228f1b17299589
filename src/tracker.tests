import ./machine { Edge }

type State = Size where it < 6

fn tracker_of(transitions: [(State, Label, State)]) -> Tracker {
  edges = transitions.map(((from, label, to)) => Edge { from, label, to })
  Tracker.new(Machine.new(edges, [false; 6]))
}

fn Tracker.states(self) -> List<Size> { @candidates.keys().sorted() }

test "a later output shows which branch was taken" {
  var tracker =
    tracker_of([(0, :input(0), 1), (0, :input(0), 2), (1, :output(1), 3), (2, :output(2), 3)])
  expect tracker.record(:input(0)) and tracker.states() == [1, 2]
  expect tracker.usage().always.is_empty() and tracker.usage().sometimes.list() == [0, 1]

  expect tracker.record(:output(2)) and tracker.states() == [3]
  expect tracker.usage().always.list() == [1, 3] and tracker.usage().sometimes.list() == [1, 3]
}

test "branches that join unseen stay uncertain" {
  var tracker = tracker_of([
    (0, :hidden, 1),
    (0, :hidden, 2),
    (1, :hidden, 3),
    (2, :hidden, 3),
    (3, :output(0), 4),
  ])

  expect tracker.record(:output(0))
  expect tracker.usage().always.list() == [4]
  expect tracker.usage().sometimes.list() == [0, 1, 2, 3, 4]
}

test "a loop of hidden moves may have been taken, and the way through it was" {
  var tracker = tracker_of([(0, :hidden, 1), (1, :hidden, 0), (1, :output(0), 2)])
  expect tracker.record(:output(0))
  expect tracker.usage().always.list() == [0, 2] and tracker.usage().sometimes.list() == [0, 1, 2]
}

test "a silence rules out the states that owe a response" {
  var tracker = tracker_of([(0, :hidden, 1), (0, :hidden, 2), (1, :output(0), 0)])
  expect tracker.states() == [0, 1, 2]
  expect tracker.record(:silence) and tracker.states() == [2]
  expect not tracker.record(:output(0))
}

test "an event that nothing explains changes nothing" {
  var tracker = tracker_of([(0, :output(0), 1)])
  expect not tracker.record(:silence) and not tracker.record(:output(1))
  expect tracker.states() == [0] and tracker.history.is_empty()
}

test "a restart keeps what was used" {
  var tracker = tracker_of([(0, :output(0), 1)])
  expect tracker.record(:output(0)) and tracker.record(:restart)
  expect tracker.states() == [0] and tracker.usage().always.has(0)
}
