// Checks on the real clock that a time limit ends a run that would otherwise go on for years, and
// that one that's far off costs little. The margins are wide, since the machine may be busy.
import livespec { Component, FailureReport, Model, Restartable, Tester }

const endless = 1 << 50
const limit = 500ms
const most_overrun = 2s
const most_slowdown = 3

data WrongTime { took: Duration }
data WrongResult {}
data TooSlow { limited: Duration, unlimited: Duration }

// Answers each input with 0 at once, but with 1 at its faulty request since a start.
type Store { faulty_request: Int = 0, requests: Int = 0, has_reply: Bool = false }

Store is Component<Int, Int> {
  fn send(edit self, _input: Int) {
    @requests += 1
    @has_reply = true
  }

  fn receive(edit self, patience: Duration) -> Int? {
    if replace(edit @has_reply, false) { return Int(@requests == @faulty_request) }
    if patience > 0s { _ = Timer.sleep(patience) }
    none
  }
}

Store is Restartable<Int, Int> {
  fn restart(edit self) { self = Store { faulty_request: @faulty_request } }
}

// The inputs 0 and 1 lead all over the states 0..size.
fn maze(size: Int) -> Model<Int, Int, Int> {
  var model = Model<Int, Int, Int>.new(0)
  for asked in 0..2 * size {
    model.input(asked / 2, asked % 2, size + asked)
    model.output(size + asked, 0, asked % size)
  }

  model
}

fn check_end(name: Str, start: MonotonicTime) {
  took = Clock.monotonic() - start
  Console.print("{name}: {took}")
  if not (limit <= took <= limit + most_overrun) { fail WrongTime { took } }
}

fn end_a_run(with_restarts: Bool) {
  var tester = Tester.new(maze(30_000)), store = Store {}
  start = Clock.monotonic()
  summary = if with_restarts {
    tester.run_with_restarts(edit store, endless, 1h, endless, limit)
  } else {
    tester.run(edit store, endless, 1h, limit)
  }

  check_end("{summary.definite.size} definite, restarts {with_restarts}", start)
  if summary.definite.is_empty() { fail WrongResult {} }
}

fn end_the_tries() {
  var tester = Tester.new(maze(1)), store = Store { faulty_request: 5000 }
  start = Clock.monotonic()
  _ = tester.run_with_restarts(
    edit store,
    endless,
    0s,
    endless,
    limit,
  ) catch FailureReport(report) {
    check_end("{report.tries} tries", start)
    return
  }

  fail WrongResult {}
}

fn time_to_run(time_limit: Duration?) -> Duration {
  var tester = Tester.new(maze(1)), store = Store {}
  start = Clock.monotonic()
  _ = tester.run(edit store, 300_000, 0s, time_limit)
  Clock.monotonic() - start
}

fn main() {
  for with_restarts in [false, true] { end_a_run(with_restarts) }
  end_the_tries()

  var limited = 1h, unlimited = 1h
  for _ in 0..5 {
    limited = min(limited, time_to_run(24h))
    unlimited = min(unlimited, time_to_run(none))
  }

  Console.print("{limited} with a limit of a day, {unlimited} with none")
  if limited > unlimited * most_slowdown { fail TooSlow { limited, unlimited } }
}
