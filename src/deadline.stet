// Keeps a run to its time limit.

// Ends a run or its tries. It never reaches their caller.
pub data OutOfTime {}

// With no limit there's no end, and the clock is never read.
pub type Deadline { end: MonotonicTime? }

pub fn Deadline.after(limit: Duration?) -> Deadline {
  Deadline { end: limit.map(time => Clock.monotonic() + time) }
}

// As much of this wait as there's time for. Ask just before each call to the component, since the
// tester's own work takes time too.
pub fn Deadline.allow(self, wait: Duration) -> Duration fails OutOfTime {
  end = @end else return wait
  left = end - Clock.monotonic()
  if left <= 0s { fail OutOfTime {} }
  min(wait, left)
}

pub fn Deadline.check(self) fails OutOfTime { _ = @allow(0s) }

// There isn't time for all of this wait.
pub fn Deadline.is_within(self, wait: Duration) -> Bool {
  @end is some(end) and end - Clock.monotonic() < wait
}
