// Keeps a run to its time limit.

// Ends a run or its tries. It never reaches their caller.
pub data OutOfTime {}

// With no limit there's no end, and the clock is never read.
pub type Deadline { pub readonly end: MonotonicTime? }

pub fn Deadline.after(limit: Duration?) -> Deadline {
  claim if limit is some(time) {
    last Clock.monotonic returned now and result.end == now + time
  } else {
    result.end is none
  }

  Deadline { end: limit.map(time => Clock.monotonic() + time) }
}

// As much of this wait as there's time for. Ask just before each call to the component, since the
// tester's own work takes time too.
pub fn Deadline.allow(self, wait: Duration) -> Duration fails OutOfTime {
  claim if @end is some(end) {
    last Clock.monotonic returned now
      and fails == (now >= end)
      and if succeeds { result == min(wait, end - now) }
  } else {
    succeeds and result == wait
  }

  end = @end else return wait
  left = end - Clock.monotonic()
  if left <= 0s { fail OutOfTime {} }
  min(wait, left)
}

pub fn Deadline.check(self) fails OutOfTime {
  claim fails == (@end is some(end) and last Clock.monotonic returned now and now >= end)

  _ = @allow(0s)
}

// There isn't time for all of this wait.
pub fn Deadline.is_within(self, wait: Duration) -> Bool {
  @end is some(end) and end - Clock.monotonic() < wait
}
