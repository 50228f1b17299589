// Lets one test cover both kinds of run.

import livespec { FailureReport, Restartable, Summary, Tester }

pub type Kind = plain | restarting

// A restarting run makes no tries, and fails with just its violation.
pub fn Kind.run<Value: Key + Copy + Owned, C: Restartable<Value, Value>>(
  self,
  edit tester: Tester<Value, Value, Value>,
  edit component: C,
  steps: Size,
  patience: Duration,
  time_limit: Duration? = none,
) -> Summary<Value, Value, Value> {
  if self is :plain {
    return tester.run(edit component, steps, patience, time_limit)
  }

  tester.run_with_restarts(
    edit component,
    steps,
    patience,
    0,
    time_limit,
  ) catch FailureReport(report) {
    fail report.first
  }
}
