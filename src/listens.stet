// Counts the listens that a restart has to wait for, so that it doesn't hide a missing response, or
// drop a stray one unheard.

import ./choices
import ./machine { Label }
import ./tracker { Tracker }

pub type Listens {
  // How often restarting runs have listened since the last input or restart.
  pub readonly count: Size = 0,
  // The last event came of such a listen, with no response awaited.
  pub readonly has_lingered: Bool = false,
}
  claim @count > 0 or not @has_lingered

// The last so many events are outputs and silences, with no input or restart among them.
pub spec fn ends_with_responses(history: [Label], count: Int) -> Bool {
  count <= history.size
    and every at in history.size - count..history.size { history[at] is :output(_) | :silence }
}

// A restart wouldn't come straight after an input, or while a response may be about to come.
pub spec fn may_restart(tracker: Tracker) -> Bool {
  ends_with_responses(tracker.history, 1)
    and (not choices.is_in_debt(tracker)
      or tracker.history.last() == :silence
      or ends_with_responses(tracker.history, tracker.machine.outgoing.size))
}

pub fn Listens.new() -> Listens { Listens {} }

// There has been a silence, or one listen more than what's owed needs. A model may always owe a
// response, so as many listens as it has states are enough too.
pub fn Listens.are_enough(self, tracker: Tracker) -> Bool {
  claim if result and ends_with_responses(tracker.history, @count) { may_restart(tracker) }

  tracker.history.last() == :silence
    or (@has_lingered and not choices.awaits_response(tracker))
    or @count >= tracker.machine.outgoing.size
}

// Takes note of an event that has just been recorded.
pub fn Listens.follow(edit self, label: Label) {
  @has_lingered = false
  if label is :input(_) | :restart { @count = 0 }
}

// Takes note that the last event came of a restarting run's listen.
pub fn Listens.add(edit self, was_awaited: Bool) {
  @count += 1
  @has_lingered = not was_awaited
}
