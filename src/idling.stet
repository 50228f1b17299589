// Measures how long a run has idled, which is to spend its steps on outputs that needn't come.
//
// There's no telling whether such an output is just late, or whether they'll ever stop. So the
// lengths for which it may idle before a restart take turns.

import ./machine { Label }
import ./tracker { Tracker }
import ./turns { Turns }

// The shortest turn lasts for this many optional outputs, or one silence, which takes far longer.
const least_length = 16

pub type Idling {
  // How long restarting runs have idled since the last input or restart.
  length: Size = 0,
  // Only a restart after a turn that was used up moves these on.
  turns: Turns = Turns.new(),
}

pub fn Idling.new() -> Idling { Idling {} }

pub fn Idling.count_step(edit self, tracker: Tracker) {
  @length += if tracker.history.last() == :silence { least_length } else { 1 }
}

pub fn Idling.is_used_up(self) -> Bool { @length / least_length >= @turns.factor() }

// Takes note of an event that has just been recorded.
pub fn Idling.follow(edit self, label: Label) {
  if label is :restart and @is_used_up() { @turns.advance() }
  if label is :input(_) | :restart { @length = 0 }
}
