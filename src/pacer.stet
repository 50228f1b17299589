// Decides when a restart is worth making, though more could still happen. Nothing here affects a
// verdict.
//
// A session goes on for as long as it covers new transitions. Once it stalls, there's no telling
// whether what's left needs a restart or a longer session, or will never happen. So sessions are
// allowed 1, 2, 1, 4, 1, 2, 1, 8… times the least length, which gives each length the same share of
// the steps.
//
// Once everything is covered, a session only ends if the run may send nothing. There's no telling
// then whether an optional output is just late, so the waits for one take the same turns.

import bitset { BitSet }
import ./guide { Guide }
import ./machine { Label, Machine }
import ./tracker { Tracker }

// The fewest steps that a session is allowed.
const least_length = 8

// The shortest wait lasts for this many optional outputs, or one silence, which takes far longer.
const least_wait = 16

pub type Pacer {
  // How many of the machine's edges are the model's transitions.
  transitions: Size,
  // The steps that restarting runs have taken in this session, and when it's next reviewed.
  age: Size = 0,
  review_at: Size = least_length,
  // How many transitions were definitely covered when it began, and at the last review.
  covered_at_start: Size = 0,
  covered: Size = 0,
  // The place in the sequence of lengths. Only a session that used up its own in vain moves it on.
  turn: Size = 1,
  // How long the runs have waited since the last input or restart, and the waits' own turn.
  waited: Size = 0,
  wait_turn: Size = 1,
  has_sent: Bool = false,
  // How often restarting runs have listened since the last input or restart, and whether the last
  // event came of such a listen, with no response awaited.
  pub readonly listens: Size = 0,
  pub readonly has_lingered: Bool = false,
}
  claim @listens > 0 or not @has_lingered

pub fn Pacer.new(transitions: Size) -> Pacer { Pacer { transitions } }

// How many transitions some path from the start leads to. No restart helps with the others.
pub fn Pacer.count_reachable(self, machine: Machine) -> Size {
  var reached = BitSet.new()
  machine.add_reachable([0], edit reached)
  machine.edges[..@transitions].count(edge => reached.has(edge.from))
}

// Counts a step, and says whether the session should end so that goal transitions can be covered.
pub fn Pacer.is_due(
  edit self,
  tracker: Tracker,
  guide: Guide,
  goal: Size,
  is_hurried: Bool,
) -> Bool {
  @age += 1

  // A route gets time to finish, but not for ever, since its next input may never be sent.
  if @covered >= goal or @age <= @review_at + guide.route_steps() { return false }

  before = replace(edit @covered, @count_covered(tracker))
  is_covering = @covered > before and not guide.is_exhausted

  // A hurried run can't wait for the optional outputs that are open to it, and a restart wouldn't
  // make them come.
  if is_covering or (is_hurried and @covered + count_open_options(tracker) >= goal) {
    @review_at = @age + max(least_length, @age / 4)
    return false
  }

  @covered < goal
}

// Everything is covered, and some of it is inputs, which a restart would let the run send again.
pub fn Pacer.could_only_send_again(self, goal: Size) -> Bool { @covered >= goal > 0 and @has_sent }

// Counts a step of waiting for an optional output, and says whether to go on.
pub fn Pacer.keep_waiting(edit self, tracker: Tracker) -> Bool {
  @waited += if tracker.history.last() == :silence { least_wait } else { 1 }
  not @is_wait_over()
}

// A turn's length is its lowest set bit.
fn Pacer.is_wait_over(self) -> Bool { @waited / least_wait >= (@wait_turn & -@wait_turn) }

// Takes note of an event that has just been recorded, whether or not a restarting run caused it.
pub fn Pacer.follow(edit self, label: Label) {
  if label is :input(_) { @has_sent = true }
  if label is :restart and @is_wait_over() { @wait_turn += 1 }
  @has_lingered = false
  if label is :input(_) | :restart {
    @waited = 0
    @listens = 0
  }
}

pub fn Pacer.count_listen(edit self, was_awaited: Bool) {
  @listens += 1
  @has_lingered = not was_awaited
}

// Takes note of a restart that has just been recorded.
pub fn Pacer.begin_session(edit self, tracker: Tracker, edit guide: Guide) {
  @covered = @count_covered(tracker)
  if @covered > @covered_at_start {
    // That session paid off, so the next goes straight for another target.
    @review_at = least_length
    guide.set_detour(0)
  } else {
    if @age > @review_at { @turn += 1 }

    // The guide makes its detours longer so as to search less often, and restarts mustn't undo
    // that.
    @review_at = max(least_length << @turn.trailing_zeros(), guide.last_detour)
  }

  @age = 0
  @covered_at_start = @covered
}

fn Pacer.count_covered(self, tracker: Tracker) -> Size {
  tracker.usage().always.count_in(0, @transitions)
}

// How many optional outputs of the possible states aren't definitely covered.
fn count_open_options(tracker: Tracker) -> Size {
  machine = tracker.machine
  covered = tracker.usage().always
  quiet_states = tracker.candidates.keys().filter(state => not machine.owes(state))
  quiet_states.sum(
    state => machine.outgoing[state].count(
      id => machine.edges[id].label is :output(_) and not covered.has(id)
    )
  )
}
