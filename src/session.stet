// Judges whether a session, which is all that happens between two restarts, has stalled.
//
// A session goes on for as long as it covers new transitions. Once it stalls, there's no telling
// whether what's left needs a restart or a longer session, or will never happen. So the lengths
// that sessions are allowed take turns.

import bitset { BitSet }
import ./guide { Guide }
import ./machine { Machine }
import ./tracker { Tracker }
import ./turns { Turns }

// The fewest steps that a session is allowed.
const least_length = 8

pub type Review = goes_on | stalled

pub type Session {
  // How many of the machine's edges are the model's transitions.
  transitions: Size,
  // The steps that restarting runs have taken in this session, and when it's next reviewed.
  age: Size = 0,
  review_at: Size = least_length,
  // How many transitions were definitely covered when it began, and at the last review.
  covered_at_start: Size = 0,
  pub readonly covered: Size = 0,
  // Only a session that used up its length in vain moves these on.
  turns: Turns = Turns.new(),
}

pub fn Session.first(transitions: Size) -> Session { Session { transitions } }

// How many transitions some path from the start leads to. No restart helps with the others.
pub fn Session.count_reachable(self, machine: Machine) -> Size {
  var reached = BitSet.new()
  machine.add_reachable([0], edit reached)
  machine.edges[..@transitions].count(edge => reached.has(edge.from))
}

pub fn Session.count_step(edit self) { @age += 1 }

// It has had its steps, and some reachable transition wasn't covered at the last review. A route
// gets time to finish, but not for ever, since its next input may never be sent.
pub fn Session.needs_review(self, guide: Guide, reachable: Size) -> Bool {
  @covered < reachable and @age > @review_at + guide.route_steps()
}

// Counts what's covered, and grants more steps unless a restart might cover more.
pub fn Session.review(
  edit self,
  tracker: Tracker,
  guide: Guide,
  reachable: Size,
  is_hurried: Bool,
) -> Review {
  before = replace(edit @covered, @count_covered(tracker))
  is_covering = @covered > before and not guide.is_exhausted

  // A hurried run can't wait for the optional outputs that are open to it, and a restart wouldn't
  // make them come.
  if is_covering or (is_hurried and @covered + count_open_options(tracker) >= reachable) {
    @review_at = @age + max(least_length, @age / 4)
    return :goes_on
  }

  if @covered < reachable { :stalled } else { :goes_on }
}

// Takes note of a restart that a restarting run has just recorded.
pub fn Session.begin_next(edit self, tracker: Tracker, edit guide: Guide) {
  @covered = @count_covered(tracker)
  if @covered > @covered_at_start {
    // That session paid off, so the next goes straight for another target.
    @review_at = least_length
    guide.skip_detour()
  } else {
    if @age > @review_at { @turns.advance() }

    // The guide makes its detours longer so as to search less often, and restarts mustn't undo
    // that.
    @review_at = max(least_length * @turns.factor(), guide.last_detour)
  }

  @age = 0
  @covered_at_start = @covered
}

fn Session.count_covered(self, tracker: Tracker) -> Size {
  tracker.usage().always.count_in(0, @transitions)
}

// How many optional outputs of the possible states aren't definitely covered.
fn count_open_options(tracker: Tracker) -> Size {
  machine = tracker.machine
  covered = tracker.usage().always
  quiet_states = tracker.candidates.keys().filter(state => not machine.owes(state))
  quiet_states.sum(
    state => machine.outgoing[state].count(
      id => machine.edges[id].label is :output(_) and not covered.has(id)
    )
  )
}
