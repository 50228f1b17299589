// Decides each step of a restarting run, and so when it restarts. Nothing here affects a verdict.
//
// A restart takes two things. The session has to be over, and `continue_session` has the four
// reasons for that. Then the component has to have been heard out, which is up to `end_session`.

import ./choices
import ./guide { Guide }
import ./idling { Idling }
import ./listens { Listens, ends_with_responses, may_restart }
import ./machine { Label }
import ./session { Session }
import ./tracker { Tracker }

// With :look_or_restart, the run hears an output if one is already waiting, and otherwise restarts.
pub type Choice = send(Size) | listen | restart | look_or_restart

// Where a restarting run stands.
pub data Run {
  // The first step is 0. The listens that follow a run's steps count on from there.
  step: Size,
  steps: Size,
  // How many transitions some path from the start leads to.
  reachable: Size,
  // It has less than the patience left, so one listen to a quiet component would use up its time.
  is_hurried: Bool,
}

pub data Pacer {
  session: Session,
  idling: Idling = Idling.new(),
  listens: Listens = Listens.new(),
  // Some input has been recorded, so a restart may let the run send again.
  has_sent: Bool = false,
}

pub fn Pacer.new(transitions: Size) -> Pacer { Pacer { session: Session.first(transitions) } }

// Takes note of an event that has just been recorded, whether or not a restarting run caused it.
pub fn Pacer.follow(edit self, label: Label) {
  if label is :input(_) { @has_sent = true }
  @idling.follow(label)
  @listens.follow(label)
}

// Chooses a step, and counts it as taken.
pub fn Pacer.choose(edit self, tracker: Tracker, edit guide: Guide, run: Run) -> Choice {
  proved require ends_with_responses(tracker.history, @listens.count)
  claim if result is :send(input) { choices.is_free_to_send(tracker, guide.interrupts, input) }
  claim if result is :restart | :look_or_restart { may_restart(tracker) }

  // The last step listens, and so do those after it.
  if run.step > 0 and run.step >= run.steps - 1 { return :listen }

  choice = @continue_session(tracker, edit guide, run) else @end_session(tracker, edit guide, run)

  // A run of one step has no other in which to restart, but it still mustn't end on an input.
  if run.steps == 1 and choice is :send(_) { :listen } else { choice }
}

// The session's next step, or none if it's over.
fn Pacer.continue_session(edit self, tracker: Tracker, edit guide: Guide, run: Run) -> Choice? {
  // 1. It has stopped covering transitions, and another session might cover more.
  @session.count_step()
  if @session.needs_review(guide, run.reachable) {
    if @session.review(tracker, guide, run.reachable, run.is_hurried) is :stalled { return none }
  }

  // 2. It could only listen for an output that needn't come, and there's no time for that.
  if run.is_hurried and @has_nothing_to_expect(tracker) { return none }

  advice = guide.advise(tracker, run.is_hurried)
  guide.note_finished(tracker)
  match advice {
    :send(input) => :send(input)

    // 3. Nothing more can happen.
    :stop => none

    // 4. It has idled for long enough.
    :listen => if @is_idle(tracker, run) {
      @idling.count_step(tracker)
      if @idling.is_used_up() { none } else { :listen }
    } else {
      :listen
    }
  }
}

// Restarts once the component has been heard out. A hurried run settles for what was owed.
fn Pacer.end_session(edit self, tracker: Tracker, edit guide: Guide, run: Run) -> Choice {
  if not run.is_hurried {
    return if @listens.are_enough(tracker) { :restart } else { :listen }
  }

  if @listens.are_enough(tracker) or is_answered(tracker) { return @restart_in_a_hurry(tracker) }

  // It can't listen where that may use up its time, so it goes on testing meanwhile.
  may_be_silent = choices.allowed_responses(tracker).has(:silence)
  if may_be_silent and guide.advise(tracker, is_hurried: true) is :send(input) {
    :send(input)
  } else {
    :listen
  }
}

// A hurried run needn't have listened for a stray or optional output, but one may be waiting. An
// optional one may always be, so looking for those counts as idling.
fn Pacer.restart_in_a_hurry(edit self, tracker: Tracker) -> Choice {
  if not choices.may_speak(tracker) { return :look_or_restart }
  if choices.awaits_response(tracker) { return :restart }
  @idling.count_step(tracker)
  if @idling.is_used_up() { :restart } else { :look_or_restart }
}

// It has had its answer, and may send nothing. But an optional output that it has just listened for
// and heard is expected again, since those may be all that there is to test.
fn Pacer.has_nothing_to_expect(self, tracker: Tracker) -> Bool {
  last = tracker.history.last() else return false
  is_answered(tracker)
    and not (@listens.has_lingered and choices.allowed_responses(tracker).has(last))
    and choices.permitted_inputs(tracker).is_empty()
}

// Everything is covered, and it can only wait for optional outputs, though a restart would let it
// send again.
fn Pacer.is_idle(self, tracker: Tracker, run: Run) -> Bool {
  @session.covered >= run.reachable and @has_sent and choices.can_only_wait(tracker)
}

// The last event was an output, and no possible state owes another.
fn is_answered(tracker: Tracker) -> Bool {
  tracker.history.last() is some(:output(_)) and not choices.awaits_response(tracker)
}
