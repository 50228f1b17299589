import livespec { Event, ForbiddenInput, HeldBack, Response, Summary, Tester, Violation }
import random
import ./helpers/plain { History, Move, PlainModel, random_model }

type Subject = Tester<Int, Int, Int>

// 2 is an input and an output that no model has.
const events: List<Event<Int, Int>> = [
  :input(0),
  :input(1),
  :input(2),
  :output(0),
  :output(1),
  :output(2),
  :silence,
]

test "the tester agrees with a search through every explanation" (seed: u64) {
  var rng = random.new(seed)
  for _ in 0..5 {
    model = random_model(edit rng)
    interrupts = rng.chance(0.5)
    var tester = Tester.new(model.built(), rng.below(1000), interrupts)
    var earlier = List<History>(), history = History()
    for _ in 0..25 {
      // The advice has to be sound, however often it's ignored.
      was_silent = history.last() == :silence
      match tester.next_step() {
        :send(input) => {
          expect model.states(history).all(state => model.takes(state, input))
          expect interrupts
            or was_silent
            or not model.states(history).any(state => model.owes(state))
        }
        :listen => {}
        :stop => {
          expect tester.permitted_inputs() == [] and tester.allowed_responses() == [:silence]
          expect was_silent
        }
      }

      if rng.below(12) == 0 {
        tester.record_restart()
        earlier.push(replace(edit history, []))
      } else {
        event = events[rng.below(events.size)]
        if check_verdict(edit tester, model, history, event) { history.push(event) }
      }

      expect tester.history() == history
      expect tester.possible_states().sorted() == model.states(history)
      expect tester.summary() == plain_summary(model, earlier + [history], interrupts)
    }
  }
}

// Records an event, and returns whether it was to be accepted.
fn check_verdict(
  edit tester: Subject,
  model: PlainModel,
  history: History,
  event: Event<Int, Int>,
) -> Bool {
  permitted = [0, 1].filter(input => model.states(history).all(state => model.takes(state, input)))
  var allowed = Set<Response<Int>>()
  for output in 0..2 {
    if not model.states(history + [:output(output)]).is_empty() { allowed.add(:output(output)) }
  }

  if not model.states(history).all(state => model.owes(state)) { allowed.add(:silence) }
  expect tester.permitted_inputs().sorted() == permitted
  expect Set.of(tester.allowed_responses()) == allowed and not allowed.is_empty()

  match event {
    :input(input) => tester.record_input(input)
    :output(output) => tester.record_output(output)
    :silence => tester.record_silence()
  } catch problem {
    match problem {
      ForbiddenInput(refusal) => {
        expect event == :input(refusal.input) and not permitted.has(refusal.input)
        expect refusal.permitted.sorted() == permitted
      }
      Violation(violation) => {
        expect event == match violation.observed {
          :output(output) => Event<Int, Int>.output(output)
          :silence => :silence
        }

        expect Set.of(violation.allowed) == allowed and not allowed.has(violation.observed)
        expect violation.history == history and violation.states.sorted() == model.states(history)
      }
    }

    return false
  }

  expect match event {
    :input(input) => permitted.has(input)
    :output(output) => allowed.has(:output(output))
    :silence => allowed.has(:silence)
  }

  true
}

// An explanation of several runs has an explanation of each, chosen freely.
fn plain_summary(model: PlainModel, runs: [History], interrupts: Bool) -> Summary<Int, Int, Int> {
  moments = runs.flat_map(run => List.filled_by(run.size + 1, size => copy run[..size]))
  var summary = Summary<Int, Int, Int> { definite: [], possible: [], untested: [] }
  for move in model.moves {
    endings = runs.map(run => model.endings(run, move))
    if endings.any(run => run.all(ending => ending.has_used)) {
      summary.definite.push(move)
    } else if endings.any(run => run.any(ending => ending.has_used)) {
      summary.possible.push(move)
    } else {
      summary.untested.push(move)
      if holders(model, moments, interrupts, move) is some(by) {
        summary.held_back.push(HeldBack { transition: move, by })
      }
    }
  }

  summary
}

// The states that hold a move back, or none if it isn't held back. A moment is the history so far.
fn holders(model: PlainModel, moments: [History], interrupts: Bool, move: Move) -> List<Int>? {
  :input(input) = move.action else return none
  chances = moments.filter(moment => model.states(moment).has(move.from))
  first = try chances.first()
  for moment in chances {
    is_permitted = model.states(moment).all(state => model.takes(state, input))
    if is_permitted and (interrupts or not model.awaits_response(moment)) { return none }
  }

  as_met = [0] + model.moves.flat_map(other => [other.from, other.to])
  states = model.states(first).sorted_by(state => as_met.find(state) else panic("it was reached"))
  unready = states.filter(state => not model.takes(state, input))
  if unready.is_empty() { states.filter(state => model.owes(state)) } else { unready }
}
