// Tests a running component against a model that permits several responses.
//
// Describe the component in a Model, and tell a Tester what the component does, or let
// `Tester.run` drive it.

pub module

part src/model, src/reports, src/running, src/restarting, src/trying

import ./src/choices { Advice }
import ./src/counts
import ./src/deadline { Deadline, OutOfTime }
import ./src/explanations { Path, explains, is_possible, takes_edge }
import ./src/guide { Guide }
import ./src/holds { Hold, Holds, the_past_stays }
import ./src/listens { ends_with_responses, may_restart }
import ./src/machine { Edge, Label, Machine, owes_response, taking_has_a_first_step }
import ./src/moments { is_held_back }
import ./src/pacer { Pacer, Run }
import ./src/shortener { Shortener }
import ./src/tracker { Tracker, candidates_are_the_possible_states }

// What to do next. After :stop, nothing more can happen until the component is restarted.
pub type Step<Input> = send(Input) | listen | stop

// Judges what a component does, and chooses its inputs. Record each event in the order that the
// component saw it. A call that fails changes nothing.
pub type Tester<State: Key + Copy + Owned, Input: Key + Copy + Owned, Output: Key + Copy + Owned> {
  model: Model<State, Input, Output>,
  tracker: Tracker,
  guide: Guide,
  holds: Holds,
  pacer: Pacer,
}
  claim @tracker.machine.is_built_from(@model.edges.keys(), @model.excuses())
  claim every label in @tracker.history { @model.can_observe(label) }
  claim @holds.has_noted(
    @tracker.machine,
    @guide.interrupts,
    @tracker.history,
    @tracker.history.size + 1,
  )
  claim @guide.edge_count == @tracker.machine.edges.size
  claim ends_with_responses(@tracker.history, @pacer.listens.count)
  claim every method {
    identical(@model, old @model) and @guide.interrupts == old @guide.interrupts
  }

// The state with this number is consistent with the whole history.
spec fn Tester.may_be_in(self, state: Int) -> Bool {
  is_possible(@tracker.machine.edges, @tracker.history, state)
}

spec fn Tester.is_explained_by(self, path: Path) -> Bool {
  explains(@tracker.machine.edges, @tracker.history, path)
}

spec fn Tester.allows(self, response: Response<Output>) -> Bool {
  match response {
    :output(output) => any edge in @model.edges {
      edge.label is :output(number)
        and @model.outputs.position(output) == number
        and @may_be_in(edge.from)
    }
    :silence => any state in 0..@model.states.size {
      @may_be_in(state) and not owes_response(@model.edges.keys(), @model.excuses(), state)
    }
  }
}

// Every possible state takes the input, at once or after hidden moves that have to happen.
spec fn Tester.permits(self, input: Input) -> Bool {
  @model.inputs.position(input) is some(number) and choices.is_permitted(@tracker, number)
}

// Wherever the component is, it has a transition for the input, or no choice but to move on unseen.
spec fn Tester.is_ready_for(self, input: Input) -> Bool {
  @model.inputs.position(input) is some(number) and every state in 0..@model.states.size {
    if @may_be_in(state) {
      (any edge in @model.edges { edge.from == state and edge.label == :input(number) })
        or (not @model.excused.has(state)
          and (every edge in @model.edges { edge.from != state or edge.label is not :output(_) })
          and any edge in @model.edges { edge.from == state and edge.label is :hidden })
    }
  }
}

spec fn Tester.may_be_owed_response(self) -> Bool {
  any state in 0..@model.states.size {
    @may_be_in(state) and owes_response(@model.edges.keys(), @model.excuses(), state)
  }
}

// The violation says what was seen, what would have been accepted, and where the test stood.
spec fn Tester.is_reported_by(
  self,
  violation: Violation<State, Input, Output>,
  observed: Response<Output>,
) -> Bool {
  violation.observed == observed
    and (every response: Response<Output> { violation.allowed.has(response) == @allows(response) })
    and @lists_possible_states(violation.states)
    and violation.history == @history()
}

// The violation is true: the model rejects its response now, and the rest says how the test stands.
spec fn Tester.has_just_met(self, violation: Violation<State, Input, Output>) -> Bool {
  not @allows(violation.observed) and @is_reported_by(violation, violation.observed)
}

spec fn Tester.lists_possible_states(self, states: [State]) -> Bool {
  every state: State {
    states.has(state) == (@model.states.position(state) is some(number) and @may_be_in(number))
  }
}

// These are just the transitions that are held back, each with just the states that hold it.
spec fn Tester.lists_held_back(self, list: [HeldBack<State, Input, Output>]) -> Bool {
  (every held in list {
    any hold: Hold {
      hold.is_right(@tracker, @guide.interrupts) and @names(hold, held)
    }
  })
    and every id in 0..@model.edges.size {
      if is_held_back(@tracker, @guide.interrupts, id) {
        any held in list { @model.stands_for(@model.edges.key_at(id), held.transition) }
      }
    }
}

// The Hold is this HeldBack, with each value replaced by its number.
spec fn Tester.names(self, hold: Hold, held: HeldBack<State, Input, Output>) -> Bool {
  hold.id < @model.edges.size
    and @model.stands_for(@model.edges.key_at(hold.id), held.transition)
    and held.by.size == hold.by.size
    and every at, state in held.by { @model.states.position(state) == hold.by[at] }
}

// It's the earlier tester after this one event, both for its verdicts and in what it shows.
spec fn Tester.has_recorded(
  self,
  earlier: Tester<State, Input, Output>,
  event: Event<Input, Output>,
) -> Bool {
  @tracker.history.last() is some(label)
    and @model.is_label_of(label, event)
    and @tracker.history == earlier.tracker.history + [label]
    and @history() == earlier.history() + [event]
}

// The component has to be in the model's starting state. The same seed and the same events give the
// same choices.
//
// If a response can cross an input on the way, and the model doesn't allow for that, turn off
// interrupts. The tester then holds its inputs back while a response may be owed.
pub fn Tester.new(
  take model: Model<State, Input, Output>,
  seed: Int = 0,
  interrupts: Bool = true,
) -> Tester<State, Input, Output> {
  claim identical(result.model, old model) and result.tracker.history.is_empty()
  claim result.guide.interrupts == interrupts
  claim terminates

  tracker = Tracker.new(model.machine())
  guide = Guide.new(tracker.machine, seed, interrupts)
  holds = Holds.new(tracker, interrupts)
  pacer = Pacer.new(model.edges.size)
  Tester { model, tracker, guide, holds, pacer }
}

// Suggests a step toward a transition that isn't definitely covered, or a random one if none can be
// reached. It's only advice: record whatever really happens.
pub fn Tester.next_step(edit self) -> Step<Input> {
  spec was_silent = (old @tracker).history.last() == :silence

  claim identical(@tracker, old @tracker)
  claim if result is :send(input) { @permits(input) }
  claim if result is :send(_) and not @guide.interrupts and @may_be_owed_response() { was_silent }
  claim if result is :stop {
    was_silent
      and (every input: Input { not @permits(input) })
      and every output: Output { not @allows(:output(output)) }
  }

  match @guide.advise(@tracker) {
    :send(input) => :send(@model.inputs.key_at(input))
    :listen => :listen
    :stop => :stop
  }
}

// Records that the component was sent an input, which has to be one of `permitted_inputs()`.
pub fn Tester.record_input(edit self, input: Input) fails ForbiddenInput<Input> {
  claim succeeds == (old self).permits(input)
  claim if fails refusal {
    refusal.input == input
      and every other: Input { refusal.permitted.has(other) == @permits(other) }
  }

  claim if fails { identical(self, old self) } else { @has_recorded(old self, :input(input)) }
  claim terminates

  if @model.inputs.position(input) is some(number)
      and choices.permitted_inputs(@tracker).has(number) {
    @record_permitted_input(number)
  } else {
    fail ForbiddenInput { input, permitted: @permitted_inputs() }
  }
}

// Records that the component gave an output.
pub fn Tester.record_output(edit self, output: Output) fails Violation<State, Input, Output> {
  claim succeeds == (old self).allows(:output(output))
  claim if fails violation { @is_reported_by(violation, :output(output)) }
  claim if fails { identical(self, old self) } else { @has_recorded(old self, :output(output)) }
  claim terminates

  number = @model.outputs.position(output) else fail @violation(:output(output))
  if not @record(:output(number)) { fail @violation(:output(output)) }
}

// Records that the component said nothing for longer than any response may take.
pub fn Tester.record_silence(edit self) fails Violation<State, Input, Output> {
  claim fails == every state in 0..@model.states.size {
    if (old self).may_be_in(state) { owes_response(@model.edges.keys(), @model.excuses(), state) }
  }

  claim succeeds == (old self).allows(:silence)
  claim if fails violation { @is_reported_by(violation, :silence) }
  claim if fails { identical(self, old self) } else { @has_recorded(old self, :silence) }
  claim terminates

  if not @record(:silence) { fail @violation(:silence) }
}

// Records that the component was put back in its starting state. What's been covered stays covered.
pub fn Tester.record_restart(edit self) {
  claim @tracker.history == old @tracker.history + [:restart] and @history().is_empty()
  claim never panics except [counts.increment]
  claim terminates

  spec state = @tracker.candidates.keys()[0]
  prove @tracker.machine.edges.has(Edge { from: state, label: :restart, to: 0 })
  if not @record(:restart) { panic("every state has a restart") }
}

// The states that are consistent with the whole history, in the order that the model met them.
pub fn Tester.possible_states(self) -> List<State> {
  claim @lists_possible_states(result)
  claim result.map(state => @model.states.position(state) else 0).is_sorted()

  proof candidates_are_the_possible_states(@tracker)
  @tracker.candidates.keys().sorted().map(state => @model.states.key_at(state))
}

// The inputs that every possible state takes. A state takes one if it has a transition for it. If
// it has no output and no `allow_silence`, it also takes those that its hidden moves lead to.
pub fn Tester.permitted_inputs(self) -> List<Input> {
  claim every input: Input { result.has(input) == @permits(input) }
  claim every input in result { @is_ready_for(input) }

  prove every input: Input {
    if @permits(input) { @is_ready_for(input) }
  } by {
    number = @model.inputs.position(input) else 0
    prove every state in 0..@model.states.size {
      if @may_be_in(state) {
        any edge in @model.edges.keys() {
          edge.from == state
            and (edge.label == :input(number)
              or (edge.label is :hidden and not @tracker.machine.choosers.has(state)))
        }
      }
    } by {
      taking_has_a_first_step(@tracker.machine, state, number)
    }
  }

  choices.permitted_inputs(@tracker).keys().sorted().map(input => @model.inputs.key_at(input))
}

// The responses that would be accepted now. There's always at least one.
pub fn Tester.allowed_responses(self) -> List<Response<Output>> {
  claim every response: Response<Output> { result.has(response) == @allows(response) }

  labels = choices.allowed_responses(@tracker)
  responses = labels.map(label => match label {
    :output(output) => Response<Output>.output(@model.outputs.key_at(output))
    :silence => :silence
    :input(_) | :hidden | :restart => panic("a response is an output or a silence")
  })

  prove responses.has(:silence) == labels.has(:silence)
  prove labels.has(:silence) == @allows(:silence)
  prove every output: Output {
    responses.has(:output(output))
      == (@model.outputs.position(output) is some(number) and labels.has(:output(number)))
  }

  prove every output: Output {
    @allows(:output(output))
      == (@model.outputs.position(output) is some(number) and labels.has(:output(number)))
  }

  responses
}

// What has happened since the last restart.
pub fn Tester.history(self) -> List<Event<Input, Output>> {
  spec first = @tracker.history.size - result.size

  claim never panics
  claim first == 0 or (first > 0 and @tracker.history[first - 1] is :restart)
  claim every at, event in result { @model.is_label_of(@tracker.history[first + at], event) }

  labels = @tracker.history
  start = labels.find_last_where(label => label is :restart).map(at => at + 1) else 0
  labels[start..].map(label => match label {
    :input(input) => Event<Input, Output>.input(@model.inputs.key_at(input))
    :output(output) => :output(@model.outputs.key_at(output))
    :silence => :silence
    :hidden | :restart => panic("nobody sees a hidden move, and the last restart is behind us")
  })
}

// How much of the model has been tested so far.
pub fn Tester.summary(self) -> Summary<State, Input, Output> {
  spec transitions = @model.transitions()

  claim every transition in result.definite {
    any id in 0..transitions.size {
      transitions[id] == transition and every path: Path {
        if @is_explained_by(path) { takes_edge(path, id) }
      }
    }
  }

  claim every transition in result.possible {
    any id in 0..transitions.size {
      transitions[id] == transition
        and (any path: Path { @is_explained_by(path) and takes_edge(path, id) })
        and any path: Path { @is_explained_by(path) and not takes_edge(path, id) }
    }
  }

  claim every transition in result.untested {
    any id in 0..transitions.size {
      transitions[id] == transition and every path: Path {
        if @is_explained_by(path) { not takes_edge(path, id) }
      }
    }
  }

  claim every id, transition in transitions {
    if every path: Path {
      if @is_explained_by(path) { takes_edge(path, id) }
    } {
      result.definite.has(transition)
    } else if any path: Path { @is_explained_by(path) and takes_edge(path, id) } {
      result.possible.has(transition)
    } else {
      result.untested.has(transition)
    }
  }

  claim result.definite.size + result.possible.size + result.untested.size == @model.edges.size
  claim @lists_held_back(result.held_back)

  usage = @tracker.usage()
  var summary = Summary<State, Input, Output> { definite: [], possible: [], untested: [] }
  for id, transition in @model.transitions() {
    if usage.always.has(id) {
      summary.definite.push(transition)
    } else if usage.sometimes.has(id) {
      summary.possible.push(transition)
    } else {
      summary.untested.push(transition)
    }
  }

  summary.held_back = @held_back()
  summary
}

fn Tester.held_back(self) -> List<HeldBack<State, Input, Output>> {
  claim @lists_held_back(result)

  transitions = @model.transitions()
  @holds.list(@tracker, proof_only(@guide.interrupts)).map(hold => HeldBack<State, Input, Output> {
    transition: transitions[hold.id],
    by: hold.by.map(state => @model.states.key_at(state)),
  })
}

fn Tester.record_permitted_input(edit self, number: Size) {
  proved require number < @model.inputs.size and choices.is_permitted(@tracker, number)
  claim never panics except [counts.increment]

  proof choices.permitted_input_has_an_edge(@tracker, number)
  if not @record(:input(number)) { panic("a possible state takes a permitted input") }
}

fn Tester.record(edit self, label: Label) -> Bool {
  proved require @model.can_observe(label)

  if not @tracker.record(label) { return false }
  @guide.follow(@tracker, label)
  @pacer.follow(label)
  proof the_past_stays(@holds, @tracker.machine, @guide.interrupts, (old @tracker).history, label)
  @holds.note(@tracker, @guide.interrupts)
  true
}

fn Tester.violation(self, observed: Response<Output>) -> Violation<State, Input, Output> {
  claim @is_reported_by(result, observed)

  Violation {
    observed,
    allowed: @allowed_responses(),
    states: @possible_states(),
    history: @history(),
  }
}
