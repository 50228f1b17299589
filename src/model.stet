// A model in its user's own types, and the numbers that stand for its values in a Machine.

part of livespec

pub type Action<Input, Output> = input(Input) | output(Output) | hidden

pub data Transition<State, Input, Output> { from: State, action: Action<Input, Output>, to: State }

// What a component may do. A state may have any number of transitions, even for the same action.
// States, inputs and outputs can be of any types that can be a Map's keys.
pub type Model<State: Key + Copy + Owned, Input: Key + Copy + Owned, Output: Key + Copy + Owned> {
  // A value's number is its position in its Set, so the start is state 0.
  states: Set<State>,
  inputs: Set<Input> = Set(),
  outputs: Set<Output> = Set(),
  // A transition that's added twice is kept once, or neither copy could be definitely covered.
  edges: Set<Edge> = Set(),
  excused: Set<Size> = Set(),
}
  claim @states.size > 0
  claim every edge in @edges { @has_values_for(edge) }
  claim every state in @excused { state < @states.size }

spec fn Model.has_values_for(self, edge: Edge) -> Bool {
  edge.from < @states.size and edge.to < @states.size and match edge.label {
    :input(input) => input < @inputs.size
    :output(output) => output < @outputs.size
    :hidden => true
    :silence | :restart => false
  }
}

spec fn Model.can_observe(self, label: Label) -> Bool {
  match label {
    :input(input) => input < @inputs.size
    :output(output) => output < @outputs.size
    :silence | :restart => true
    :hidden => false
  }
}

// The edge is this transition, with each value replaced by its number.
spec fn Model.stands_for(self, edge: Edge, transition: Transition<State, Input, Output>) -> Bool {
  @states.position(transition.from) == edge.from
    and @states.position(transition.to) == edge.to
    and match transition.action {
      :input(input) => edge.label is :input(number) and @inputs.position(input) == number
      :output(output) => edge.label is :output(number) and @outputs.position(output) == number
      :hidden => edge.label is :hidden
    }
}

// The label is this event, with its value replaced by its number.
spec fn Model.is_label_of(self, label: Label, event: Event<Input, Output>) -> Bool {
  match event {
    :input(input) => label is :input(number) and @inputs.position(input) == number
    :output(output) => label is :output(number) and @outputs.position(output) == number
    :silence => label is :silence
  }
}

spec fn Model.starts_in(self, state: State) -> Bool { @states.position(state) == 0 }

spec fn Model.allows_silence(self, state: State) -> Bool {
  @states.position(state) is some(number) and @excused.has(number)
}

// It's the earlier model with this transition at the end, unless that had it already.
spec fn Model.adds_to(
  self,
  earlier: Model<State, Input, Output>,
  transition: Transition<State, Input, Output>,
) -> Bool {
  before = earlier.transitions()
  @transitions() == (if before.has(transition) { before } else { before + [transition] })
    and every state: State {
      @starts_in(state) == earlier.starts_in(state)
        and @allows_silence(state) == earlier.allows_silence(state)
    }
}

pub fn Model.new(start: State) -> Model<State, Input, Output> {
  claim result.starts_in(start) and result.transitions().is_empty()
  claim every state: State { not result.allows_silence(state) }

  Model { states: Set.of([start]) }
}

// Builds a model from a rule. It calls describe once for the start, and once for each other state
// that those calls mention, so there have to be finitely many.
pub fn Model.explore<State, Input, Output, E>(
  start: State,
  describe: fn(edit Model<State, Input, Output>, State) fails E,
) -> Model<State, Input, Output> fails E {
  var model = Model<State, Input, Output>.new(start), described = 0
  while described < model.states.size {
    describe(edit model, model.states.key_at(described))
    described += 1
  }

  model
}

// In the state from, the component may be sent this input.
pub fn Model.input(edit self, from: State, input: Input, to: State) {
  claim @adds_to(old self, Transition { from, action: :input(input), to })

  @add(from, :input(number_of(edit @inputs, input)), to)
}

// In the state from, the component may give this output. It then owes a response there, unless
// the model allows silence.
pub fn Model.output(edit self, from: State, output: Output, to: State) {
  claim @adds_to(old self, Transition { from, action: :output(output), to })

  @add(from, :output(number_of(edit @outputs, output)), to)
}

// In the state from, the component may move on without any sign.
pub fn Model.hidden(edit self, from: State, to: State) {
  claim @adds_to(old self, Transition { from, action: :hidden, to })

  @add(from, :hidden, to)
}

// Lets the component stay silent in this state for as long as it likes, which makes the state's
// outputs and hidden moves optional. Use it where a component may speak unprompted. A state that
// leads to no output without another input doesn't need it.
//
// While the component may be here, it's only sent inputs that this state has a transition for. If
// it would ignore one, add a transition for that.
pub fn Model.allow_silence(edit self, state: State) {
  claim @transitions() == (old self).transitions()
  claim every other: State {
    @starts_in(other) == (old self).starts_in(other)
      and @allows_silence(other) == (other == state or (old self).allows_silence(other))
  }

  @excused.add(number_of(edit @states, state))
}

// Every transition, in the order that they were added.
pub fn Model.transitions(self) -> List<Transition<State, Input, Output>> {
  claim never panics
  claim result.size == @edges.size
  claim every id, transition in result { @stands_for(@edges.key_at(id), transition) }

  @edges.map(edge => {
    action: Action<Input, Output> = match edge.label {
      :input(input) => :input(@inputs.key_at(input))
      :output(output) => :output(@outputs.key_at(output))
      :hidden => :hidden
      :silence | :restart => panic("only a Machine has these edges")
    }

    Transition { from: @states.key_at(edge.from), action, to: @states.key_at(edge.to) }
  })
}

fn Model.add(edit self, from: State, label: Label, to: State) {
  proved require @has_values_for(Edge { from: 0, label, to: 0 })

  @edges.add(Edge { from: number_of(edit @states, from), label, to: number_of(edit @states, to) })
}

fn Model.machine(self) -> Machine { Machine.new(@edges.keys(), @excuses()) }

// Says of each state whether it's allowed to be silent.
fn Model.excuses(self) -> List<Bool> {
  claim result.size == @states.size
  claim every number, is_excused in result { is_excused == @allows_silence(@states.key_at(number)) }

  List.filled_by(@states.size, state => @excused.has(state))
}

fn number_of<T: Key + Copy + Owned>(edit values: Set<T>, value: T) -> Size {
  claim values.position(value) == result and (old values).keys().is_prefix_of(values.keys())

  if values.position(value) is some(number) { return number }
  values.add(value)
  values.size - 1
}
