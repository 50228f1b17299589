// A model in its user's own types, and the numbers that stand for its values in a Machine.

part of livespec

pub type Action<Input, Output> = input(Input) | output(Output) | hidden

pub data Transition<State, Input, Output> { from: State, action: Action<Input, Output>, to: State }

// What a component may do. A state may have any number of transitions, even for the same action.
// States, inputs and outputs can be of any types that can be a Map's keys.
pub type Model<State: Key + Copy + Owned, Input: Key + Copy + Owned, Output: Key + Copy + Owned> {
  // A value's number is its position in its Set, so the start is state 0.
  states: Set<State>,
  inputs: Set<Input> = Set(),
  outputs: Set<Output> = Set(),
  // A transition that's added twice is kept once, or neither copy could be definitely covered.
  edges: Set<Edge> = Set(),
  excused: Set<Size> = Set(),
}
  claim @states.size > 0
  claim every edge in @edges { edge.from < @states.size and edge.to < @states.size }
  claim every edge in @edges { edge.label is not :silence | :restart }

pub fn Model.new(start: State) -> Model<State, Input, Output> { Model { states: Set.of([start]) } }

// Builds a model from a rule. It calls describe once for the start, and once for each other state
// that those calls mention, so there have to be finitely many.
pub fn Model.explore<State, Input, Output, E>(
  start: State,
  describe: fn(edit Model<State, Input, Output>, State) fails E,
) -> Model<State, Input, Output> fails E {
  var model = Model<State, Input, Output>.new(start), described = 0
  while described < model.states.size {
    describe(edit model, model.states.key_at(described))
    described += 1
  }

  model
}

// In the state from, the component may be sent this input.
pub fn Model.input(edit self, from: State, input: Input, to: State) {
  @add(from, :input(number_of(edit @inputs, input)), to)
}

// In the state from, the component may give this output. It then owes a response there, unless
// the model allows silence.
pub fn Model.output(edit self, from: State, output: Output, to: State) {
  @add(from, :output(number_of(edit @outputs, output)), to)
}

// In the state from, the component may move on without any sign.
pub fn Model.hidden(edit self, from: State, to: State) { @add(from, :hidden, to) }

// Lets the component stay silent in this state for as long as it likes, which makes the state's
// outputs and hidden moves optional. Use it where a component may speak unprompted. A state that
// leads to no output without another input doesn't need it.
pub fn Model.allow_silence(edit self, state: State) { @excused.add(number_of(edit @states, state)) }

// Every transition, in the order that they were added.
pub fn Model.transitions(self) -> List<Transition<State, Input, Output>> {
  @edges.map(edge => {
    action: Action<Input, Output> = match edge.label {
      :input(input) => :input(@inputs.key_at(input))
      :output(output) => :output(@outputs.key_at(output))
      :hidden => :hidden
      :silence | :restart => panic("only a Machine has these edges")
    }

    Transition { from: @states.key_at(edge.from), action, to: @states.key_at(edge.to) }
  })
}

fn Model.add(edit self, from: State, label: Label, to: State) {
  require label is not :silence | :restart

  @edges.add(Edge { from: number_of(edit @states, from), label, to: number_of(edit @states, to) })
}

fn Model.machine(self) -> Machine { Machine.new(@edges.keys(), @excuses()) }

// Says of each state whether it's allowed to be silent.
fn Model.excuses(self) -> List<Bool> { List.filled_by(@states.size, state => @excused.has(state)) }

fn number_of<T: Key + Copy + Owned>(edit values: Set<T>, value: T) -> Size {
  claim result < values.size and values.size >= old values.size

  if values.position(value) is some(number) { return number }
  values.add(value)
  values.size - 1
}
