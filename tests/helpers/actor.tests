import livespec { Component, Restartable }
import random
import ./plain { Move, PlainModel }

// Does as a model says, makes its choices at random, and remembers what it really did.
pub data Actor { model: PlainModel, rng: random.Rng, state: Int = 0, taken: Set<Move> = Set() }

fn Actor.take_one(edit self, is_open: fn(Move) -> Bool) -> Move? {
  move = try @rng.choice(@model.moves.filter(move => move.from == @state and is_open(move)))
  @taken.add(move)
  @state = move.to
  move
}

pub Actor is Component<Int, Int> {
  fn send(edit self, input: Int) {
    loop {
      // An input can't make it move on from a state in which it might have stayed or spoken.
      actions = @model.moves.filter(move => move.from == @state).map(move => move.action)
      has_choice = @model.excused.has(@state) or actions.any(action => action is :output(_))
      if has_choice and not actions.has(:input(input)) {
        panic("state {@state} needn't move on to take {input}")
      }

      move = @take_one(move => move.action == :input(input) or move.action is :hidden) else {
        panic("state {@state} wasn't ready for {input}")
      }

      if move.action is not :hidden { return }
    }
  }

  fn receive(edit self, patience: Duration) -> Int? {
    loop {
      may_be_silent = patience == 0s or not @model.owes(@state)
      if may_be_silent and @rng.below(2) == 0 { return none }
      move = try @take_one(move => move.action is not :input(_))
      if move.action is :output(output) { return output }
    }
  }
}

pub Actor is Restartable<Int, Int> {
  fn restart(edit self) { @state = 0 }
}
