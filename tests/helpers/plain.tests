// A slow version of the rules, which searches the whole history again for every question.

import livespec { Action, Event, Model, Transition }
import random

pub type Move = Transition<Int, Int, Int>
pub type History = List<Event<Int, Int>>

// Its states are 0..size, and it starts in 0. Its inputs and outputs are 0 and 1.
pub data PlainModel { size: Int, moves: List<Move>, excused: List<Int> }

pub fn random_model(edit rng: random.Rng) -> PlainModel {
  size = rng.between(1, 6)
  var moves = List<Move>()
  for _ in 0..rng.below(4 * size) {
    action: Action<Int, Int> = match rng.below(7) {
      0..=2 => :input(rng.below(2))
      3..=4 => :output(rng.below(2))
      else => :hidden
    }

    moves.push_unique(Move { from: rng.below(size), action, to: rng.below(size) })
  }

  PlainModel { size, moves, excused: List.filled_by(rng.below(3), _ => rng.below(size)) }
}

pub fn PlainModel.built(self) -> Model<Int, Int, Int> {
  var model = Model<Int, Int, Int>.new(0)
  for move in @moves {
    match move.action {
      :input(input) => model.input(move.from, input, move.to)
      :output(output) => model.output(move.from, output, move.to)
      :hidden => model.hidden(move.from, move.to)
    }
  }

  for state in @excused { model.allow_silence(state) }
  model
}

// The built model only has the start, and the states that a move or an excuse names.
pub fn PlainModel.count_named_states(self) -> Int {
  Set.of([0] + @moves.flat_map(move => [move.from, move.to]) + @excused).size
}

pub fn PlainModel.owes(self, state: Int, passed: List<Int> = []) -> Bool {
  if @excused.has(state) or passed.has(state) { return false }
  @moves.any(
    move => move.from == state and match move.action {
      :input(_) => false
      :output(_) => true
      :hidden => @owes(move.to, passed + [state])
    }
  )
}

// Some possible state owes a response, and the last event wasn't a silence.
pub fn PlainModel.awaits_response(self, history: History) -> Bool {
  history.last() != :silence and @states(history).any(state => @owes(state))
}

pub fn PlainModel.takes(self, state: Int, input: Int, passed: List<Int> = []) -> Bool {
  if passed.has(state) { return false }
  moves = @moves.filter(move => move.from == state)
  if moves.any(move => move.action == :input(input)) { return true }
  if @excused.has(state) or moves.any(move => move.action is :output(_)) { return false }
  moves.any(move => move.action is :hidden and @takes(move.to, input, passed + [state]))
}

pub fn PlainModel.may_send(self, history: History) -> Bool {
  states = @states(history)
  [0, 1].any(input => states.all(state => @takes(state, input)))
}

pub fn PlainModel.is_dead_end(self, history: History) -> Bool {
  states = @states(history)
  not @may_send(history)
    and not @moves.any(move => states.has(move.from) and move.action is :output(_))
}

// How an explanation ends: its state, and whether it has used the move that was asked about.
pub data Ending { state: Int, has_used: Bool }

pub fn PlainModel.endings(self, history: History, watched: Move? = none) -> List<Ending> {
  var seen = Set<(Int, Ending)>(), pending: List<(Int, Ending)> = []
  pending.push((0, Ending { state: 0, has_used: false }))
  while pending.pop() is some((at, ending)) {
    if not seen.add((at, ending)) { continue }
    event = history.get(at)
    if event == :silence and not @owes(ending.state) { pending.push((at + 1, ending)) }
    for move in @moves.filter(move => move.from == ending.state) {
      next = Ending { state: move.to, has_used: ending.has_used or watched == move }
      match move.action {
        :hidden => pending.push((at, next))
        :input(input) => if event == :input(input) { pending.push((at + 1, next)) }
        :output(output) => if event == :output(output) { pending.push((at + 1, next)) }
      }
    }
  }

  seen.keys().filter(((at, _)) => at == history.size).map(((_, ending)) => ending)
}

pub fn PlainModel.states(self, history: History) -> List<Int> {
  @endings(history).map(ending => ending.state).sorted()
}
