// Chooses what each try plays, by leaving parts out of the shortest failing history so far. Nothing
// here affects a verdict.
//
// A round first leaves out large pieces, which is quick, and then every stretch in turn. A shorter
// failure begins a new round, so when one ends, all of it was played against the last failure.
//
// If the component's answers vary, a script that misses may work the next time. Rounds would then
// spend most tries on small omissions that need much luck, so they're picked at random instead.

import random
import ./deadline { Deadline }
import ./machine { Label }

// An event, with the output that came straight after it if it's an input.
type Exchange = List<Label>

// What's still played when a stretch's inputs are left out. A fault may need the time that one of
// its silences takes, or one of its outputs that an earlier input led to. Or the outputs outside it
// may no longer come, and waiting for them would add silences.
table Kept                | silences_inside: Bool | outputs_inside: Bool | outputs_outside: Bool {
  outside                 | false                 | false                | true
  outside_and_silences    | true                  | false                | true
  all_responses           | true                  | true                 | true
  outside_without_outputs | false                 | false                | false
  all_silences            | true                  | false                | false
}

// Each leaves out this many exchanges. Pieces lie end to end, and stretches begin everywhere.
type Pass = pieces(Size) | stretches(Size, Kept)

// What a try leaves out: a range of exchanges, or all of those that begin with one event.
type Omission = nothing | range(Size, Size, Kept) | all(Label)

pub type Shortener {
  shortest: List<Exchange>,
  // What's left of the round and of the pass, with the next item last.
  passes: List<Pass>,
  omissions: List<Omission>,
  // The component has answered the same events in two ways.
  has_varied: Bool = false,
  rng: random.Rng = random.new(0),
}

pub fn Shortener.new(history: [Label]) -> Shortener {
  shortest = exchanges(history)

  // The second try leaves out the silences, since each would cost every later try its patience.
  Shortener { shortest, passes: round(shortest.size), omissions: [:all(:silence), :nothing] }
}

// The events for the next try, or none if there's nothing left to try, or no time.
pub fn Shortener.next_script(edit self, deadline: Deadline) -> List<Label>? {
  loop {
    // Whole passes may have nothing new, and on a long history it takes seconds to find that out.
    deadline.check() catch _ { return none }
    if @omissions.pop() is some(omission) {
      if @without(omission) is some(script) { return script }
    } else if @has_varied and not @shortest.is_empty() {
      @omissions = [@random_omission()]
    } else {
      @omissions = @omissions_of(try @passes.pop())
    }
  }
}

// Takes note of a try's history, and of whether a violation came next.
pub fn Shortener.compare(edit self, played: [Label], has_failed: Bool) {
  history = events(@shortest)
  var at = 0
  while at < played.size and history.get(at) == played[at] { at += 1 }

  // Where they part, each may have a response that was accepted, or one that wasn't.
  if at == played.size and (not has_failed or at == history.size) { return }
  if history.get(at) is not some(:input(_)) and played.get(at) is not some(:input(_)) {
    @has_varied = true
    @omissions.clear()
  }
}

// Takes the history of a shorter failure. The pass goes on, since it works backward, and what lies
// before the last omission is likely to be where it was.
pub fn Shortener.improve(edit self, history: [Label]) {
  @shortest = exchanges(history)
  @passes = round(@shortest.size)
}

fn exchanges(history: [Label]) -> List<Exchange> {
  var list = List<Exchange>()
  for at, label in history {
    if label is :output(_) and at > 0 and history[at - 1] is :input(_) {
      list[list.size - 1].push(label)
    } else {
      list.push([label])
    }
  }

  list
}

// The passes for a history of this many exchanges, with the first last.
fn round(count: Size) -> List<Pass> {
  var passes = List<Pass>()
  for kept in reverse Kept.all {
    for size in reverse 1..=count { passes.push(:stretches(size, kept)) }
  }

  var size = 2
  while size <= count {
    passes.push(:pieces(size))
    size *= 2
  }

  passes
}

fn Shortener.omissions_of(self, pass: Pass) -> List<Omission> {
  count = @shortest.size
  match pass {
    :stretches(size, kept) =>
      List.filled_by(count - size + 1, at => Omission.range(at, at + size, kept))
    :pieces(size) => {
      var omissions = List<Omission>(), uses = Map<Label, Int>()
      for at in 0..count by size { omissions.push(:range(at, min(at + size, count), :outside)) }

      // An input that doesn't matter may be scattered among those that do.
      for exchange in @shortest { uses.increment(exchange[0]) }
      for label, times in uses {
        if size <= times < 2 * size { omissions.push(:all(label)) }
      }

      omissions
    }
  }
}

// A fault mostly depends on the latest events, so this often leaves out all but some of those.
fn Shortener.random_omission(edit self) -> Omission {
  count = @shortest.size

  // Short and long ranges are about as likely as each other.
  size = 1 + @rng.below(count >> @rng.below(64 - count.leading_zeros()))
  from = @rng.below(count - size + 1)
  match @rng.below(4) {
    0 => :all(@shortest[from][0])
    1 => :range(0, count - size, :outside)
    2 => :range(from, from + size, :outside)
    else => :range(from, from + size, Kept.all[@rng.below(Kept.all.size)])
  }
}

// It's none if the history has no such part, or another pass has the same script.
fn Shortener.without(self, omission: Omission) -> List<Label>? {
  match omission {
    :nothing => events(@shortest)
    :all(label) => {
      others = @shortest.filter(exchange => exchange[0] != label)
      if others.size < @shortest.size { events(others) } else { none }
    }
    :range(from, to, kept) => {
      if to > @shortest.size { return none }
      script = @without_range(from, to, kept)
      is_new = script != events(@shortest)
        and Kept.all[..Int(kept)].all(earlier => script != @without_range(from, to, earlier))
      if is_new { script } else { none }
    }
  }
}

fn Shortener.without_range(self, from: Size, to: Size, kept: Kept) -> List<Label> {
  var script = List<Label>()
  for at, exchange in @shortest {
    is_inside = from <= at < to
    for label in exchange {
      is_kept = match label {
        :output(_) => if is_inside { kept.outputs_inside } else { kept.outputs_outside }
        :silence => not is_inside or kept.silences_inside
        else => not is_inside
      }

      if is_kept { script.push(label) }
    }
  }

  script
}

fn events(list: [Exchange]) -> List<Label> { list.flat_map(exchange => exchange) }
