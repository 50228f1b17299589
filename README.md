# livespec
A Stet package that tests a running component against a model that permits several responses. You describe the inputs, outputs and hidden moves, and relay what the component does. The tester keeps every model state that's still possible, and picks inputs that lead to untested transitions. You get a failure with the responses that were allowed, or a summary of definite and merely possible coverage.

Add it to your program with `stet add DIR you/livespec`, where DIR is this folder. To call either kind of run, even with no time limit, put the line `may use Clock`, indented, below its entry in your package.stet.

```stet
import you/livespec { Component, Model, Tester }

type Kettle { replies: Deque<Text> = Deque() }

// This stands in for a connection to the real thing.
Kettle is Component<Text, Text> {
  fn send(edit self, _input: Text) { @replies.push_back("boiled") }

  // Return none only if nothing comes within this time.
  fn receive(edit self, _patience: Duration) -> Text? { @replies.pop_front() }
}

fn main() {
  var model = Model<Text, Text, Text>.new("off")
  model.input("off", "press", "heating")
  model.output("heating", "empty", "off")
  model.hidden("heating", "hot")
  model.output("hot", "boiled", "off")

  var tester = Tester.new(model), kettle = Kettle {}
  summary = tester.run(edit kettle, steps: 100, patience: 2s, time_limit: 4m)
  Console.print("{summary}")
}
```
```text
3 definite, 0 possible, 1 untested
  untested: heating -- output empty --> off
```
If the kettle never answered, `run` would fail with a `Violation`. It holds what was `observed`, the responses that were `allowed`, the `states` that were possible and the `history`. demo/main.stet shows one, and has a component that speaks unprompted. Where one of your values would print a line feed, a carriage return or a tab, a report shows `\n`, `\r` or `\t`. The values that it holds are as you gave them. Catch a failure and print it yourself, since the log cuts an uncaught one off at about 1,000 bytes.

## Describing a model
States, inputs and outputs can be of any types that can be a Map's keys. Outputs are compared with `==`, so leave out timestamps and the like before you relay one.

| Call | What it says |
|-|-|
| `Model.new(start)` | The component begins in this state. |
| `input(from, input, to)` | It may be sent this input. |
| `output(from, output, to)` | It may give this output, and owes a response. |
| `hidden(from, to)` | It may move on unseen. If `to` owes a response, so does `from`. |
| `allow_silence(state)` | It owes nothing here, so its outputs are optional. |
| `Model.explore(start, (edit model, state) => …)` | Your function makes those calls for each state that's reached. There have to be finitely many. |

**Say what each state does with each input, if the component can be there unseen.** An input is only sent if every possible state takes it. A state *takes* an input if it has a transition for it. Otherwise it takes it only if it has no output and no `allow_silence`, so that it has to move on, and has a hidden move to a state that takes it. So a hidden move to a state that takes nothing, such as "crashed", keeps every input from being tested. If a state ignores an input, add `input(state, input, state)`.

**A timeout that may never come** is a hidden move from a state with `allow_silence`. Without that, the tester counts on the timeout. Give the states before and after it a transition for each input that may be sent meanwhile. An input that only makes sense afterward has to wait for an output that shows the timeout, as "log in" does here.
```stet
model.allow_silence("active")
model.hidden("active", "expired")
model.input("active", "poll", "alive")
model.output("alive", "ok", "active")
model.input("expired", "poll", "refused")
model.output("refused", "timed out", "closed")
model.input("closed", "log in", "active")
```

## Testing
| Call | What it does |
|-|-|
| `Tester.new(model, seed: 0, interrupts: true)` | Starts a test. The same seed and events give the same choices. |
| `run(edit component, steps, patience, time_limit: none)` | Drives a `Component`, and returns the summary. It stops early only if nothing more can happen, or time is up. After its steps it goes on listening, at most `steps` more times, while a possible state owes a response and the last event wasn't a silence. |
| `run_with_restarts(edit component, steps, patience, tries, time_limit: none)` | The same for a `Restartable` component, which it restarts when that helps. After a violation, it looks for a shorter one. See below. |
| `next_step()` | For a loop of your own: suggests `:send(input)`, `:listen` or `:stop`. |
| `record_input(input)` | Fails with `ForbiddenInput` unless every possible state takes the input. |
| `record_output(output)`, `record_silence()` | Fail with a `Violation` unless some possible state allows it. |
| `record_restart()` | Says that you've put the component back at its start. Coverage is kept. |
| `summary()` | Sorts the transitions into `definite`, `possible` and `untested`, and lists those that were `held_back`. |
| `possible_states()`, `permitted_inputs()`, `allowed_responses()`, `history()` | Say where the test stands. |

**A run that passes may have tested little, so check the summary.** `run` never restarts the component. Either kind of run passes if a response is still owed when its extra listens or its time are used up.

**The summary says which inputs were held back.** An input is *withheld* while a possible state doesn't take it, or while `interrupts: false` says to wait, even if that's for ever. The *moments* of a test are its start, and just after each recorded event or restart. An untested transition on an input is *held back* if its first state was possible at some moments, and its input was withheld at every one of them. It's held back *by* the possible states that didn't take the input at the first of those, or, if all took it, by those that owed a response. Each item of `held_back` has the `transition` and the states that it's held back `by`, all in the model's order. Those transitions are in `untested` too, and print like this.
```text
  untested: up -- input ping --> up (held back by crashed)
```

**Record events in the order that the component saw them.** `run` reads any output that's waiting before it sends, so a component that always has one waiting is never sent an input. Over a pipe or a network, an output can cross an input on the way. Either allow for that in the model, or pass `interrupts: false`, which withholds inputs while a response may be owed, unless the last event was a silence. An unprompted output that crosses an input always needs the model to allow for it.

Each possible state keeps about two bits for each transition and state of the model, and each step copies them. With 120,000 transitions, one possible state and untested transitions nearby, a step takes about 10 µs. It can take far longer:
- In a state with 20,000 inputs, a step took about 1 ms.
- With 40,000 replies that never come, a million steps took seven minutes. Steps also slow down once the untested transitions are few and far away.
- With 8,000 transitions and some thousand possible states, a step takes about 2 ms.

When a transition is first withheld, the tester keeps a list of the possible states, and `summary()` searches that list once for each input that's still held back.

## Steering
The tester plans a way to an untested transition, and keeps going if another legal reply leaves that no farther away. A reply may have any number of lines. While an untested transition needs an output that may still come, it sometimes listens without interrupting, for ever longer stretches. Stretches that are longer than any that has worked, and come to nothing, are held to half of the steps, or fewer where they may be silences. So a job that never finishes doesn't keep it from the rest.

**Steering is a heuristic.** It's still likely to miss a fault that lies:
- **Beyond many replies that set it back.** If each of 40 requests in a row is refused half of the time, and another input starts over, 100,000 steps don't get to the end.
- **Far beyond many transitions that never happen,** since it keeps trying those too. With a spare reply to every request, 40 requests in a row took about 10,000 steps, and 150 took 300,000 or more.
- **After a job that's long for the run.** Getting past one that could be canceled took five to eight steps for each of its lines, and 50 if they're optional. Other outputs that never come make that longer.
- **Only on a later visit.** Once everything is covered it picks inputs at random, so it seldom goes far, or lets a long job finish again.
- **In a later session, once everything is covered.** A restarting run then stays in its session while it may send any input, or a response is sure to come.

## Restarting, and shortening a failure
Give your component a restart, which puts it back at its start and drops its waiting outputs. It may fail, as a send may. With the kettle above, import `Restartable` too, and add this.
```stet
Kettle is Restartable<Text, Text> {
  fn restart(edit self) { @replies = Deque() }
}
```
Then `tester.run_with_restarts(edit kettle, steps: 100, patience: 2s, tries: 1000)` follows the rules of `run`, and goes on from where the tester stands. A restart is one step, and is only recorded if it succeeds.

- **It restarts when nothing more can happen.** Unless time is up, it only ends early if a fresh start permits no input and allows no output either.
- **It restarts when a session has stopped covering transitions,** while some that the start leads to aren't definitely covered. Most of those sessions are short, but some get ever longer, so a fault that needs a long session still shows. With one reply that never comes, a fault at the 300th request shows within 20,000 steps. It doesn't avoid inputs that end a session, so leave a quit out of the model to look for such a fault.
- **It restarts when it may send nothing and no output has to come,** even once everything is covered, if it could then send again. Most of those waits are short, but some get ever longer, so a late output still shows.
- **It listens first.** No such restart comes straight after an input. None comes while a possible state owes a response and the last event wasn't a silence, unless it has listened, since the last input or restart, as many times as the model has states. Those listens add up across one tester's restarting runs, so short runs get restarts too.

**After a violation it makes *tries*,** up to the limit, which use no steps. Each restarts the component and plays some of the failing history again, with the same patience, and the first plays all of it. A try is recorded and judged as usual, leaves out any input that has to be withheld, and ends once its history is longer than the shortest failure's. It's a *repeat* if it ends in a violation with the same observed response as the first. Any other violation only ends that try, and the component's own failure ends them all.

The run then fails with a `FailureReport`. It holds the `first` violation, the `shortest`, the number of `tries` begun and the number of `repeats`. The shortest is whichever of the first and the repeats has the fewest events, and the earliest on a tie. It prints on one line, as it does here for a kettle that never answers.
```text
unexpected silence; allowed: output empty, output boiled; possible states: heating, hot; history: input press; events at first: 1; tries: 2; repeats: 1
```
**A shorter failure may still exist,** even if tries were left unused. Given the time, and a component that always answers alike, they're only left when leaving out any one silence, or any stretch of consecutive inputs, gives no shorter repeat. For a failure with n inputs and replies of one line, finding that out takes about 1.5 × n² tries. Replies of several lines take far more: three inputs, with 20 lines in each reply, took 5,313. If the component's answers are seen to vary, all the tries are used, unless the shortest has no events or time is up. The tester keeps 16 bytes for each event, in tries too.

## A time limit
Either kind of run takes a `time_limit`, which is counted from the call and includes the time spent in your component.
```stet
summary = tester.run_with_restarts(edit kettle, steps: 5000, patience: 2s, tries: 1000, time_limit: 4m)
```
- **Once time is up, your component isn't called again,** even for the last listens, and it's never asked to wait past the limit. A wait that's cut short and hears nothing isn't a silence. It ends the run.
- **A slow send or restart can overrun the limit,** since one that's under way finishes, and is recorded. The tester also finishes its own step, and makes the summary or the report. So leave a margin.
- **Running out of time isn't a failure.** You get the summary so far, even if a response is still owed, and can go on with another run.
- **The tries share the limit.** None begins once time is up, one that's under way ends there, and you get the report as it stands.
- **With less than the patience left, a missing response can't be caught.** The run still tests a component that answers quickly. Where the model allows silence, it sends an input if it may, in place of listening. After an output, if no possible state owes a response, it restarts without waiting for a stray or optional one, though it hears those that are already waiting. So it's likely to miss a fault in an output that comes unprompted.

A limit that's far off changes nothing, apart from about 0.1 µs a step to read the clock.

## What's proved
An *explanation* is a path through the model that accounts for everything that was recorded, and a state is *possible* if one ends there.

**The model and the history**
- `input`, `output` and `hidden` add just their transition to `transitions()`, unless it's there already, and `allow_silence` excuses just its state. None of them moves the start, and a Tester never changes its model.
- A `record_` call that's accepted adds just its event to `history()`, and a restart empties it. One that's refused changes nothing.

**Verdicts**
- An output is rejected exactly when no possible state permits it.
- Silence fails exactly when every possible state owes a response.
- A `Violation` holds what was observed, exactly the responses that would have been accepted, exactly the possible states, and the history. `allowed_responses()` and `possible_states()` are exact too.
- A transition is listed as definite exactly when every explanation uses it, as untested exactly when none does, and otherwise as possible.
- A transition is in `held_back` exactly when it's held back, as defined above, and with exactly the states that it's held back by. So it's never there if the tester was at any time free to try it.

**Inputs and advice**
- An input is in `permitted_inputs()`, and `record_input` accepts it, exactly when every possible state takes it. `next_step` advises no other.
- So each possible state has a transition for a permitted input, or has no choice but to move on unseen.
- With `interrupts: false`, it advises no input while a possible state owes a response, unless the last event was a silence.
- It advises `:stop` only just after a silence, when no input is permitted and no output is allowed.

**Runs.** These are about what a run records. That it matches what your component was sent and what it said is only tested.
- No run or try chooses to send an input that has to be withheld.
- When `run` reports a `Violation`, the model rejects that response after that history.
- A run that passes returns `summary()`, and has recorded at most twice `steps` events and restarts.
- If it has no time limit and passes with fewer than that, no possible state owes a response, or the last event was a silence.
- A restarting run with no time limit only passes after at least `steps` events and restarts, unless a fresh start permits no input and allows no output.
- Outside the tries, a run only chooses to restart just after an output or a silence. If a possible state owes a response, the last event was a silence, or there have been as many outputs and silences in a row as the model has states.
- A report's `first` and `shortest` were each rejected by the model at some moment of the test, and hold exactly what a `Violation` would have held then. They have the same observed response. The shortest is the first, unless there was a repeat and it has fewer events. There are no more repeats than tries, and no more tries than you allowed.

**The time limit.** That a run keeps to your limit is only tested. What's proved is the check that it uses.
- The check says that time is up exactly when the clock has reached the limit. Until then, it cuts a wait to the time that's left, if that's less.
- With no limit, it never says that time is up, and never cuts a wait.

**Ending.** `Tester.new` and the four `record_` methods come to an end, even if hidden moves form loops. That `next_step` and the runs end isn't proved.

### Where the proofs stop
- They're about calls that return or fail, and most don't rule out a panic. Some indexes, and the steering's own bookkeeping, are checked at run time.
- The tracking works on numbers that stand for your values, and is proved for any model. `Model` and `Tester` are proved for Ints and for the demo's types. Your own release proves some of their inner conditions again for your types, which can add most of a minute the first time.
- With a time limit, even one that's far off, nothing is proved about how far a run gets. Passing at once would meet those claims.
- An input that a state only takes by a hidden move is assumed to wait for it, and a component that has to move on is assumed not to go round a loop of hidden moves for ever.
- Advice is only proved to be safe. Always advising `:listen` would meet those claims.

### What's only tested
- **`run`'s dealings with the component:** that it takes all its steps, waits for all of the patience, reads a waiting output first, records just what passed, ends at the first failure or violation, listens last, and after its steps only listens, and only for what may be owed. It's run against components that are correct, faulty, slow or cut off, all in the same process.
- **Restarts:** that they come when they help, however short the runs are and whichever optional outputs come, that once everything is covered they only come when nothing may be sent, that long sessions and long waits still come, and that the listens before one have the full patience if there's time.
- **Tries:** that a violation is reported whatever happens in them, what they play and when they end, that their counts are exact, that the shortest is the best of the repeats, and when some are left unused.
- **The time limit:** that no call comes once time is up or waits past it, that a wait that's cut short isn't a silence, that a run or its tries don't give up while there's time, that a limit shorter than the patience still tests and restarts a quick component, and that one that's far off changes nothing.
- **Steering:** that it reaches distant transitions, whichever replies lead there, lets a job finish, gets round transitions that never happen, follows a hidden move with something that shows it, listens in each quiet state and follows its seed. It's a heuristic, and doesn't promise to cover all that could be covered. It's slow where many moves that never happen can't be told from those that do, since it has to try them in combination.
- **Speed:** that following hidden moves takes only a few passes over them, on lines, grids and loops of 2,000 states, that holding thousands of transitions back doesn't slow a test much, and that restarts don't either.
- `Model.explore`, the printed reports and their escapes, the order of the lists other than `transitions()`, `history()` and `possible_states()`, that `held_back` repeats nothing, and that some response is always allowed.

The tests also compare the verdicts, the permitted inputs, the coverage and what's held back with a search through every explanation, on random models.
