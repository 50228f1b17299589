# livespec
livespec is a Stet package that tests a running component, such as a server or a device, against a model of what it may do. It's for components that may answer in different ways, speak unprompted or take steps that nobody can see.

You describe the inputs, outputs and hidden moves that are permitted. The tester sends inputs that lead to untested transitions, and checks each response against every state that the component could be in. A silence is checked too. You get either a failure, which lists the responses that were allowed, or a summary of what was covered.

## Your first test
In your program's folder, run `stet add DIR you/livespec`, where DIR is this folder. A run reads the clock, so let it do that by putting the line `may use Clock`, indented, below the package's entry in your package.stet. You need that line even if you set no time limit.

This program tests a kettle, which may answer a press with "empty" or "boiled". Save it as src/main.stet, and run it with `stet run`.
```stet
import you/livespec { Component, Model, Tester }

type Kettle { replies: Deque<Text> = Deque() }

// This stands in for a connection to the real thing.
Kettle is Component<Text, Text> {
  fn send(edit self, _input: Text) { @replies.push_back("boiled") }

  // Return none only if nothing comes within this time.
  fn receive(edit self, _patience: Duration) -> Text? { @replies.pop_front() }
}

fn main() {
  var model = Model<Text, Text, Text>.new("off")
  model.input("off", "press", "heating")
  model.output("heating", "empty", "off")
  model.hidden("heating", "hot")
  model.output("hot", "boiled", "off")

  var tester = Tester.new(model), kettle = Kettle {}
  summary = tester.run(edit kettle, steps: 100, patience: 2s)
  Console.print("{summary}")
}
```
It prints this.
```text
3 definite, 0 possible, 1 untested
  untested: heating -- output empty --> off
```
Each *step* sends an input or listens for an output. The *patience* is the longest that any response may take, and a listen that hears nothing in that time is a *silence*.

The summary counts a transition as *definite* if the component must have taken it, as *possible* if it may have, and otherwise as *untested*. This kettle never said that it was empty. **A run that passes may have tested little, so check the summary.**

If the kettle never answered, `run` would fail with a `Violation`. That holds what was `observed`, the responses that were `allowed`, the `states` that were possible and the `history`. demo/main.stet catches one and prints it, and has a component that speaks unprompted.

The next sections explain models, runs, restarts and time limits. After them come [what's proved](#whats-proved), [what's only tested](#whats-only-tested) and all the [limits](#limits). NOTES.md has the finer rules.

## Describing a model
States, inputs and outputs can be of any types that can be a Map's keys. A state is *possible* if the component could be in it, given all that the tester has seen.

| Call | What it says |
|-|-|
| `Model.new(start)` | The component begins in this state. |
| `input(from, input, to)` | It may be sent this input. |
| `output(from, output, to)` | It may give this output, and it *owes* a response, so it mustn't be silent. |
| `hidden(from, to)` | It may move on unseen. If `to` owes a response, so does `from`. |
| `allow_silence(state)` | It owes nothing here, so its outputs are optional. |
| `Model.explore(start, (edit model, state) => …)` | Your function makes those calls for each state that's reached. |

**Say what each state does with each input, if the component can be there unseen.** An input is only sent if every possible state takes it. A state *takes* an input if it has a transition for it. Otherwise it takes it only if it has no output and no `allow_silence`, so that it has to move on, and has a hidden move to a state that takes it. If a state ignores an input, add `input(state, input, state)`.

**A timeout that may never come is a hidden move from a state with `allow_silence`.** Without that, the tester counts on the timeout. Give the states before and after it a transition for each input that may be sent meanwhile. An input that only makes sense afterward has to wait for an output that shows the timeout, as "log in" does here.
```stet
model.allow_silence("active")
model.hidden("active", "expired")
model.input("active", "poll", "alive")
model.output("alive", "ok", "active")
model.input("expired", "poll", "refused")
model.output("refused", "timed out", "closed")
model.input("closed", "log in", "active")
```

## Running a test
| Call | What it does |
|-|-|
| `Tester.new(model, seed: 0, interrupts: true)` | It starts a test. The same seed and events give the same choices. |
| `run(edit component, steps, patience, time_limit: none)` | It drives a `Component`, which it never restarts, and returns the summary. |
| `run_with_restarts(edit component, steps, patience, tries, time_limit: none)` | It does the same for a `Restartable` component, which it restarts when that helps. |
| `next_step()` | It suggests `:send(input)`, `:listen` or `:stop`, for a loop of your own. |
| `record_input(input)` | It fails with `ForbiddenInput` unless every possible state takes the input. |
| `record_output(output)`, `record_silence()` | They fail with a `Violation` unless some possible state allows the response. |
| `record_restart()` | It says that you've put the component back at its start. Coverage is kept. |
| `summary()` | It sorts the transitions into `definite`, `possible` and `untested`, and lists those that were `held_back`. |
| `possible_states()`, `permitted_inputs()`, `allowed_responses()`, `history()` | They say where the test stands. A history goes back to the last restart. |

**A run stops early only if nothing more can happen, or time is up.** After its steps it goes on listening, at most `steps` more times, while a possible state owes a response and the last event wasn't a silence.

**The tester steers toward what's untested.** It plans a way there, and keeps going if another legal reply leaves that no farther away. While an untested transition needs an output that may still come, it sometimes listens without interrupting, for ever longer stretches. Once everything is covered, it picks inputs at random.

**Record events in the order that the component saw them.** `run` reads any output that's waiting before it sends. But over a pipe or a network, an output can cross an input on the way. Either allow for that in the model, or pass `interrupts: false`, which withholds inputs while a response may be owed, unless the last event was a silence.

**The summary says which inputs were held back.** Each item of `held_back` has an untested `transition` that the tester was never free to try, and the states that it's held back `by`. It prints like this.
```text
  untested: up -- input ping --> up (held back by crashed)
```

## Restarting, and shortening a failure
A *session* is everything that passes between the tester and your component from one start to the next. Some transitions need a session of their own, such as a second way to log in. To test those, give your component a restart, which puts it back at its start and drops its waiting outputs. It may fail, as a send may. With the kettle above, import `Restartable` too, and add this.
```stet
Kettle is Restartable<Text, Text> {
  fn restart(edit self) { @replies = Deque() }
}
```
Then `tester.run_with_restarts(edit kettle, steps: 100, patience: 2s, tries: 1000)` follows the rules of `run`, and goes on from where the tester stands. A restart is one step, and is only recorded if it succeeds.

- **It restarts when nothing more can happen.** Unless time is up, it only ends early if a fresh start permits no input and allows no output either.
- **It restarts when a session has stopped covering transitions,** while some that the start leads to aren't definitely covered. Most of those sessions are short, but some get ever longer, so a fault that needs a long session still shows.
- **It restarts when it may send nothing and no output has to come,** even once everything is covered, if it could then send again. Most of those waits are short, but some get ever longer, so a late output still shows.
- **It listens first,** so that the restart doesn't hide a missing response. Those listens add up across one tester's restarting runs, so short runs get restarts too.

**After a violation it makes *tries*, to find a shorter one.** It makes at most as many as you allow, and they use no steps. Each restarts the component and plays some of the failing history again, with the same patience, and the first plays all of it. A try is a *repeat* if it ends in a violation with the same observed response as the first.

The run then fails with a `FailureReport`. It holds the `first` violation, the `shortest`, the number of `tries` begun and the number of `repeats`. The shortest is whichever of the first and the repeats has the fewest events, and the earliest on a tie. It prints on one line, as it does here for a kettle that never answers.
```text
unexpected silence; allowed: output empty, output boiled; possible states: heating, hot; history: input press; events at first: 1; tries: 2; repeats: 1
```

## Setting a time limit
Either kind of run takes a `time_limit`, such as `time_limit: 4m`. It's counted from the call, and includes the time spent in your component. A limit that's far off changes nothing.

- **Once time is up, your component isn't called again,** even for the last listens, and it's never asked to wait past the limit. A wait that's cut short and hears nothing isn't a silence. It ends the run.
- **Running out of time isn't a failure.** You get the summary so far, and can go on with another run.
- **The tries share the limit.** None begins once time is up, one that's under way ends there, and you get the report as it stands.
- **With less than the patience left, the run still tests a component that answers quickly.** Where the model allows silence, it sends an input if it may, in place of listening. After an output, if no possible state owes a response, it restarts without waiting for a stray or optional one, though it hears those that are already waiting.

## What's proved
An *explanation* is a path through the model that accounts for everything that was recorded, and a state is *possible* if one ends there.

**The model and the history**
- `input`, `output` and `hidden` add just their transition to `transitions()`, unless it's there already, and `allow_silence` excuses just its state. None of them moves the start, and a Tester never changes its model.
- A `record_` call that's accepted adds just its event to `history()`, and a restart empties it. One that's refused changes nothing.

**Verdicts**
- An output is rejected exactly when no possible state permits it.
- Silence fails exactly when every possible state owes a response.
- A `Violation` holds what was observed, exactly the responses that would have been accepted, exactly the possible states, and the history. `allowed_responses()` and `possible_states()` are exact too.
- A transition is listed as definite exactly when every explanation uses it, as untested exactly when none does, and otherwise as possible.

**What's held back.** An input is *withheld* while a possible state doesn't take it, or while `interrupts: false` says to wait, even if that's for ever. The *moments* of a test are its start, and just after each recorded event or restart.
- A transition is in `held_back` exactly when it's an untested one on an input, its first state was possible at some moments, and its input was withheld at every one of them. So it's never there if the tester was at any time free to try it.
- It's held back `by` exactly the possible states that didn't take the input at the first of those moments, or, if all took it, by those that owed a response.

**Inputs and advice**
- An input is in `permitted_inputs()`, and `record_input` accepts it, exactly when every possible state takes it. `next_step` advises no other.
- So each possible state has a transition for a permitted input, or has no choice but to move on unseen.
- With `interrupts: false`, it advises no input while a possible state owes a response, unless the last event was a silence.
- It advises `:stop` only just after a silence, when no input is permitted and no output is allowed.

**Runs.** These are about what a run records. That it matches what your component was sent and what it said is only tested.
- No run or try chooses to send an input that has to be withheld.
- When `run` reports a `Violation`, the model rejects that response after that history.
- A run that passes returns `summary()`, and has recorded at most twice `steps` events and restarts.
- If it has no time limit and passes with fewer than that, no possible state owes a response, or the last event was a silence.
- A restarting run with no time limit only passes after at least `steps` events and restarts, unless a fresh start permits no input and allows no output.
- Outside the tries, a run only chooses to restart just after an output or a silence. If a possible state owes a response, the last event was a silence, or there have been as many outputs and silences in a row as the model has states.
- A report's `first` and `shortest` were each rejected by the model at some moment of the test, and hold exactly what a `Violation` would have held then. They have the same observed response. The shortest is the first, unless there was a repeat and it has fewer events. There are no more repeats than tries, and no more tries than you allowed.

**The time limit.** That a run keeps to your limit is only tested. What's proved is the check that it uses.
- The check says that time is up exactly when the clock has reached the limit. Until then, it cuts a wait to the time that's left, if that's less.
- With no limit, it never says that time is up, and never cuts a wait.

**Ending.** `Tester.new` and the four `record_` methods come to an end, even if hidden moves form loops. That `next_step` and the runs end isn't proved.

## What's only tested
- **A run deals with the component as described.** It takes all its steps, waits for all of the patience, reads a waiting output first, records just what passed, and ends at the first failure or violation. It listens last, and after its steps it only listens, and only for what may be owed. It's run against components that are correct, faulty, slow or cut off, all in the same process.
- **Restarts come when they help,** however short the runs are and whichever optional outputs come. Once everything is covered, they only come when nothing may be sent. Long sessions and long waits still come, and the listens before a restart have the full patience if there's time.
- **A violation is reported whatever happens in the tries.** The tests also check what the tries play, when they end and when some are left unused, that their counts are exact, and that the shortest is the best of the repeats.
- **A run keeps to its time limit.** No call comes once time is up or waits past it, a wait that's cut short isn't a silence, and neither a run nor its tries give up while there's time. A limit that's shorter than the patience still tests and restarts a quick component, and one that's far off changes nothing.
- **Steering reaches distant transitions,** whichever replies lead there. It lets a job finish, gets round transitions that never happen, follows a hidden move with something that shows it, listens in each quiet state and follows its seed.
- **Large models are fast enough.** Following hidden moves takes only a few passes over them, on lines, grids and loops of 2,000 states. Holding thousands of transitions back doesn't slow a test much, and nor do restarts.
- **Some smaller things are only tested too.** They are `Model.explore`, the printed reports and how they escape line breaks and tabs, the order of the lists other than `transitions()`, `history()` and `possible_states()`, that `held_back` repeats nothing, and that some response is always allowed.

The tests also compare the verdicts, the permitted inputs, the coverage and what's held back with a search through every explanation, on random models.

## Limits
### Models and components
- Outputs are compared with `==`, so leave out timestamps and the like before you relay one.
- `Model.explore` has to reach finitely many states.
- A hidden move to a state that takes nothing, such as "crashed", keeps every input from being tested.
- A component that always has an output waiting is never sent an input.
- An unprompted output that crosses an input needs the model to allow for it, even with `interrupts: false`.
- Either kind of run passes if a response is still owed when its extra listens or its time are used up.
- The log cuts an uncaught failure off at about 1,000 bytes, so catch it and print it yourself.

### What steering may miss
Steering is a heuristic, and doesn't promise to cover all that could be covered. It's likely to miss a fault in these places.
- **The fault lies beyond many replies that set the tester back.** If each of 40 requests in a row is refused half of the time, and another input starts over, 100,000 steps don't get to the end.
- **It lies far beyond many transitions that never happen,** since the tester keeps trying those too. With a spare reply to every request, 40 requests in a row took about 10,000 steps, and 150 took 300,000 or more. Where many such moves can't be told from those that do happen, it has to try them in combination, which is slow.
- **It comes after a job that's long for the run.** Waits that are longer than any that has worked, and come to nothing, are held to half of the steps, or fewer where they may be silences. That way a job that never finishes doesn't keep the tester from the rest. But getting past one that could be canceled took five to eight steps for each of its lines, and 50 if they're optional. Other outputs that never come make that longer.
- **It only shows on a later visit.** Once everything is covered, the random inputs seldom go far, or let a long job finish again.
- **It only shows in a later session, once everything is covered.** A restarting run then stays in its session while it may send any input, or a response is sure to come.
- **It needs a long session, and some input ends the session.** The tester doesn't avoid such inputs, so leave a quit out of the model to look for such a fault. With no quit, and one reply that never comes, a fault at the 300th request shows within 20,000 steps.

### Shortening
- A shorter failure may still exist, even if tries were left unused. Given the time, and a component that always answers alike, they're only left when leaving out any one silence, or any stretch of consecutive inputs, gives no shorter repeat.
- For a failure with n inputs and replies of one line, finding that out takes about 1.5 × n² tries. Replies of several lines take far more. Three inputs, with 20 lines in each reply, took 5,313.
- If the component's answers are seen to vary, all the tries are used, unless the shortest has no events or time is up.

### Under a time limit
- A slow send or restart can overrun the limit, since one that's under way finishes, and is recorded. The tester also finishes its own step, and makes the summary or the report. So leave a margin.
- The summary can overrun a time limit by seconds. On a line of 16,000 hidden moves, whose states each may be silent and have an input of their own, it took 7 to 8 s.
- With less than the patience left, a missing response can't be caught, and a fault in an output that comes unprompted is likely to be missed.
- With less than the patience left, a quit that gets no reply, or a try that misses, uses up the rest of the time.
- Endless steps under a time limit can fill the memory, since every event is kept.

### Speed and memory
- Each possible state keeps about two bits for each transition and state of the model, and each step copies them. With 120,000 transitions, one possible state and untested transitions nearby, a step takes about 10 µs.
- In a state with 20,000 inputs, a step took about 1 ms.
- With 40,000 replies that never come, a million steps took seven minutes. Steps also slow down once the untested transitions are few and far away.
- With 8,000 transitions and some thousand possible states, a step takes about 2 ms.
- With a time limit, reading the clock adds about 0.1 µs to a step.
- The tester keeps 16 bytes for each event, in tries too.
- When a transition is first withheld, the tester keeps a list of the possible states, and `summary()` searches that list once for each input that's still held back.

### Where the proofs stop
- The proofs are about calls that return or fail, and most don't rule out a panic. Some indexes, and the steering's own bookkeeping, are checked at run time.
- The tracking works on numbers that stand for your values, and is proved for any model. `Model` and `Tester` are proved for Ints and for the demo's types. Your own release proves some of their inner conditions again for your types, which can add most of a minute the first time.
- With a time limit, even one that's far off, nothing is proved about how far a run gets. Passing at once would meet those claims.
- An input that a state only takes by a hidden move is assumed to wait for it, and a component that has to move on is assumed not to go round a loop of hidden moves for ever.
- Advice is only proved to be safe. Always advising `:listen` would meet those claims.
