# Notes
README.md explains the words that are used here. A *hurried* run is one with less than the patience left.

## Rules that must always hold
1. My component's output is rejected only when no state consistent with the whole history permits it, and then it always is.
2. Silence fails only when every such state owes a response, and then it always does.
3. A transition is called definitely covered only if every explanation of what was seen uses it, and possibly covered only if some explanation does.
4. A failure lists exactly the responses that would have been accepted.
5. An input that my component might not be ready for, whichever of the model's choices it makes, is never advised and never sent, even in a try.
6. The replies that my component picks don't keep the tester from the rest of the model. A transition that it never takes doesn't keep the tester from trying the others, unless rule 5 or `interrupts: false` holds their inputs back. Replies that lead to the same state never keep it from what lies beyond.
7. A transition is never called held back if the tester was at any time free to try it.
8. A reported failure really happened. Its history is just what passed between the tester and my component since one start, and the model rejects what came next.
9. Once a violation is seen, the run fails and reports it, whatever happens in the tries, and even if time runs out.
10. No restart hides a missing response. Outside the tries, none comes straight after an input. None comes while a possible state owes a response and the last event wasn't a silence, unless the tester's restarting runs have between them listened, since the last input or restart, as many times as the model has states.
11. Given the time, a restart that would help comes, however short my runs are, whichever optional outputs come, and though some transition never happens. Restarts don't keep a fault that needs a long session or a long wait from showing.
12. A run never asks my component to wait past the time limit, and never calls it once time is up.
13. With a limit that's far off, a run makes the same calls and gives the same result as with none, about as fast.
14. Running out of time is never a failure, and a wait that's shorter than the patience is never taken for a silence.

## Other rules
### Models and verdicts
- A loop of hidden moves owes a response if it has a way out to an output, and otherwise doesn't.
- If a loop's states have no output and no `allow_silence`, they take whatever input a way out of it leads to. A component that may spin there while an input waits needs `allow_silence` on one of them.
- A silence doesn't show that hidden moves have been taken. It only rules out the states that owe a response.
- With `interrupts: false`, one silence frees the next input, even if a hidden move may since have led to a state that owes a response. Otherwise the tester could listen forever to a silent component.

### Summaries and reports
- A caller who carries on after a Violation gets a summary of the accepted events.
- An explanation may end with hidden moves, so those that could follow the last event are possibly covered.
- What's held back goes by the states that were possible at each moment, even if later events rule one out. It's kept across restarts, and doesn't depend on whether `next_step` was called.
- A transition whose first state was never possible is just untested, even if only a held-back one leads there.
- States, inputs and outputs are listed in the order that the model met them, and silence comes last.
- Where one of my values would print a line feed, a carriage return or a tab, a report shows `\n`, `\r` or `\t`. The values that it holds are as I gave them.
- A report doesn't escape a backslash, so a real `\n` of two characters prints like a line feed. A record or a variant is first printed in Stet's own way, which shows a carriage return in its text as `\x0d` and a tab as `\x09`.

### Steering and runs
- After an unplanned response, the tester only judges whether its target is farther away once an input is permitted or no output is allowed, so a reply may have any number of lines.
- The waits for an output that run out are held to a sixteenth of the events while no response is awaited.
- The tester aims to listen once in each state that may be silent, to catch stray outputs, and again if that silence turns out to have been in another state. Silences aren't in the summary.
- The last step of either kind of run listens, unless time is up. A restarting run of just one step restarts instead, if that's due.
- If the component's `send` fails, the input isn't recorded, though it may have arrived. Restart before going on.

### Restarts
- Once everything is covered, a restarting run that may send nothing, where silence is allowed, restarts if the model has an input to send again. It first waits for 1, 2, 1, 4, 1, 2, 1, 8… silences, where 16 outputs count as one. Only a wait that runs out moves it on to the next length.
- Before a restart that isn't a try's, it listens once more than what's owed needs, so that a stray output isn't dropped unheard, unless the last event was a silence or rule 10's count has been reached.
- A look for a waiting output doesn't count toward rule 10, and nor does what `run` hears or I record myself. The listens after a restarting run's steps do, and so does one that the time limit cuts short, if it hears an output.
- How long its sessions are carries over from one restarting run to the next, so many short runs still get long sessions.

### Tries
- A try is recorded and judged as usual, and ends once its history is longer than the shortest failure's. A violation that isn't a repeat only ends that try, and the component's own failure ends them all.
- A try never adds an input or changes their order, even where sending one again would get it back on track. At an input that a run would withhold, it listens while a response is awaited, and only then leaves the input out if it's still not permitted.
- A try plays a silence by listening until there is one, and does the same after its last input. It only listens for an output of the history if the model allows one then, and it hasn't already found one waiting before its turn.
- The tries after the first play parts of the shortest failure so far. Once the component has answered the same events in two ways, a miss proves nothing, so the parts are picked at random.
- A stretch of inputs is left out in several ways: without the outputs and silences among and after those inputs, with just the silences, and with both. The first two are also tried without listening for any of the history's outputs.
- After the tries, the tester stands where the last one ended. Restart before going on.

### The time limit and hurried runs
- A negative time limit is like one of zero.
- A receive that's under way when time is up is judged as usual, if it gives an output or had the full patience.
- A wait that the limit cut short ends the run, or the tries, even if it comes back empty before the limit. The component has said that nothing comes in the time that was left.
- In a hurried run, a last step and a try listen as usual, and so does a run that has nothing else that it may do.
- When a hurried run hears the outputs that are waiting before a restart, it stops at 16 optional ones, or at the ever longer lengths of its waits.
- With nothing to send, a hurried run restarts at once after an output, unless it listened for that one with nothing owed and the model allows it again. It makes no restart just for the sake of optional outputs that are allowed where it stands.
- To a hurried run, an output isn't optional if only a hidden move leads to the state that owes it. A possible state then owes a response, so rule 10 holds the restart back until there's a silence, which that run can't hear. Put the output on the state with `allow_silence`.
