# Notes

## Open questions about the spec
The spec leaves these open.
- **Which states owe a response?** One that has an output, or a hidden move to a state that owes one, unless the model allows it to be silent. So a loop of hidden moves with a way out to an output owes it, and a loop with none doesn't.
- **Does a silence show that hidden moves have been taken?** No. It only rules out the states that owe a response.
- **May the tester send an input that only some possible states take?** No. The model doesn't say what the others would do, so nothing after it could be judged. A state takes an input if it has a transition for it. Otherwise it takes it only if it has no output and no `allow_silence`, and has a hidden move to a state that takes it.
- **May a component go round a loop of hidden moves for ever?** Not while an input waits. If the loop's states have no output and no `allow_silence`, they take whatever a way out of it leads to. A component that may spin there needs `allow_silence` on one of them.
- **What if an output crosses an input on the way?** Events are judged in the order that they're recorded, so the model has to allow for that. `run` reads a waiting output before it sends, and with `interrupts: false` it waits for owed responses. Neither helps with an unprompted output that's still on its way.
- **Does a restarting run avoid an input that ends the session, such as a quit?** No. It chooses inputs as a run does, so a fault that needs a long session is unlikely to show while the model offers a way out at every turn.
- **Once everything is covered, which restarts still help?** Only those that let a run send again after it could only wait for optional outputs, whether or not they come. A session goes on while any input may be sent, or while every possible state owes a response.
- **What does a try do with an input that a run would withhold?** It listens while a response is awaited, and then leaves the input out if it's still not permitted. It never adds an input or changes their order, even where sending one again would get it back on track.
- **What goes with a stretch of inputs that's left out?** The ticket doesn't say, so several ways are tried: without the outputs and silences among and after those inputs, with just the silences, and with both. The first two are also tried without listening for any of the history's outputs.
- **What does a run do with less than the patience left?** It can't hear a silence any more, and one listen to a quiet component would use up all its time. So where the model allows silence, it sends an input instead if it's free to. It also restarts without waiting for a stray or optional output, if the last event was an output and no possible state owes a response. An optional or stray output that isn't already waiting may then be missed. A last step and a try listen as usual, and so does a run that has nothing else that it may do, as after a quit that gets no reply.
- **Is an output optional if only a hidden move leads to the state that owes it?** Not to a run with less than the patience left. A possible state then owes a response, so rule 11 holds the restart back until there's a silence, which that run can't hear. Put the output on the state with `allow_silence`.
- **What if a wait that the limit cut short comes back empty before the limit?** The component has said that nothing comes in the time that was left, so the run ends, or the tries do.

## Rules that must always hold
1. My component's output is rejected only when no state consistent with the whole history permits it, and then it always is.
2. Silence fails only when every such state owes a response, and then it always does.
3. A transition is called definitely covered only if every explanation of what was seen uses it, and possibly covered only if some explanation does.
4. A failure lists exactly the responses that would have been accepted.
5. I'm never told to send an input that my component might not be ready for, whichever of the model's choices it makes.
6. A transition that my component never takes doesn't keep the tester from trying the others, unless rule 5 or `interrupts: false` holds their inputs back.
7. A transition is never called held back if the tester was at any time free to try it.
8. A reported failure really happened. Its history is just what passed between the tester and my component since one start, and the model rejects what came next.
9. Once a violation is seen, the run fails and reports it, whatever happens in the tries.
10. My component is never sent an input that it might not be ready for, even in a try.
11. A restart that's made for coverage doesn't hide a missing response. None comes straight after an input. None comes while a possible state owes a response and the last event wasn't a silence, unless the tester's restarting runs have between them listened, since the last input or restart, as many times as the model has states.
12. A transition that never happens doesn't put off a useful restart for ever, and restarts don't keep a fault that needs a long session from showing.
13. A run never asks my component to wait past the time limit, and never calls it once time is up.
14. With no limit, or one that's far off, a run makes the same calls and gives the same result as if there were no such thing, about as fast.
15. Running out of time is never a failure, and never loses one. A wait that's shorter than the patience is never taken for a silence.
16. Replies that lead to the same state never keep the tester from what lies beyond, whichever my component picks.
17. Given the time, a restart that would help comes, however short my runs are and whichever optional outputs come.
18. No restart hides a missing response, and a fault that needs a long session or a long wait still shows.

## Other rules
- A transition that's added twice counts once.
- A call that fails changes nothing, and isn't remembered. A caller who carries on after a Violation gets a summary of the accepted events.
- An input that a state only takes by a hidden move is assumed to wait until the component gets to a transition for it.
- An explanation may end with hidden moves, so those that could follow the last event are possibly covered.
- A history, in a Violation too, goes back to the last restart. Only a restarting run restarts the component. Otherwise the tester never asks for a restart, except by advising `:stop`.
- The tester keeps going for a transition after an unplanned response, if that leaves it no more moves away. It only judges that once an input is permitted or no output is allowed, so a reply may have any number of lines.
- While an untested transition needs an output that may still come, the tester sometimes listens without interrupting, through other outputs and silences, for ever longer stretches. Those that run out are held to half of the events, or a sixteenth while no response is awaited. A wait that's no longer than one that has worked there before doesn't count toward that.
- The tester aims to listen once in each state that may be silent, to catch stray outputs, and again if that silence turns out to have been in another state. Silences aren't in the summary.
- With `interrupts: false`, one silence frees the next input, even if a hidden move may since have led to a state that owes a response. Otherwise the tester could listen forever to a silent component.
- What's held back goes by the states that were possible at each moment, even if later events rule one out. It's kept across restarts, and doesn't depend on whether `next_step` was called.
- A transition whose first state was never possible is just untested, even if only a held-back one leads there.
- States, inputs and outputs are listed in the order that the model met them, and silence comes last.
- A report doesn't escape a backslash, so a real `\n` of two characters prints like a line feed. A record or a variant is first printed in Stet's own way, which shows a carriage return in its text as `\x0d` and a tab as `\x09`.
- Either kind of run goes on at random once everything is covered, and its last step listens, unless time is up. A restarting run of just one step restarts instead, if that's due.
- If the component's `send` fails, the input isn't recorded, though it may have arrived. Restart before going on.
- A restarting run makes no restart for the sake of a transition that no path from the start leads to.
- Once everything is covered, a restarting run that may send nothing, where silence is allowed, restarts if the model has an input to send again. It first waits for 1, 2, 1, 4, 1, 2, 1, 8… silences, where 16 outputs count as one. Only a wait that runs out moves it on to the next length.
- Before a restart that isn't a try's, it listens once more than what's owed needs, so that a stray output isn't dropped unheard, unless the last event was a silence or rule 11's count has been reached. A look for a waiting output doesn't count toward rule 11, and nor does what `run` hears or I record myself. The listens after a restarting run's steps do, and so does one that the time limit cuts short, if it hears an output.
- How long its sessions are carries over from one restarting run to the next, so many short runs still get restarts and long sessions.
- A try plays a silence by listening until there is one, and does the same after its last input. It only listens for an output of the history if the model allows one then, and it hasn't already found one waiting before its turn.
- The tries after the first play parts of the shortest failure so far. Once the component has answered the same events in two ways, a miss proves nothing, so they're picked at random and all of them are used, if there's time.
- After the tries, the tester stands where the last one ended. Restart before going on.
- A receive that's under way when time is up is judged as usual, if it gives an output or had the full patience.
- With less than the patience left, a restarting run hears the outputs that are waiting before it restarts. It stops at 16 optional ones, or at the ever longer lengths of its waits.
- With that little time and nothing to send, it restarts at once after an output, unless it listened for that one with nothing owed and the model allows it again. It makes no restart just for the sake of optional outputs that are allowed where it stands.
- A negative time limit is like one of zero.
