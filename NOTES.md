# Notes

## Open questions about the spec
The spec leaves these open.
- **Which states owe a response?** One that has an output, or a hidden move to a state that owes one, unless the model allows it to be silent. So a loop of hidden moves with a way out to an output owes it, and a loop with none doesn't.
- **Does a silence show that hidden moves have been taken?** No. It only rules out the states that owe a response.
- **May the tester send an input that only some possible states take?** No. The model doesn't say what the others would do, so nothing after it could be judged. A state takes an input if it has a transition for it. Otherwise it takes it only if it has no output and no `allow_silence`, and has a hidden move to a state that takes it.
- **May a component go round a loop of hidden moves for ever?** Not while an input waits. If the loop's states have no output and no `allow_silence`, they take whatever a way out of it leads to. A component that may spin there needs `allow_silence` on one of them.
- **What if an output crosses an input on the way?** Events are judged in the order that they're recorded, so the model has to allow for that. `run` reads a waiting output before it sends, and with `interrupts: false` it waits for owed responses. Neither helps with an unprompted output that's still on its way.

## Rules that must always hold
1. My component's output is rejected only when no state consistent with the whole history permits it, and then it always is.
2. Silence fails only when every such state owes a response, and then it always does.
3. A transition is called definitely covered only if every explanation of what was seen uses it, and possibly covered only if some explanation does.
4. A failure lists exactly the responses that would have been accepted.
5. I'm never told to send an input that my component might not be ready for, whichever of the model's choices it makes.
6. A transition that my component never takes doesn't keep the tester from trying the others, unless rule 5 or `interrupts: false` holds their inputs back.
7. A transition is never called held back if the tester was at any time free to try it.

## Other rules
- A transition that's added twice counts once.
- A call that fails changes nothing, and isn't remembered. A caller who carries on after a Violation gets a summary of the accepted events.
- An input that a state only takes by a hidden move is assumed to wait until the component gets to a transition for it.
- An explanation may end with hidden moves, so those that could follow the last event are possibly covered.
- A history, in a Violation too, goes back to the last restart. The tester never asks for a restart, except by advising `:stop`.
- The tester aims to listen once in each state that may be silent, to catch stray outputs, and again if that silence turns out to have been in another state. Silences aren't in the summary.
- With `interrupts: false`, one silence frees the next input, even if a hidden move may since have led to a state that owes a response. Otherwise the tester could listen forever to a silent component.
- What's held back goes by the states that were possible at each moment, even if later events rule one out. It's kept across restarts, and doesn't depend on whether `next_step` was called.
- A transition whose first state was never possible is just untested, even if only a held-back one leads there.
- States, inputs and outputs are listed in the order that the model met them, and silence comes last.
- A report doesn't escape a backslash, so a real `\n` of two characters prints like a line feed. A record or a variant is first printed in Stet's own way, which shows a carriage return in its text as `\x0d` and a tab as `\x09`.
- `run` goes on at random once everything is covered, and its last step always listens.
- If the component's `send` fails, the input isn't recorded, though it may have arrived. Restart before going on.
