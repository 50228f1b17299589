# Notes

## Open questions about the spec
The spec leaves these open.
- **Which states owe a response?** One that has an output, or a hidden move to a state that owes one, unless the model allows it to be silent. So a loop of hidden moves with a way out to an output owes it, and a loop with none doesn't.
- **Does a silence show that hidden moves have been taken?** No. It only rules out the states that owe a response.
- **May the tester send an input that only some possible states take?** No. The model doesn't say what the others would do, so nothing after it could be judged. A state takes an input if it has a transition for it, or can get to one by hidden moves.
- **What if an output crosses an input on the way?** Events are judged in the order that they're recorded, so the model has to allow for that. `run` reads a waiting output before it sends, and with `interrupts: false` it waits for owed responses. Neither helps with an unprompted output that's still on its way.

## Rules that must always hold
1. My component's output is rejected only when no state consistent with the whole history permits it, and then it always is.
2. Silence fails only when every such state owes a response, and then it always does.
3. A transition is called definitely covered only if every explanation of what was seen uses it, and possibly covered only if some explanation does.
4. A failure lists exactly the responses that would have been accepted.
5. I'm never told to send an input that my component might not be ready for.
6. A transition that my component never takes doesn't keep the tester from trying the others.
