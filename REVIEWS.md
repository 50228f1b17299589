# Reviews

## 2027-01-09, at f7d9ed1
I found three bugs. Two let a faulty component pass under a time limit, and one is about speed. I saw no wrong verdict on what was recorded, no panic, and no call or wait past a limit.

**Tried:** limits above and below the patience, and of zero or less, on a simulated clock and the real one. Optional outputs, inputs with no reply, quits and late strays. 45,000 cut-off runs of both kinds on 3,000 random models of up to 26 states, mixed with faults and restarts by hand. Deep, wide and mostly hidden models of up to 120,000 transitions, and failures of up to 18 million events. A release of a separate project, with records, byte lists and optional outputs as its types. A component that fails with the `Violation` of a Tester of its own.

### Bugs
In 1 and 2 the clock is simulated. Each reply comes 10 ms after its input, and a receive that finds nothing takes all the time that it's given. A *request* is an input to a state of its own, which outputs the reply and goes on to the state in brackets, or else back. Transitions are added in the order given. The call is `run_with_restarts(steps: 1_000_000, patience: 1m, tries: 0, time_limit: 30s)`, on the seeds 0 to 19.

**1. With a limit shorter than the patience, an optional output that never comes stops the restarts, and a faulty component passes.**
- Input: `new` has the requests `a`, `b` and `c`: `ok` (on). `on` has the request `ping`: `pong`. It also has `allow_silence`, and outputs `news` to `on`. The component never says `news`, and answers `c` with `error`.
- Right answer: a report on `error`. By NOTES.md's rule 12, a transition that never happens doesn't put off a useful restart for ever. Rule 11 allows one after any `pong`, since nothing is owed. The ticket says that such a limit still tests a component that answers quickly. Without `news` and `allow_silence` in the model, every seed fails within 20 requests.
- What it did: it passed on 13 seeds, all those that didn't begin with `c` (seed 1 is one). Each made 3,000 requests and no restart, and ended with 4 of 9 definite.

**2. With such a limit and such an output, a restarting run also stops getting to untested transitions that need no restart, and misses a fault that `run` finds.**
- Input: each state n of 0 to 19 has the requests `next`: `ok` (n + 1, or 0 after 19) and `clear`: `ok` (0). Each also has `allow_silence`, and outputs `news` to itself. The component never says `news`, and answers `next` in state 19 with `error`.
- Right answer: a report on `error`. By rule 6, a transition that's never taken doesn't keep the tester from trying the others. With the same limit and patience, `run` fails on every seed within 1,000 requests. So does the restarting run, without `news` and `allow_silence`.
- What it did: it passed on the seeds 0, 1, 5, 13, 14 and 17, after 3,000 requests and no restart, with 50 to 70 definite of the 80 that a correct component gets. More time needn't help. With a limit of 4m and a patience of 8m, seed 1 makes 24,000 requests and still passes with 70.

**3. A state with many inputs makes a run take minutes where README.md promises about a second.**
- Input: a model of Ints whose state 0 has 60,000 requests, each with the reply 0, as for a device's registers or opcodes. The component answers at once. Call `run(steps: 120_000, patience: 2s)` in a program made by `stet build`.
- Right answer: about a second. README.md says that with 120,000 transitions and one possible state a step takes about 10 µs, or more once the untested transitions are few and far away. Here they're many and near. With 30,000 states of 2 requests each, as many steps take 0.7 s.
- What it did: it took 534 s, or 4.5 ms a step. One pass over 5,000, 10,000 and 20,000 requests took 3 s, 16 s and 59 s. Under a time limit, the cost is coverage: 10 s got 1,991 of the 120,000.

### For the owner to decide
README.md or NOTES.md names each of these gaps, and each could hurt. The first four are with a limit that's shorter than the patience. A longer limit only meets them in its last stretch.
- **A dead component passes.** A store that never answers passed ten runs in a row, each with a patience of 2 s and a limit of 1 s. Nothing in the summary says that time ran out, or that a response is owed.
- **A stray output is lost.** One that comes 10 ms after a quit's reply was caught on no seed with a limit of 1 s, and on all 20 with one of 60 s. The patience was 2 s.
- **A quit with no reply uses up the run.** With a `get` beside it, a restarting run sent at most 3 inputs in 30 s, and passed.
- **The first try that misses uses up the rest.** With a patience of 1m and a limit of 30 s, a failure of 15 events stayed at 15 after 2 of its 1,000 tries. With a limit of 1h, the report had the least possible, 11.
- **The summary can overrun the limit by seconds.** Take a line of hidden moves whose states each have `allow_silence` and an input of their own. With a limit of zero, a run took 0.5 s on 4,000 states, 2 s on 8,000 and 10 s on 16,000.
- **Endless steps under a limit can fill the memory.** An instant component gave 18 million events in 10 s. At README.md's 16 bytes each, its example limit of 4m would need about 7 GB.
- **A program that sets no limit still has to add `may use Clock`** when it takes this version.
