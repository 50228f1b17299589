# Reviews

## 2027-01-09, at f7d9ed1
I found three bugs. Two let a faulty component pass under a time limit, and one is about speed. I saw no wrong verdict on what was recorded, no panic, and no call or wait past a limit.

**Tried:** limits above and below the patience, and of zero or less, on a simulated clock and the real one. Optional outputs, inputs with no reply, quits and late strays. 45,000 cut-off runs of both kinds on 3,000 random models of up to 26 states, mixed with faults and restarts by hand. Deep, wide and mostly hidden models of up to 120,000 transitions, and failures of up to 18 million events. A release of a separate project, with records, byte lists and optional outputs as its types. A component that fails with the `Violation` of a Tester of its own.

### Bugs
In 1 and 2 the clock is simulated. Each reply comes 10 ms after its input, and a receive that finds nothing takes all the time that it's given. A *request* is an input to a state of its own, which outputs the reply and goes on to the state in brackets, or else back. Transitions are added in the order given. The call is `run_with_restarts(steps: 1_000_000, patience: 1m, tries: 0, time_limit: 30s)`, on the seeds 0 to 19.

**1. With a limit shorter than the patience, an optional output that never comes stops the restarts, and a faulty component passes.**
- Input: `new` has the requests `a`, `b` and `c`: `ok` (on). `on` has the request `ping`: `pong`. It also has `allow_silence`, and outputs `news` to `on`. The component never says `news`, and answers `c` with `error`.
- Right answer: a report on `error`. By NOTES.md's rule 12, a transition that never happens doesn't put off a useful restart for ever. Rule 11 allows one after any `pong`, since nothing is owed. The ticket says that such a limit still tests a component that answers quickly. Without `news` and `allow_silence` in the model, every seed fails within 20 requests.
- What it did: it passed on 13 seeds, all those that didn't begin with `c` (seed 1 is one). Each made 3,000 requests and no restart, and ended with 4 of 9 definite.

**2. With such a limit and such an output, a restarting run also stops getting to untested transitions that need no restart, and misses a fault that `run` finds.**
- Input: each state n of 0 to 19 has the requests `next`: `ok` (n + 1, or 0 after 19) and `clear`: `ok` (0). Each also has `allow_silence`, and outputs `news` to itself. The component never says `news`, and answers `next` in state 19 with `error`.
- Right answer: a report on `error`. By rule 6, a transition that's never taken doesn't keep the tester from trying the others. With the same limit and patience, `run` fails on every seed within 1,000 requests. So does the restarting run, without `news` and `allow_silence`.
- What it did: it passed on the seeds 0, 1, 5, 13, 14 and 17, after 3,000 requests and no restart, with 50 to 70 definite of the 80 that a correct component gets. More time needn't help. With a limit of 4m and a patience of 8m, seed 1 makes 24,000 requests and still passes with 70.

**3. A state with many inputs makes a run take minutes where README.md promises about a second.**
- Input: a model of Ints whose state 0 has 60,000 requests, each with the reply 0, as for a device's registers or opcodes. The component answers at once. Call `run(steps: 120_000, patience: 2s)` in a program made by `stet build`.
- Right answer: about a second. README.md says that with 120,000 transitions and one possible state a step takes about 10 µs, or more once the untested transitions are few and far away. Here they're many and near. With 30,000 states of 2 requests each, as many steps take 0.7 s.
- What it did: it took 534 s, or 4.5 ms a step. One pass over 5,000, 10,000 and 20,000 requests took 3 s, 16 s and 59 s. Under a time limit, the cost is coverage: 10 s got 1,991 of the 120,000.

### For the owner to decide
README.md or NOTES.md names each of these gaps, and each could hurt. The first four are with a limit that's shorter than the patience. A longer limit only meets them in its last stretch.
- **A dead component passes.** A store that never answers passed ten runs in a row, each with a patience of 2 s and a limit of 1 s. Nothing in the summary says that time ran out, or that a response is owed.
- **A stray output is lost.** One that comes 10 ms after a quit's reply was caught on no seed with a limit of 1 s, and on all 20 with one of 60 s. The patience was 2 s.
- **A quit with no reply uses up the run.** With a `get` beside it, a restarting run sent at most 3 inputs in 30 s, and passed.
- **The first try that misses uses up the rest.** With a patience of 1m and a limit of 30 s, a failure of 15 events stayed at 15 after 2 of its 1,000 tries. With a limit of 1h, the report had the least possible, 11.
- **The summary can overrun the limit by seconds.** Take a line of hidden moves whose states each have `allow_silence` and an input of their own. With a limit of zero, a run took 0.5 s on 4,000 states, 2 s on 8,000 and 10 s on 16,000.
- **Endless steps under a limit can fill the memory.** An instant component gave 18 million events in 10 s. At README.md's 16 bytes each, its example limit of 4m would need about 7 GB.
- **A program that sets no limit still has to add `may use Clock`** when it takes this version.

## 2027-01-09, at b9efef4
I looked where the review above didn't, mostly at runs with no time limit, and found four more bugs. Two let a faulty component pass, and two waste time. I saw no wrong verdict and no panic. The code hasn't changed since that review, so its bugs stand too.

**Tried:** steering through up to 300 states in a row, with quits, and with replies that vary, never come or have several lines. Components that always owe a response, in one run and in many short ones. Tries on long replies. Hidden moves in cubes, trees, stars and nested loops of up to 4,096 states, which took at most 2 passes. Extreme seeds, patiences and limits, README.md's timeout model, and odd text in reports.

### Bugs
A *request* is as above, and transitions are added in the order given. The program is made by `stet build`, with the seeds 0 to 19, a patience of 2 s and no time limit. A receive returns at once. Except in 3, the component only gives an output to one with a patience above zero.

**1. If a component varies its legal replies, the tester stops getting to distant transitions, and a fault there passes.**
- Input: each state n of 0 to 39 has the requests `next`: `ok0` or `ok1` (both n + 1, or 0 after 39) and `clear`: `ok0` or `ok1` (both 0). The component picks either reply at random, and answers `next` in state 39 with `error`. Run for 1,000,000 steps, with no tries.
- Right answer: a failure on `error`. Forty of `next` get there, whichever replies come. SPEC.md is about components that "may legally answer in different ways", and says that the inputs steer toward untested transitions. README.md calls steering a heuristic, but says that it reaches distant transitions. If the component always says `ok1`, both kinds of run fail on every seed, within 7,400 requests.
- What it did: `run` passed on all 20 seeds, and the restarting run on 19. Each made about 500,000 requests, and ended with 142 to 189 of 240 definite. With only 20 states, they passed on 4 and 6 seeds.
- A component that never varies meets this too, if its replies have two lines. Take 30 states and the one reply `ok`, and let each `next` request's state also output `more` to itself. The component says `more` once before each such `ok` or `error`. `run` passed on 19 seeds and the restarting run on 18, and 20,000,000 steps didn't help on the seeds 0 and 1. If the model has `more` lead to a state of its own, every seed fails within 500 requests.

**2. Short restarting runs of a component that always owes a response stop sending inputs for good, and never restart it.**
- Input: `new` takes `a`, `b` and `c` to `a0`, `b0` and `c0`. Each begins a ring of 40 states, which each output `tick` to themselves and take `next` to the next. That's 121 states. The component always ticks, but says `error` in `c0`. Call `run_with_restarts(steps: 100, tries: 0)` 2,000 times on one tester.
- Right answer: a report on `error`. NOTES.md says that "many short runs still get restarts and long sessions". One run of 1,000 steps fails on every seed, and so do repeated runs of 200. Rule 11's count of listens is worded for one run, but no rule calls for giving up on inputs.
- What it did: every call passed on 15 seeds, with 81 of 243 definite and nothing held back. Seed 1 sent 90 inputs, made no restart, and then heard 399,753 ticks in a row. Rings of 3 states, with runs of 10 steps, do the same.

**3. Replies of several lines make the tries play the same few sessions thousands of times.**
- Input: `idle` takes `list` to `busy`, which outputs `line` to `busy` and `end` to `idle`. The component always answers with 20 of `line` and then `end`, all waiting at once, but ends its third list since a start with `error`. Call `run_with_restarts(steps: 100_000, tries: 1_000_000)`.
- Right answer: about 14 tries. README.md says that with a component that always answers alike, a failure with n inputs takes about 1.5 × n², and this has 3. With no `line` in the replies, it takes 20.
- What it did, on seed 0: 5,313 tries, and the failure stayed at its 65 events. Counting the first run, the component saw at most 9 different sessions. It was left to be silent 4,044 times, which would be over two hours of real waiting. With `tries: 1000`, it used them all, with 354 silences, or 12 minutes. With 100 lines it made 122,516 tries.

**4. On a large model, replies that never come make a run take minutes where README.md promises seconds.**
- Input: each state n of 0 to 9,999 has four requests, numbered i from 0, with the replies `ok0` or `ok1` (both (4n + i) % 10,000). That's 120,000 transitions. The component always says `ok0`. Call `run(steps: 1_000_000)`.
- Right answer: about 10 s. README.md gives about 10 µs a step at this size, unless the untested transitions are few and far away. Here there are 40,000, and every request has one. Without `ok1` in the model, the run takes 2.6 s. Unlike in bug 3 above, no state has more than four transitions.
- What it did, on seed 0: it took 446 s, and slowed as it went. Runs of 200,000 and 400,000 steps took 0.9 s and 8 s. With a component that picks its replies at random, the million steps took 216 s.

### For the owner to decide
An owner could have wanted each of these, or README.md allows for it, but each could hurt.
- **A job that can be canceled is never seen to finish.** `busy` outputs `more` to itself and `done` to `ready`, and takes `cancel`. With 30 of `more` before `done`, each when it's waited for, a fault in `ready`'s one request was missed on all 20 seeds in 1,000,000 steps, by both kinds of run. With `interrupts: false`, it showed within 6 inputs.
- **An optional goodbye can use up a restarting run.** `on` has the request `get`, and takes `quit` to `closing`, which has `allow_silence` and outputs `bye` to `closed`. The server says `bye` in every other session. Everything was soon definite, so there were no more restarts: on every seed, 10,000 steps sent 3 inputs and ended with 9,992 silences. They missed a fault at a session's fourth `get`, which every seed finds if `bye` always comes.
- **A component that always has an output waiting is never sent an input.** Both kinds of run passed 10,000 steps that way. The summary lists its inputs as untested, but not as held back, so it doesn't say why.
- **A long failure loses its end if `main` doesn't catch it,** as in README.md's example. Stet's log cuts the line at about 1,000 bytes, or some 40 short requests. That drops the events just before the fault, and a report's counts.
