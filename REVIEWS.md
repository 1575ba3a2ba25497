# Reviews

## 2027-01-09, at 945991b
**No bug found.**

### What was tried
All of it was through a separate program that added the package, as a user would.
- 30,000 random programs with 120 calls each, against a separately written Python model of README.md and NOTES.md. That was 4 million steps and 70,000 waivers, with rules, probes, the stock checks, patches, interrupts, jumps and pauses. Programs and steps went in as text. Outcomes, places, registers, memory, counts and which calls were refused all agreed after every call.
- Odd text for the assembler, rules and probes: numbers at and past the limits, labels named like registers and ops, empty operands, non-ASCII, and origins that are unaligned or at the last address. Each was assembled rightly or refused with its line. Memories of 0 and 3 bytes, and ids that were never given out, were handled too.
- README's three examples print what they say, and the demo and the benchmark run.
- Large inputs, each under a second: a million labelled lines as a program, a rule and a probe; installing or removing 50,000 rules; 10 million waivers on a 4 GiB core; 10 million waiting interrupts; and a probe installed and removed a million times.

### For the owner to decide
Each of these was seen, and looks deliberate, but could hurt a user. "The store" is `addi r1, r0, 512` and then `sw r1, r1, 0`, checked against the range from p0 = 256 up to p1 = 264.

1. **A stray store can get past a stock check with no waiver.** README.md, NOTES.md or stock.stet gives each way.
   - At the range probe's stop, set t0 to 256 and run. The store is made at 512. Under `check_stores`, the same mend redirects the store, so it's an easy habit to carry over.
   - At the stop of `check_stores`, move the range to 768..776 and run. The store is made at 512, which is in neither range.
   - Install the rule `original` on `sw` beside `check_stores`. The check is off for `sw`, with no warning.
   - The range probe sees only the address that the word names. With r1 = 256 and the rule `original imm=256`, it passes a store to 512. It also passes one by an unassigned op (0x43) that a rule turns into `sw`.
2. **A waiver covers more than the check that failed.** It drops the probe's other checks: with `ckne r0, r0, 1` and then `ckeq $a, r0, 2`, waiving code 1 lets through a store that would have failed with code 2. And it isn't tied to the address that was seen: waive the store to 512, set r1 to 768, and the store is made at 768, unchecked.
3. **A probe changes how a faulting word is mended.** `divu r1, r1, r2` stops with `divided_by_zero at 0x0000`. Overwrite it with `nop` and run, and the program goes on. With a counter probe installed, the stop reads the same, but the patch is ignored and it faults again. Nothing in the place shows that the old word is held. A `jump` gets past it, and counts that word twice.
4. **A handler that faults can block interrupts for good.** Interrupt to an `illegal` word, run, `jump` back to the program and interrupt again. The program runs to its halt with that interrupt still waiting. No call ends a handler, and running an `iret` goes back to the old place and registers.
5. **The cache has a limit that README.md doesn't give.** It's emptied at about 2 million decoded steps, so a loop that's larger is decoded again on every lap. With the range probe on everything, a loop of 230,000 words took 3 ns a step, and one of 240,000 took 45 ns. With 5,000 one-address counter probes as well, ten laps took 15 ms at 200,000 words and 9 s at 240,000. The caller can't raise the limit.
6. **A probe can steer the program through a rule.** Rule 9 holds for the probe's own steps, but the private registers are shared. The probe `li p0, 256` moved a store from 256 to 512 under the rule `add t0, $b, p0` and `original b=t0`.
7. **Two probes that both fail need two waivers,** though the ticket says that the run goes on "with the instruction itself". That's the open question in NOTES.md. Keeping it as it is seems the safer choice.
