# Reviews

## 2027-01-09, at 945991b
**No bug found.**

### What was tried
All of it was through a separate program that added the package, as a user would.
- 30,000 random programs with 120 calls each, against a separately written Python model of README.md and NOTES.md. That was 4 million steps and 70,000 waivers, with rules, probes, the stock checks, patches, interrupts, jumps and pauses. Programs and steps went in as text. Outcomes, places, registers, memory, counts and which calls were refused all agreed after every call.
- Odd text for the assembler, rules and probes: numbers at and past the limits, labels named like registers and ops, empty operands, non-ASCII, and origins that are unaligned or at the last address. Each was assembled rightly or refused with its line. Memories of 0 and 3 bytes, and ids that were never given out, were handled too.
- README's three examples print what they say, and the demo and the benchmark run.
- Large inputs, each under a second: a million labelled lines as a program, a rule and a probe; installing or removing 50,000 rules; 10 million waivers on a 4 GiB core; 10 million waiting interrupts; and a probe installed and removed a million times.

### For the owner to decide
Each of these was seen, and looks deliberate, but could hurt a user. "The store" is `addi r1, r0, 512` and then `sw r1, r1, 0`, checked against the range from p0 = 256 up to p1 = 264.

1. **A stray store can get past a stock check with no waiver.** README.md, NOTES.md or stock.stet gives each way.
   - At the range probe's stop, set t0 to 256 and run. The store is made at 512. Under `check_stores`, the same mend redirects the store, so it's an easy habit to carry over.
   - At the stop of `check_stores`, move the range to 768..776 and run. The store is made at 512, which is in neither range.
   - Install the rule `original` on `sw` beside `check_stores`. The check is off for `sw`, with no warning.
   - The range probe sees only the address that the word names. With r1 = 256 and the rule `original imm=256`, it passes a store to 512. It also passes one by an unassigned op (0x43) that a rule turns into `sw`.
2. **A waiver covers more than the check that failed.** It drops the probe's other checks: with `ckne r0, r0, 1` and then `ckeq $a, r0, 2`, waiving code 1 lets through a store that would have failed with code 2. And it isn't tied to the address that was seen: waive the store to 512, set r1 to 768, and the store is made at 768, unchecked.
3. **A probe changes how a faulting word is mended.** `divu r1, r1, r2` stops with `divided_by_zero at 0x0000`. Overwrite it with `nop` and run, and the program goes on. With a counter probe installed, the stop reads the same, but the patch is ignored and it faults again. Nothing in the place shows that the old word is held. A `jump` gets past it, and counts that word twice.
4. **A handler that faults can block interrupts for good.** Interrupt to an `illegal` word, run, `jump` back to the program and interrupt again. The program runs to its halt with that interrupt still waiting. No call ends a handler, and running an `iret` goes back to the old place and registers.
5. **The cache has a limit that README.md doesn't give.** It's emptied at about 2 million decoded steps, so a loop that's larger is decoded again on every lap. With the range probe on everything, a loop of 230,000 words took 3 ns a step, and one of 240,000 took 45 ns. With 5,000 one-address counter probes as well, ten laps took 15 ms at 200,000 words and 9 s at 240,000. The caller can't raise the limit.
6. **A probe can steer the program through a rule.** Rule 9 holds for the probe's own steps, but the private registers are shared. The probe `li p0, 256` moved a store from 256 to 512 under the rule `add t0, $b, p0` and `original b=t0`.
7. **Two probes that both fail need two waivers,** though the ticket says that the run goes on "with the instruction itself". That's the open question in NOTES.md. Keeping it as it is seems the safer choice.

## 2027-01-09, second review, at a0648e8
**No bug found.**

### What was tried
This looked where the review above didn't, again through a separate program that added the package.
- A program with known answers: a CRC-32, a signed sort, a recursive Fibonacci and a count of primes. It ran bare, and under the stock checks and counters with `mul` and `remu` replaced by rules, in runs of 1 to 10^9 steps, with up to 13 million interrupts. The answers, the instruction count and the program's bytes were the same each time, and the rules' and probes' overheads added up to the total.
- Copies of a core. 64 taken during a run all finished alike, as concurrent tasks, after the original's rules were removed. A copy taken at a failed check needed its own waiver.
- 3,000 random tables (70,000 rules), built by installing whatever overlap each refusal printed. That advice always led to success, every table could be emptied again, and a word tried before each removal ran the rule that a search by brute force chose.
- Times as one argument changed: the size of the code, the number of probes and of masks, patching, and reading the counts. See points 1 and 2.
- Text that resembles a pattern or an instruction, CR LF, tabs and a byte order mark. `stet release` passes on a fresh clone.

### For the owner to decide
Each of these was seen, and looks deliberate, but could hurt a user.

1. **Reading `counts()` at every stop can turn a moment into minutes.** This is the nearest to a bug. Take 100,000 words of `addi` and then a loop of one store, with the range probe on everything and the probe `trap 1` on stores. Logging 50,000 stores took 0.07 s. Reading `counts().instructions` at each one took 108 s, or 0.8 s with only 1,000 words before the loop. The comment on `counts` gives that cost, but README.md doesn't, and no other call says how many steps a run took before it trapped.
2. **Many probes and a program that patches itself multiply.** A loop of 10,000 words, with a counter probe on each address, took 0.08 s for 100 laps. When it also stored its own first word back, unchanged, on each lap, it took 6.9 s. README.md gives each of the two costs.
3. **An op code in hex can be taken for a pattern.** `Pattern.parse("0x10")`, meant as `add`, is read as the bits 0, x, 1, 0. A probe on it missed `add` and stopped at `addi`. `"0x01"` and `"0x11"` are accepted too, while `"0x42"` is refused.
4. **Nothing warns of a p register that's used twice.** With `check_stores` from p0 = 256 up to p1 = 264, and a counter probe on everything that's also in p1, the counter raised the limit, and a store to 264 passed.
5. **A stock counter wraps silently.** After 2^32 + 5 matches, which took 11 s, its register held 5. `of_rule` was exact.
6. **One core accepts another's id.** Removing a second core's counter probe from the first core removed the first one's `check_stores`, since both were id 0, and a stray store then passed.
7. **A rule that settles an overlap can't be replaced.** `remove` refuses it, and `install` calls the new one a duplicate. One of the wider rules has to come out first, and it comes back with a new id, so its counts start again.
8. **`Pattern.for_op(:illegal)` matches only op 0x00.** With a `nop` rule on it, `.word 0x05000000` still stopped with `illegal_instruction`.
