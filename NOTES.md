# Notes

## Open questions
- **Should a probe that's installed at a fault run when the same word is tried again?** If the word's probes have run, it doesn't: it waits for the word's next run, or a `jump`. If the word had none, it does. So a counter decides whether the new probe sees that try, which matters to a caller who mends a rule's check with a probe that sets a p register. The ticket says that no probe runs again, and that was followed.
- **Should a counter change how a later probe's fault is mended?** It does. If a probe's first step faults and no probe ran before it, a patch or removing that probe takes effect at the next try. After a counter, the word is kept, and it takes a `jump` too. The ticket keeps a fault in a probe as it was, so rule 13 leaves that out.

## Rules that must always hold
1. Of the rules that match an instruction, the most specific one runs, whatever order they were installed in, and whatever probes there are.
2. A rule that would leave an overlap ambiguous is refused, and a refusal changes nothing. Probes play no part in that.
3. A step of a rule or a probe is never expanded again, or probed.
4. An interrupted expansion resumes at exactly its next step. No step is lost or repeated.
5. The program's bytes and addresses never change because of a rule, unless that rule stores or jumps on purpose.
6. A program can't read or write the private registers, except that `iret` puts back the t registers.
7. The counts are exact, however a run is paused and however often they're read.
8. Every probe that matches runs exactly once for each run of the word, oldest first and before the word, whatever other probes, rules, pauses and interrupts there are.
9. No step of a probe changes the program's registers, memory or path. It can only stop the run.
10. A waiver lets one instruction through, once. The probe checks that word again the next time round.
11. The call to `waive` changes no register and no memory.
12. A refused waiver changes nothing.
13. Probes that only count never change whether a fault in a word or its rule is mended by a change to memory, a register or the rules.
14. Trying the same word again never repeats its probes, and a new word never escapes its own.
15. A waiver passes over only its own probe. The word's later probes still run, and a failed check in one needs its own waiver.

## Other rules
- One pattern is more specific than another if the other matches every word that it does, and more. Two that overlap without either being inside the other are ambiguous, even if one fixes more bits. Only a rule for their exact overlap settles that, and not several smaller ones that cover it.
- `install` doesn't report which rules the new one overrides.
- A taken jump leaves the expansion at once, so the steps after it don't run.
- After a failed check that isn't waived, or any other fault, only that step is tried again. So if the caller moves a stock check's range meanwhile, the limit that had passed isn't checked again.
- Only an `iret` ends a handler. If one faults or halts, and the caller jumps back to the program, later interrupts wait until an `iret` runs.
- Interrupts can't be held off. A handler's expansions share the p registers with the one that it interrupted, so only an update that takes one step is safe from them.
- Arithmetic and addresses wrap at 32 bits, and a shift uses the low five bits of its count. Dividing by zero is a fault.
- A program can be assembled up to the very last address. A label just after that is 0.
- A fetch, a load or a store that isn't aligned to its size is a fault. That's reported before one for being outside memory.
- A jump to a bad address succeeds, and the fetch there is what faults.
- An unassigned op is illegal only if it runs, so a rule can give it a meaning. It's never a load or a store to the stock range probe.
- A word's probes and its rule or bare self are one expansion. The word, the probes and the rule are fixed when its first step has run. If that step is a check that's waived, they're the ones that it had when it stopped. Only a fault in the word's own first step, bare or under a rule, frees the word and the rule again.
- After that fault, "the same word" means the same 32 bits as at the last try. So a word that's overwritten and put back between two tries is the same, and one that's put back after another was tried there is new.
- Between a word's last probe and its rule, the place is step 0 of that rule. Before a bare word, or once that step has faulted, it's just the address.
- A probe's or a rule's match is counted when its own first step has run, and the instruction when the bare word or the rule's first step has. A step that faults isn't counted, but a waived check is, once, however often it had failed. The steps that a waiver passes over aren't.
- A rule or a probe needs at least one step, and can only skip forward, so every expansion ends.
- A probe can't put a result in `$a`, `$b` or `$c`, even if its pattern makes that r0. It may use `illegal`, which only stops the run.
- A probe covers a word if it covers the address of the word's first byte.
- The t registers aren't cleared between expansions, or between the probes and the rule of one.
- Taking an interrupt costs no step. A halted core leaves interrupts waiting, and `iret` outside a handler is a fault.
- `jump` abandons an expansion that has begun, so a jump to the same word runs all its probes again.
- A waiver is allowed only when the last run stopped at a failed check in a probe, with no `jump` or waiver since. Even a run of 0 steps is a run, and ends the chance until the check fails again.
- A waiver runs nothing. A waiting interrupt is still taken at the start of the next run.
- A removed rule or probe keeps its id and its counts. `of_rule` gives zeros for an id that hadn't been given out when the counts were taken.
