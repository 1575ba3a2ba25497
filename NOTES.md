# Notes

There are no open questions.

## Rules that must always hold
proved.stet has its laws under these same names, in this order.

- **The most specific rule wins.** Of the rules that match an instruction, the most specific one runs, whatever order they were installed in, and whatever probes there are.
- **Ambiguity is refused.** A rule that would leave an overlap ambiguous is refused, and a refusal changes nothing. Probes play no part in that.
- **Steps aren't expanded again.** A step of a rule or a probe is never expanded or probed.
- **Interrupts lose nothing.** An interrupted expansion resumes at exactly its next step. No step is lost or repeated.
- **Bytes and addresses stay.** The program's bytes and addresses never change because of a rule, unless that rule stores or jumps on purpose.
- **Private registers are hidden.** A program can't read or write them, except that `iret` puts back the t registers.
- **The counts are exact,** however a run is paused and however often they're read.
- **Every probe runs once.** Each probe that matches runs exactly once for each run of the word, oldest first and before the word, whatever other probes, rules, pauses and interrupts there are. Trying the same word again never repeats its probes, a new word never escapes its own, and a waiver of one probe never passes over another or its checks.
- **Probes only watch.** No step of a probe changes the program's registers, memory or path. It can only stop the run.
- **A waiver works once.** It lets one instruction through, and the probe checks that word again the next time round. The call changes no register and no memory, and a refused one changes nothing.
- **Counters don't spoil a mend.** Probes that only count never change whether a fault in a word or its rule is mended by a change to memory, a register or the rules.

## Other rules
These are the ones that neither SPEC.md nor README.md gives.

### Instructions
- Arithmetic and addresses wrap at 32 bits, and a shift uses the low five bits of its count. Dividing by zero is a fault.
- A fetch, a load or a store that isn't aligned to its size is a fault. That's reported before one for being outside memory.
- A jump to a bad address succeeds, and the fetch there is what faults.
- An unassigned op is illegal only if it runs, so a rule can give it a meaning. It's never a load or a store to the stock range probe.
- A program can be assembled up to the very last address. A label just after that is 0.

### Rules and probes
- One pattern is more specific than another if the other matches every word that it does, and more. Fixing more bits isn't enough. An ambiguous overlap is settled only by a rule for exactly that overlap, and not by several smaller ones that cover it.
- A rule or a probe needs at least one step, so with skips that only go forward, every expansion ends.
- A probe can't put a result in `$a`, `$b` or `$c`, even if its pattern makes that r0. It may use `illegal`, which only stops the run.
- A probe covers a word if it covers the address of the word's first byte.
- The t registers aren't cleared between expansions, or between the probes and the rule of one.
- Between a word's last probe and its rule, the place is step 0 of that rule. Before a bare word, it's just the address.

### Faults, mends and waivers
- A `jump` abandons an expansion that has begun. So a jump to the same word starts it afresh, with the bytes, the probes and the rule that it has now, and all of those probes run.
- A probe that's installed at a fault in a word's own first step runs on the next try if the word had no probes. If it had some, the new one waits for the word's next run, or for a `jump`.
- A fault in a probe keeps the word, its probes and its rule, if any step of that expansion has run, even an earlier counter's. Patching the word or removing the probe then takes a `jump` too. If no step has run, the next try sees either change.
- When a word is tried again, "the same word" means the same 32 bits as at the last try. So a word that's overwritten and put back between two tries is the same, and one that's put back after another was tried there is new.
- Only the step that faulted is tried again. So if the caller moves a stock check's range meanwhile, the limit that had passed isn't checked again.
- Even a run of 0 steps ends the chance of a waiver, until the check fails again.

### Interrupts
- Only an `iret` ends a handler. If one faults or halts, and the caller jumps back to the program, later interrupts wait until an `iret` runs. An `iret` outside a handler is a fault.
- Interrupts can't be held off. A handler's expansions share the p registers with the one that it interrupted, so only an update that takes one step is safe from them.
- Taking an interrupt costs no step, and a halted core leaves interrupts waiting.

### Counts
- A probe's or a rule's match is counted when its own first step has run. A step that faults isn't counted, but a waived check is, once, however often it had failed.
- A removed rule or probe keeps its id and its counts. `of_rule` gives zeros for an id that hadn't been given out when the counts were taken.
