# Notes

## Open questions
- **What does "most specific" mean?** Here one pattern is more specific than another if the other matches every word that it does, and more. Two patterns that overlap without either being inside the other are ambiguous, even if one fixes more bits. They're accepted only if a third rule already has exactly their overlap as its pattern. Several smaller rules that cover the overlap between them don't count.
- **Should steps after a taken jump run?** Here they don't: the jump leaves the expansion at once.
- **Should a failed check start its expansion again?** Here only the failed step is tried again. So if the caller moves a stock rule's range meanwhile, the limit that had passed isn't checked again, and the store can land outside the new range. Starting again would repeat the rule's earlier steps, such as a counter. A caller who wants that can `jump` to the word.
- **Should the caller be able to end a handler?** Here only an `iret` does. If a handler faults or halts, and the caller jumps back to the program, later interrupts wait for ever. The way out is to `jump` to an `iret`.

## Rules that must always hold
1. Of the rules that match an instruction, the most specific one runs, whatever order they were installed in.
2. A rule that would leave an overlap ambiguous is refused, and a refusal changes nothing.
3. An instruction that comes from a replacement is never expanded again.
4. An interrupted expansion resumes at exactly its next step. No step is lost or repeated.
5. The program's bytes and addresses never change because of a rule, unless that rule stores or jumps on purpose.
6. A program can't read or write the private registers.
7. The counts are exact, however a run is paused.

## Other rules
- Arithmetic and addresses wrap at 32 bits, and a shift uses the low five bits of its count. Dividing by zero is a fault.
- A program can be assembled up to the very last address. A label just after that is 0.
- A fetch, a load or a store that isn't aligned to its size is a fault. That's reported before one for being outside memory.
- A jump to a bad address succeeds, and the fetch there is what faults.
- An unassigned op is illegal only if it runs, so a rule can give it a meaning.
- A word is tied to its rule, and counted as a match, when its first step has run. A step that faults isn't counted.
- A rule needs at least one step, and can only skip forward, so every expansion ends.
- The t registers aren't cleared between expansions.
- A handler's expansions share the p registers with the one that it interrupted. Only an update that takes one step is safe from them.
- Taking an interrupt costs no step. A halted core leaves interrupts waiting, and `iret` outside a handler is a fault.
- `jump` abandons an expansion that has begun, but doesn't end a handler.
- A removed rule keeps its id and its counts. `of_rule` gives zeros for an id that hadn't been given out when the counts were taken.
