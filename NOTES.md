# Notes

## Open questions
- **What does "most specific" mean?** Here one pattern is more specific than another if the other matches every word that it does, and more. Two patterns that overlap without either being inside the other are ambiguous, even if one fixes more bits. They're accepted only if a third rule already has exactly their overlap as its pattern. Several smaller rules that cover the overlap between them don't count.

## Rules that must always hold
1. Of the rules that match an instruction, the most specific one runs, whatever order they were installed in.
2. A rule that would leave an overlap ambiguous is refused, and a refusal changes nothing.
3. An instruction that comes from a replacement is never expanded again.
4. An interrupted expansion resumes at exactly its next step. No step is lost or repeated.
5. The program's bytes and addresses never change because of a rule, unless that rule stores or jumps on purpose.
6. A program can't read or write the private registers.
7. The counts are exact, however a run is paused.
