# rewriter

This package adds checks or counters to a running binary without moving any of its bytes. It's for finding a fault in a program that you can't rebuild, or working around one.

It runs the binary on an invented 32-bit processor, whose decoder matches each instruction against bit patterns that you install. A **probe** runs a few steps of your own before each instruction that it matches, so choose one to check, count or log. A **rule** runs its steps in place of the instruction, so choose one to change what the program does.

## Finding a stray store
Add the package to a Stet program with `stet add PATH/TO/THIS/FOLDER local/rewriter`. The binary below should fill the four words from address 256, but it fills five. A probe stops it just before the fifth store.

```stet
import local/rewriter { Core, assemble }
import local/rewriter/stock

const program = """
        addi r1, r0, 256
        addi r2, r0, 272
  fill: sw   r1, r1, 0
        addi r1, r1, 4
        bgeu r2, r1, fill
        halt r1
  """

fn main() {
  var core = Core.new(assemble(program).bytes, memory_size: 1024)

  // Check every store against the range from 256 up to 272. The limits go in two private
  // registers, which the binary can't see.
  core.set_register(:p0, 256)
  core.set_register(:p1, 272)
  core.install_probe(stock.range_probe(low: :p0, high: :p1, code: 7, pattern: stock.stores))

  // The run stops at the instruction that strays, and t0 has the address that it wanted.
  Console.print("{core.run(max_steps: 1000)}")  // check_failed(7) at 0x0008, step 4 of probe 0
  Console.print("{core.register(:t0)}")  // 272
}
```

The module `stock` has ready-made probes, rules and patterns. demo/main.stet is a longer example, with rules and interrupts, which you can run with `stet run demo/main.stet`. NOTES.md has the finer points that this page leaves out.

## The core
A `Core` is the processor and its memory. Each of the program's instructions is one *word*, and the steps that run for a word are its *expansion*. A word that has no rule runs *bare*, as one step.

| Call | What it does |
|-|-|
| `Core.new(image, memory_size)` | Loads the image at address 0, and starts there. Memory can be up to 4 GiB. It fails with `OutsideMemory` if the bytes don't fit, as does `write`. |
| `install(rule)`, `install_probe(probe)`, `remove(id)` | Changes the table, between any two steps. Rules and probes take ids from one series. `install` and `remove` can fail with a `Refusal` that says what's in the way. |
| `run(max_steps)` | Returns why it stopped, and where: the program's address, and the rule or probe and its step if it's in one. |
| `waive()` | Lets the instruction past the probe whose failed check stopped the last run, this once. It fails with `NothingToWaive` if there's no such check. |
| `interrupt(handler)` | Has the code at that address run before the next step. Use `run(n)` to choose the step. |
| `counts()` | Returns the number of the program's instructions, the steps that they took, and through `of_rule(id)` each rule's or probe's matches and steps. Overhead is steps minus instructions. |
| `register`, `set_register`, `memory`, `write`, `place`, `jump` | Reads or changes the state between runs. |

### Going on after a stop
After `out_of_steps` or `trap`, the next run goes on. After a failed check or another fault, it tries the same step again, so mend the cause, `jump` elsewhere, or `waive` it if it's a probe's check. A halted core stays halted until a `jump`.

If the step that faulted was the word's own first, bare or under a rule, the core's place is just the address, and the next try looks at memory and the table again. So you or a handler can patch the word, or you can change its rule. If its probes have run and it's still the same word, no probe runs again, and it runs under the rule that wins now. A different word is a new instruction, and gets the probes that match it. What was counted stays counted.

### Interrupts
A handler ends with `iret`, which puts back the place and the r and t registers. So an interrupted expansion resumes at its next step, even if its rule or probes were removed or its word overwritten meanwhile. Rules and probes apply to handlers too. An interrupt that arrives during a handler waits its turn.

## Probes
Probes stack: they may overlap each other and any rule, and each can cover just one routine. A probe costs at least one step for each match, and can't see the instruction's result.

This one totals the values that `sw` stores in the loop, which is at the addresses 8 to 16. To try it, import `Pattern` and `Probe`, and put it in place of the two lines that print in the first example.

```stet
total = core.install_probe(Probe.new(Pattern.for_op(:sw), "add p2, p2, $a", first: 8, last: 16))

// The range check is older, so it runs first.
Console.print("{core.run(max_steps: 1000)}")  // check_failed(7) at 0x0008, step 4 of probe 0
Console.print("{core.register(:p2)} {core.counts().of_rule(total).matches}")  // 1048 4
```

`Probe.new(pattern, steps, first, last)` covers the program's addresses from `first` to `last`, both included, or all of them if you leave those out. Its steps are written as [below](#writing-steps). They may read any register, load, check, `trap`, and skip forward to their own labels. `original`, a store, `halt`, `iret`, any other branch or jump, and a result anywhere but a p register, a t register or r0 are refused with a `SyntaxError`. A `first` above `last` fails with `BadAddresses`.

Every probe that matches a word and covers its address runs, oldest first, and then the word runs under its rule or bare. That's all one expansion, which is fixed once its first step has run, unless the word's own first step then faults. In a probe, a place's `expansion` has `is_probe` set, and its `rule` is the probe's id. All of a probe's steps are overhead, and the instruction isn't counted until the word's own first step has run.

`stock.count_probe` and `stock.range_probe` take any pattern and addresses. The range probe checks the address that the word names, and leaves it in t0, but can't redirect the access. So mending t0 only gets a stray store past the check. Mend the base register instead, and `jump` to the word, which runs all its probes again.

### Waiving a failed check
If a probe stops an honest instruction, `waive` lets it through this once. These lines go on from the example above, where the store to 272 was stopped.

```stet
core.waive()
Console.print("{core.place}")  // 0x0008, step 0 of probe 1
Console.print("{core.run(max_steps: 1000)}")  // halted(276) at 0x0014
Console.print("{core.memory.le32(272) else 0}")  // 272
```

The check counts as a step that the probe has run, and the rest of that probe is passed over and isn't counted. `waive` runs nothing itself. The next run takes any waiting interrupt, and then goes on with the word's later probes and the word, under its rule or bare. Those are all as they were at the stop, even if you've overwritten the word or changed the table since. A check in a later probe or in the rule can still stop it.

A waiver is allowed only when the last run stopped at a failed check in a probe, with no `jump` or waiver since. A check in a rule or in the program can't be waived, and nor can any other fault.

## Rules
A rule replaces each instruction that it matches. This one works around the bug, by dropping a store that's past the range. To try it, import `Rule`, and put it in place of the probe in the first example.

```stet
steps = """
        addi t0, $b, $imm
        bgeu t0, p1, end
        original
  end:
  """
core.install(Rule.new(stock.stores, steps))
Console.print("{core.run(max_steps: 1000)}")  // halted(276) at 0x0014
Console.print("{core.memory.le32(272) else 0} {core.counts().overhead()}")  // 0 9
```

**Only the most specific matching rule runs.** So a narrow rule turns off the check in a wider one, with no warning, unless it repeats it. A check in a probe can't be lost that way. If two patterns overlap and neither is inside the other, the second is refused until you install a rule for their overlap. The refusal gives that pattern.

## Patterns
`Pattern.parse("0100 xxxx xxxx 1111")` matches stores whose base is r15. Bits that are left off the end match anything, and spaces are ignored.

**Patterns are bits, and not hex.** For an op's pattern, write `Pattern.for_op(:add)`. Text that's `0x` and then one or more hex digits, with nothing else but spaces at its ends, could be meant either way, so it's refused with a `BadPattern`. For the four bits 0, x, 1 and 0, write `0x10 xxxx`.

## Writing steps
The steps of a rule or a probe are assembly code, and are never expanded again. Their numbers can have all 32 bits, and they can also use the forms below. All rules and probes share the same private registers.

| Write | For |
|-|-|
| `original` | The matched instruction. `original b=t0, imm=0` changes some of its fields. |
| `$a` `$b` `$c` | The registers that the matched word names |
| `$imm` `$word` `$pc` `$size` | Its number, all of its bits, its address, and how many bytes it loads or stores |
| `p0` to `p7` | Private registers that last for the whole run, for limits and counters |
| `t0` to `t3` | Private scratch registers, which an interrupt can't disturb |
| A label | A later step of the same rule or probe, or its end, for a branch or `jal` to skip to |

Any other taken jump leaves the expansion at once, as do `halt` and `iret`. So in a rule, put a counter before `original`.

## Instructions
Each instruction is a little-endian word: `op` in bits 31–24, `a` in 23–20, `b` in 19–16, and either a signed `imm` in 15–0 or `c` in 3–0. The registers are r0 to r15, and r0 is always 0. The op's high four bits are its class. Its low four count from 0, in the order given here.

| Class | Ops | Written as | Meaning |
|-|-|-|-|
| 0000 | illegal nop halt trap iret | `halt a`, `trap imm` | `halt` and `trap` give that value to the caller |
| 0001 | add and or xor sll srl sra slt sltu sub mul divu remu | `add a, b, c` | a = b + c |
| 0010 | addi andi ori xori slli srli srai slti sltui lui | `addi a, b, imm`, `lui a, imm` | a = b + imm, or imm << 16 |
| 0011 | lbu lhu lw lb lh | `lw a, b, imm` | Loads a from b + imm |
| 0100 | sb sh sw | `sw a, b, imm` | Stores a at b + imm |
| 0101 | beq bne blt bge bltu bgeu | `beq a, b, label` | Goes imm words from here, if a = b |
| 0110 | jal jalr | `jal a, label`, `jalr a, b, imm` | Puts the next address in a, and goes to the label or to b + imm |
| 0111 | ckeq ckne cklt ckge ckltu ckgeu | `ckeq a, b, imm` | Stops with `check_failed(imm)` unless a = b |

`assemble` also takes `label:`, `; comments`, `.word 1, 0x2, label`, and `li a, value`, which takes two words. In Stet code, the ops and, or, andi and ori are `:bitand`, `:bitor`, `:bitandi` and `:bitori`.

## Limits
- An id means something only to the core that gave it, and to that core's copies. Another core takes it for its own rule or probe of that number.
- Nothing warns of a p register that's used twice. A counter in the register that holds a range's limit moves that limit.
- A counter's register wraps at 32 bits. The matches that `counts()` gives don't.
- A rule that settles an overlap can't be replaced until one of the wider rules is removed.
- `Pattern.for_op(:illegal)` matches only op 0x00, and not the unassigned ops, which are illegal too.
- A waiver isn't tied to the address that was checked. If you change the base register before the next run, the access goes to the new address unchecked.

## What's proved
**A run does just what a plain processor with no cache would,** for every program, set of rules and probes, and size of memory, whatever calls came before. So it never runs stale code. That processor is src/model.stet and src/meaning.stet, and proved.stet has the exact laws behind this list.

- **The most specific rule wins,** whatever order the rules came in. Its steps are never expanded again.
- **Every probe runs once,** oldest first and before the word, if it matches the word and covers its address.
- **A probe only watches.** Its steps can't change memory, the r registers or the program's path, though they can stop the run. They can change the p and t registers, and so affect a rule that reads those. This rests on a check of its steps whenever a probe is made.
- **Pauses and interrupts lose nothing.** An expansion goes on at exactly its next step, and an `iret` puts back the place and the r and t registers.
- **The program's bytes and addresses stay put.** In a run, only a store changes memory, and a call links the program's own next address. A word that has no rule can't see the private registers.
- **A fault can be mended.** The step that faults changes no register and no memory, though earlier steps aren't undone. If it's the word's own first step, the next try sees a patch or a new rule, and the same word doesn't repeat its probes.
- **A waiver passes over the rest of one probe, once.** It's allowed exactly when this page says.
- **The counts are exact** for steps, instructions, matches and interrupts.
- **A rule is refused exactly when it's a duplicate or ambiguous,** and a removal exactly when the id isn't installed or its rule settles an overlap. A refusal changes nothing.
- **The other calls change just what they say,** and `$a`, `$pc` and the other blanks stand for what this page says.
- **A run never hangs,** and no index in the core, its cache or its inner loop is out of range.

## What's only tested
The proofs start from a `Pattern` and from a list of steps, and say nothing about time or memory. The rest is only tested.

- Tests check that `Pattern.parse`, `Pattern.for_op`, `Rule.new` and `Probe.new` make what you wrote, and accept all that they should.
- The stock patterns, rules and probes are only tested. **So it isn't proved that a range check stops every stray access.**
- So are the assembler, all printing, the arithmetic in `overhead`, and the table of op codes and `$size`s.
- Random runs check that probes which only count never change how a run stops, however its faults are mended.
- Scripts check that code which ran earlier adds no time to `counts()`, and that probes on other addresses add little to a word.
- Whether the plain processor is what this page describes is tested too. The core is compared with a third one, written separately, on random programs that overwrite themselves, while rules, probes, waivers, patches, interrupts and pauses come at random steps.

A few things are checked at run time, and panic. Those are a count that passes 2^63, an expansion of about 2^32 steps, and an argument that's outside its type, such as a negative size, a `Pattern` with bits outside its mask, or a stock rule's or probe's register that isn't a p register. The indexes in the assembler and in adding up the counts are checked too, as is that steps only skip forward, though only a bug could fail those.

## Speed
A word is matched and expanded once, and then cached. These times are from one x86-64 server core.

| What | How long it takes |
|-|-|
| A cached step, with or without rules and probes | 1.2 to 2.4 ns |
| A word's first run, even with 10,000 rules that share a mask | 50 to 100 ns |
| Each probe that covers the word's address, on that first run | About 2 ns more |
| All the probes on other addresses together, on that first run | At most about 100 ns more |
| Going on from a pause or a waiver inside a word | A few ns for each of its probes |
| `counts()`, however much code has run | Up to about 10 ns for each rule or probe that has ever been installed |

Installing a rule compares it with every other, and a probe takes up to a few KB of memory. Changing the rules or the probes empties the cache, and so does overwriting code that has run.

**The cache holds about 2 million steps (2^21), so a loop that's larger is decoded again on every lap.** A word takes one for each step of its probes and of its rule, even a step that's skipped, and one for itself if it has no rule. That's about 2 million bare words, 1 million with a counter on everything, or 233,000 with the range probe on everything.

To time it yourself, run `stet build bench/main.stet -o tmp/bench && tmp/bench`.
