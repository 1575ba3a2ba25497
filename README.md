# rewriter

Adds checks or counters to a running binary without moving any of its bytes. It's an invented 32-bit processor whose decoder holds a table of bit patterns. When an instruction matches one, the core runs that rule's steps in its place. Any number of probes can also watch an instruction, without replacing it.

Add it to a Stet program with `stet add PATH/TO/THIS/FOLDER local/rewriter`.

```stet
import local/rewriter { Core, Pattern, Rule, assemble }
import local/rewriter/stock

const program = """
        addi r1, r0, 256
  fill: sw   r1, r1, 0
        addi r1, r1, 4
        jal  r0, fill
  """

fn main() {
  var core = Core.new(assemble(program).bytes, memory_size: 1024)

  // Check every store against the range from 256 up to 272.
  core.set_register(:p0, 256)
  core.set_register(:p1, 272)
  check = core.install(stock.check_stores(low: :p0, high: :p1, code: 7))

  // A rule of your own: total the numbers that addi adds.
  core.install(Rule.new(Pattern.for_op(:addi), "addi p2, p2, $imm\noriginal"))

  Console.print("{core.run(max_steps: 1000)}")  // check_failed(7) at 0x0004, step 2 of rule 0
  Console.print("{core.register(:p2)}")  // 272
  counts = core.counts()
  Console.print("{counts.of_rule(check).matches} {counts.overhead()}")  // 5 30
}
```

demo/main.stet is a longer example, with interrupts. Build and run it with `stet run demo/main.stet`.

## The core
| Call | What it does |
|-|-|
| `Core.new(image, memory_size)` | Loads the image at address 0, and starts there. Memory can be up to 4 GiB. |
| `install(rule)`, `install_probe(probe)`, `remove(id)` | Changes the table, between any two steps. Rules and probes take ids from one series. `install` and `remove` can fail with a `Refusal` that says what's in the way. |
| `run(max_steps)` | Returns why it stopped, and where: the program's address, and the rule or probe and its step if it's in one. |
| `waive()` | Lets the instruction past the probe whose failed check stopped the last run, this once. It fails with `NothingToWaive` if there's no such check. |
| `interrupt(handler)` | Has the code at that address run before the next step. Use `run(n)` to choose the step. |
| `counts()` | The program's instructions, the steps that they took, and through `of_rule(id)` each rule's or probe's matches and steps. Overhead is steps minus instructions. |
| `register`, `set_register`, `memory`, `write`, `place`, `jump` | Reads or changes the state between runs. |

After `out_of_steps` or `trap`, the next run goes on. After a failed check or another fault, it tries the same step again, so mend the cause, `jump` elsewhere, or `waive` it if it's a probe's check. A halted core stays halted until a `jump`.

If the step that faulted was the word's own first, bare or under a rule, the core's place is just the address, and the next try looks at memory and the table again. So you or a handler can patch the word, or you can change its rule. If its probes have run and it's still the same word, no probe runs again, and it runs under the rule that wins now. A different word is a new instruction, and gets the probes that match it. What was counted stays counted.

A handler ends with `iret`, which puts back the place and the r and t registers. So an interrupted expansion resumes at its next step, even if its rule or probes were removed or its word overwritten meanwhile. Rules and probes apply to handlers too. An interrupt that arrives during a handler waits its turn.

## Instructions
Each is a little-endian word: `op` in bits 31–24, `a` in 23–20, `b` in 19–16, and either a signed `imm` in 15–0 or `c` in 3–0. The registers are r0 to r15, and r0 is always 0. The op's high four bits are its class. Its low four count from 0, in the order given here.

| Class | Ops | Written as | Meaning |
|-|-|-|-|
| 0000 | illegal nop halt trap iret | `halt a`, `trap imm` | `halt` and `trap` give that value to the caller |
| 0001 | add and or xor sll srl sra slt sltu sub mul divu remu | `add a, b, c` | a = b + c |
| 0010 | addi andi ori xori slli srli srai slti sltui lui | `addi a, b, imm`, `lui a, imm` | a = b + imm, or imm << 16 |
| 0011 | lbu lhu lw lb lh | `lw a, b, imm` | Loads a from b + imm |
| 0100 | sb sh sw | `sw a, b, imm` | Stores a at b + imm |
| 0101 | beq bne blt bge bltu bgeu | `beq a, b, label` | Goes imm words from here, if a = b |
| 0110 | jal jalr | `jal a, label`, `jalr a, b, imm` | Puts the next address in a, and goes to the label or to b + imm |
| 0111 | ckeq ckne cklt ckge ckltu ckgeu | `ckeq a, b, imm` | Stops with `check_failed(imm)` unless a = b |

`assemble` also takes `label:`, `; comments`, `.word 1, 0x2, label`, and `li a, value`, which takes two words. In Stet code, the ops and, or, andi and ori are `:bitand`, `:bitor`, `:bitandi` and `:bitori`.

## Rules
`Pattern.parse("0100 xxxx xxxx 1111")` matches stores whose base is r15. Bits that are left off the end match anything, and spaces are ignored.

**Patterns are bits, and not hex.** For an op's pattern, write `Pattern.for_op(:add)`. Text that's `0x` and then one or more hex digits, with nothing else but spaces at its ends, could be meant either way, so it's refused with a `BadPattern`. For the four bits 0, x, 1 and 0, write `0x10 xxxx`.

**Only the most specific matching rule runs.** So a narrow rule turns off the check in a wider one, unless it repeats it. A check in a probe can't be lost that way. If two patterns overlap and neither is inside the other, the second is refused until you install a rule for their overlap. The refusal gives that pattern.

A replacement is assembly code, and is never expanded again. Its numbers can have all 32 bits, and it can also use these:

| Write | For |
|-|-|
| `original` | The matched instruction. `original b=t0, imm=0` changes some of its fields. |
| `$a` `$b` `$c` | The registers that the matched word names |
| `$imm` `$word` `$pc` `$size` | Its number, all of its bits, its address, and how many bytes it loads or stores |
| `p0` to `p7` | Private registers that last for the whole run, for limits and counters |
| `t0` to `t3` | Private scratch registers, which an interrupt can't disturb |
| A label | A later step of the same rule, or its end, for a branch or `jal` to skip to |

Any other taken jump leaves the expansion, as do `halt` and `iret`. So put a counter before `original`. The module `stock` has ready-made rules and patterns.

## Probes
**Choose a probe to check, count or log, and a rule to change what an instruction does.** Probes stack: they may overlap each other and any rule, and each can cover just one routine. A probe costs at least one step for each match, and can't see the instruction's result.

With the `program` above, and `Probe` imported:

```stet
var core = Core.new(assemble(program).bytes, memory_size: 1024)
core.set_register(:p0, 256)
core.set_register(:p1, 272)

// Check the stores in just the loop, which is at the addresses 4 to 12.
core.install_probe(stock.range_probe(:p0, :p1, code: 7, pattern: stock.stores, first: 4, last: 12))

// A probe of your own: total the values that sw stores. The check still runs.
total = core.install_probe(Probe.new(Pattern.for_op(:sw), "add p2, p2, $a"))

Console.print("{core.run(max_steps: 1000)}")  // check_failed(7) at 0x0004, step 4 of probe 0
Console.print("{core.register(:p2)} {core.counts().of_rule(total).matches}")  // 1048 4
```

`Probe.new(pattern, steps, first, last)` covers the program's addresses from `first` to `last`, both included, or all of them if you leave those out. Its steps are written as a rule's are, and share the same private registers. They may read any register, load, check, `trap`, and skip forward to their own labels. `original`, a store, `halt`, `iret`, any other branch or jump, and a result anywhere but a p register, a t register or r0 are refused with a `SyntaxError`. A `first` above `last` fails with `BadAddresses`.

Every probe that matches a word and covers its address runs, oldest first, and then the word runs under its rule or bare. That's all one expansion, which is fixed once its first step has run, unless the word's own first step then faults. In a probe, a place's `expansion` has `is_probe` set, and its `rule` is the probe's id. All of a probe's steps are overhead, and the instruction isn't counted until the word's own first step has run.

`stock.count_probe` and `stock.range_probe` take any pattern and addresses. The range probe checks the address that the word names, and leaves it in t0, but can't redirect the access. So mending t0 only gets a stray store past the check. Mend the base register instead, and `jump` to the word, which runs all its probes again.

### Waiving a failed check
If a probe stops an honest instruction, `waive` lets it through this once. Going on from the example above, where the store to 272 was stopped:

```stet
core.waive()
Console.print("{core.place}")  // 0x0004, step 0 of probe 1

// The store is made, and the next one is checked as usual.
Console.print("{core.run(max_steps: 1000)}")  // check_failed(7) at 0x0004, step 4 of probe 0
Console.print("{core.memory.le32(272) else 0} {core.register(:t0)}")  // 272 276
```

The check counts as a step that the probe has run, and the rest of that probe is passed over and isn't counted. `waive` runs nothing itself. The next run takes any waiting interrupt, and then goes on with the word's later probes and the word, under its rule or bare. Those are all as they were at the stop, even if you've overwritten the word or changed the table since. A check in a later probe or in the rule can still stop it.

A waiver is allowed only when the last run stopped at a failed check in a probe, with no `jump` or waiver since. A check in a rule or in the program can't be waived, and nor can any other fault.

## What's proved
**A run does just what a plain processor with no cache would.** That covers its outcome, memory, the registers, the place, the interrupts and which steps ran, for every program, set of rules and probes, and size of memory, whatever calls came before. So the cache never runs stale code. The plain processor is src/model.stet, and src/meaning.stet has what each instruction does. proved.stet proves these of the plain processor, so they hold for a `Core` too:
- A word runs under the most specific rule that matches it, whatever order the rules came in and whatever probes there are, and runs bare only if none matches.
- A word gets exactly the installed probes that match it and cover its address, and they run once each, oldest first and before the word. A stop in a probe names that probe and its own step.
- After a fault in a word's own first step, the place is just the address, and the next try runs what's in memory then, under the rule that wins then. It passes over the probes exactly when it's the word that they ran for. No other step, interrupt or waiver frees a word that has begun.
- A waiver counts the failed check as one step, and passes over the rest of that probe, including its other checks. It passes over nothing else, and doesn't carry over to the word's next run. The word, its probes and its rule stay as they were at the stop.
- A probe's step never changes memory, the r registers, the program's address or the interrupts, and never halts. That rests on which steps a `Probe` may hold, which is checked whenever one is made. A probe can change the p and t registers, and so affect a rule or another probe that reads them.
- Steps aren't expanded again: once a word has begun, and unless that fault frees it, what its steps do never depends on which rules and probes are installed.
- Waivers and interrupts aside, an expansion goes on one step at a time, and the program one word at a time, unless a step takes a branch, jumps, halts or returns. A skip lands on its label, and an expansion never goes back.
- However long a handler runs, its `iret` always puts back the exact place and the r and t registers, and leaves the p registers alone. No other step ends a handler.
- In a run, only a store changes memory, whether it's the program's or a rule's. Only a branch, a jump, an `iret` or an interrupt takes the program anywhere but its next word. `jal` and `jalr` link the next word's address, even in an expansion.
- A word that has no rule, even after probes, does the same whatever the private registers hold. It doesn't change them, except that `iret` puts back the t registers.
- Pausing a run changes nothing.
- A step that faults has no other effect than freeing the word as above, though the earlier steps of its expansion aren't undone. It's counted only if it's waived, and every other step is counted once.

These are proved too:
- `counts()` gives exactly the steps and instructions that have run, each rule's and probe's steps and matches, and the interrupts taken. `of_rule` reads them for any id. A reading changes nothing.
- `install` refuses a rule exactly when it's a duplicate or leaves an overlap ambiguous. `install_probe` never refuses. `remove` refuses exactly when the rule or probe isn't installed, or is a rule for the overlap of two others. A refusal names rules that really are in the way, and changes nothing. None of the three touches another rule or probe, memory, a register, the place, the interrupts or the counts.
- `waive` succeeds exactly when the last run stopped at a failed check in a probe, with no `jump` or waiver since. It makes the waiver described above, and changes no register and no memory. A refused one changes nothing.
- `Core.new`, `write`, `set_register`, `jump` and `interrupt` change just what they say. The first two fail exactly when the bytes don't fit.
- A word's fields are where this page says, and `$a`, `$pc` and the other blanks stand for what it says.
- A call to `run` never hangs, and no index in the core, its cache or its inner loop is out of range.

## What's only tested
The proofs start from a `Pattern` and from a rule's or a probe's list of steps. These are only tested:
- That `Pattern.parse`, `Pattern.for_op`, `Rule.new` and `Probe.new` make what you wrote, and accept all that they should.
- The stock patterns, rules and probes. So it isn't proved that a range check stops every stray access.
- The assembler, all printing, and the arithmetic in `overhead`.
- That a whole run stops in the same way with counting probes as without, however its faults are mended.
- That code which ran earlier adds no time to `counts()`, and that probes on other addresses add little to a word. Finding just the right probes is proved.
- The table of op codes and `$size`s, which the plain processor shares with the real one.

Whether the plain processor is what this page describes is also tested. The core is compared with a third one, written separately, on random programs that overwrite themselves, while rules, probes, waivers, patches, interrupts and pauses come at random steps.

These are checked at run time, and panic: a count that passes 2^63, an expansion of about 2^32 steps, and an argument that's outside its type, such as a negative size, a `Pattern` with bits outside its mask, or a stock rule's or probe's register that isn't a p register. So are the indexes in the assembler and in adding up a rule's counts, that a rule's or a probe's steps only skip forward, and that a probe has none that it should have refused, though only a bug could fail those. Nothing is proved about time or memory.

## Speed
A word is matched and expanded once, and then cached. On one x86-64 server core, a cached step took 1.2 to 2.4 ns with or without rules and probes, and a word's first run took 50 to 100 ns, even with 10,000 rules that share a mask. Changing the table, or overwriting code that has run, empties the cache. `counts()` takes about 10 ns for each rule or probe that has ever been installed, however much code has run. Installing a rule compares it with every other. Each probe that covers a word's address adds about 2 ns to its first run. All the others together add at most about 100 ns, however many there are. For that, a probe takes up to a few KB of memory. Going on from a pause or a waiver inside a word takes a few ns for each of its probes.

**The cache holds about 2 million steps (2^21), so a loop that's larger is decoded again on every lap.** A word takes one for each step of its probes and of its rule, even a step that's skipped, and one for itself if it has no rule. That's about 2 million bare words, 1 million with a counter on everything, or 233,000 with the range probe on everything.

To time it yourself, run `stet build bench/main.stet -o tmp/bench && tmp/bench`.
