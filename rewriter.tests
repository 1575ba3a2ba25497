import ./stock

fn boot(text: Str) -> Core { Core.new(assemble(text).bytes, 1024) }

fn rule_for(bits: Str, replacement: Str) -> Rule { Rule.new(Pattern.parse(bits), replacement) }

// Runs a program under one rule.
fn finish(text: Str, bits: Str, replacement: Str) -> Text {
  var core = boot(text)
  core.install(rule_for(bits, replacement))
  "{core.run(1000)}"
}

test "the most specific rule wins, in either order of installing" {
  var core = boot("sw r1, r0, 64\nsb r1, r0, 64\nsb r1, r0, 65\nhalt r0")
  rules = [rule_for("0100", "addi p0, p0, 1"), rule_for("0100 0000", "addi p1, p1, 1")]
  first = each(0, 1)
  core.install(rules[first])
  core.install(rules[1 - first])
  expect core.run(9).stop == :halted(0)
  expect core.register(:p0) == 1 and core.register(:p1) == 2
}

test "a replacement isn't expanded again, by its own rule or another" {
  var core = boot("addi r1, r1, 1\nhalt r1")
  core.install(rule_for("0010", "original\naddi r1, r1, 10\nadd r1, r1, r1"))
  core.install(rule_for("0001", "trap 1"))
  expect core.run(9).stop == :halted(22)
}

test "an expanded call returns to the program's own next address" {
  text = "jal r15, callee\nhalt r15\ncallee: jalr r0, r15, 0"
  expect finish(text, "0110", "nop\nnop\noriginal") == "halted(4) at 0x0004"
}

test "$pc and a linked address keep their high bits" {
  text = "jal r1, 1\njalr r2, r1, 4\nhalt r0"
  var core = Core.new([], 0x12_0010)
  core.write(0x12_0000, assemble(text).bytes)
  core.install(rule_for(each("0110", "0110 0001"), "li p0, $pc\noriginal"))
  core.jump(0x12_0000)
  expect "{core.run(9)}" == "halted(0) at 0x120008"
  expect core.register(:r1) == 0x12_0004 and core.register(:r2) == 0x12_0008
  expect core.register(:p0) == 0x12_0004
}

test "a taken jump leaves the expansion, and a skip stays in it" {
  expect finish("beq r0, r0, 2\nnop\nhalt r0", "0101", "original\ntrap 1") == "halted(0) at 0x0008"
  expect finish("bne r0, r0, 2", "0101", "original\ntrap 1")
    == "trap(1) at 0x0000, step 1 of rule 0"
  expect finish("nop\nhalt r0", "0000 0001", "jal r0, last\ntrap 1\nlast: trap 2")
    == "trap(2) at 0x0000, step 2 of rule 0"
  expect finish("nop\nhalt r0", "0000 0001", "jal r0, end\ntrap 1\nend:") == "halted(0) at 0x0004"
}

test "a rule can give a meaning to an illegal word" {
  expect finish(".word 0xf0100007\nhalt r1", "1111", "li $a, $imm\nmul $a, $a, $a")
    == "halted(49) at 0x0004"
}

test "a rule applies to code that has already run, until it's removed" {
  var core = boot("top: addi r1, r1, 1\njal r0, top")
  _ = core.run(4)
  id = core.install(rule_for("0010", "original imm=100"))
  _ = core.run(4)
  core.remove(id)
  _ = core.run(4)
  expect core.register(:r1) == 204

  // The old id doesn't remove a later rule that has the same pattern.
  core.install(rule_for("0010", "original"))
  expect core.remove(id) fails :not_installed
  expect core.remove(RuleId(-1)) fails :not_installed
}

test "a refused rule never runs" {
  var core = boot("sw r1, r0, 64\nhalt r0")
  core.install(rule_for("0100", "original"))
  expect core.install(rule_for("xxxx xxxx 0001", "trap 1")) fails :ambiguous(_, _)
  expect core.run(9).stop == :halted(0)
}

test "a refusal names the rules that are in the way" {
  var core = boot("halt r0")
  core.install(rule_for("0011 xxxx 0000", "original"))
  stores = core.install(rule_for("0100", "original"))
  from_r15 = rule_for("xxxx xxxx 0001 1111", "original")
  overlap = Pattern.parse("0100 xxxx 0001 1111")
  expect core.install(rule_for("0100", "nop")) fails :duplicate(id) and id == stores
  expect core.install(from_r15) fails :ambiguous(id, words) and id == stores and words == overlap

  settling = core.install(Rule.new(overlap, "original"))
  other = core.install(from_r15)
  expect core.remove(settling) fails :settles_overlap(a, b) and [a, b] == [stores, other]
}

test "a refusal or a bad argument says what's wrong" {
  expect "{Refusal.duplicate(RuleId(3))}" == "rule 3 already has this pattern"
  expect "{Refusal.settles_overlap(RuleId(1), RuleId(2))}"
    == "without it, rules 1 and 2 would be ambiguous"
  expect "{Refusal.not_installed}" == "that rule isn't installed"
  expect "{OutsideMemory { address: 0x40, size: 2 }}" == "memory doesn't have 2 bytes at 0x0040"
  expect "{BadPattern { text: "012" }}" == "`012` isn't a pattern of up to 32 of 0, 1 and x"
}

test "a thousand rules can be installed, run and removed" {
  var image = List<u8>()
  for imm in u32(0)..1000 { image.put_le32(0xf000_0000 | imm) }
  var core = Core.new(image, image.size)
  ids = List.filled_by(1000, imm => {
    core.install(Rule.new(Pattern { mask: 0xffff, bits: u32(imm) }, "trap {imm + 1}"))
  })

  for imm in u32(0)..1000 { expect core.run(1).stop == :trap(imm + 1) }
  for id in ids { core.remove(id) }
  core.jump(0)
  expect core.run(1).stop == :illegal_instruction
}

test "an expansion that has begun finishes as it was, though its rule and its word change" {
  var core = boot("top: addi r1, r1, 5\njal r0, top")
  id = core.install(rule_for("0010", "original\noriginal\noriginal"))
  _ = core.run(1)
  core.remove(id)
  core.install(rule_for("0010", "original imm=100"))
  core.write(0, assemble("addi r2, r2, 7").bytes)
  expect core.run(2).place == Place { address: 4 }
  _ = core.run(2)
  expect core.register(:r1) == 15 and core.register(:r2) == 100
}

test "a store that overwrites its own word still finishes its expansion" {
  expect finish("sw r0, r0, 0", "0100", "original\ntrap $word")
    == "trap({0x4200_0000}) at 0x0000, step 1 of rule 0"
}

test "a failed check holds the core there, until the caller mends it or jumps" {
  var core = boot("nop\nhalt r0")
  core.install(rule_for("0000 0001", "addi p1, p1, 1\nckne p0, r0, 3"))
  for _ in 0..2 {
    expect "{core.run(9)}" == "check_failed(3) at 0x0000, step 1 of rule 0"
  }

  if each(true, false) { core.set_register(:p0, 1) } else { core.jump(4) }
  expect core.run(9).stop == :halted(0) and core.register(:p1) == 1
}

const three_stores = """
        addi r1, r0, 3
  top:  sb r1, r1, 100
        addi r1, r1, -1
        bne r1, r0, top
        halt r1
  """

test "counts and overhead are exact, however the run is cut up" {
  var core = boot(three_stores)
  stores = core.install(rule_for("0100", "addi p0, p0, 1\noriginal\nnop"))
  branches = core.install(rule_for("0101", "original\naddi p1, p1, 1"))
  piece = each(1..20)
  while core.run(piece).stop == :out_of_steps {}

  totals = core.counts()
  expect totals.instructions == 11 and totals.steps == 18 and totals.overhead() == 7
  expect totals.of_rule(stores) == RuleCounts { matches: 3, steps: 9 }
  expect totals.of_rule(branches).matches == 3 and totals.of_rule(branches).overhead() == 1
  core.remove(stores)
  expect core.counts() == totals
}

test "counts that were taken before a rule was installed have nothing for it" {
  var core = boot(three_stores)
  _ = core.run(3)
  before = core.counts()
  stores = core.install(rule_for("0100", "nop\noriginal"))
  expect core.run(99).stop == :halted(0)
  expect core.counts().of_rule(stores) == RuleCounts { matches: 2, steps: 4 }
  expect before.of_rule(stores) == RuleCounts { matches: 0, steps: 0 }
}

test "a step that faults isn't counted" {
  var core = boot("nop")
  core.install(rule_for("", "nop\nckne r0, r0, 1"))
  for _ in 0..3 { _ = core.run(9) }
  expect core.counts().steps == 1 and core.counts().instructions == 1
}

// The handler spoils every register that the main code uses, and its store is expanded too.
const with_handler = """
           addi r1, r0, 7
           sw r1, r0, 200
           lw r2, r0, 200
           halt r2
  handler: lw r1, r0, 300
           addi r1, r1, 1
           addi r2, r0, -1
           sw r1, r0, 300
           iret
  """

test "an interrupt at any step leaves the expansion to resume at exactly the next" {
  var core = boot(with_handler)
  core.install(rule_for("0100", "addi t0, $b, $imm\naddi p0, p0, 1\noriginal b=t0, imm=0\nnop"))
  _ = core.run(each(0..7))
  before = core.place
  core.interrupt(16)
  expect core.run(8).place == before and not core.is_in_handler()

  expect core.run(99).stop == :halted(7)
  expect core.memory.le32(300) == 1 and core.register(:p0) == 2
  expect core.counts().steps == 15 and core.counts().interrupts == 1
}

test "interrupts that arrive during a handler wait their turn, and none is lost" {
  var core = boot("halt r0\ntrap 1\niret\ntrap 2\niret")
  core.interrupt(12)
  expect core.run(9).stop == :trap(2)
  core.interrupt(4)
  core.interrupt(12)
  expect core.is_in_handler() and core.pending_interrupts() == 2
  expect core.run(9).stop == :trap(1)
  expect core.run(9).stop == :trap(2)
  expect core.run(9).stop == :halted(0)

  // A halted core doesn't take one.
  core.interrupt(4)
  expect core.run(9).stop == :halted(0) and core.pending_interrupts() == 1
}

test "a handler that overwrites the interrupted word doesn't change its expansion" {
  var core = boot("addi r1, r1, 5\nhalt r1\nsw r0, r0, 0\niret")
  core.install(rule_for("0010", "original\noriginal"))
  _ = core.run(1)
  core.interrupt(8)
  expect core.run(9).stop == :halted(10) and core.memory.le32(0) == 0
}

// The next tests are about probes and waivers. Alone, this halts with 268 after 13 instructions.
const fill = """
        addi r1, r0, 256    ; 0
        addi r2, r0, 268    ; 4
  fill: sw   r1, r1, 0      ; 8
        addi r1, r1, 4      ; 12
        bltu r1, r2, fill   ; 16
        sw   r2, r0, 512    ; 20
        halt r1             ; 24
        iret                ; 28
  """

fn probe_for(bits: Str, steps: Str) -> Probe { Probe.new(Pattern.parse(bits), steps) }

fn counter(bits: Str, register: Str) -> Probe { probe_for(bits, "addi {register}, {register}, 1") }

fn values(core: Core, registers: [Register]) -> List<u32> {
  registers.map(register => core.register(register))
}

// Four probes that overlap, and a rule, with the ids 0 to 4.
fn stacked() -> Core {
  var core = boot(fill)
  core.install_probe(counter("", "p2"))
  core.install_probe(counter("0100", "p3"))
  core.install_probe(counter("0100", "p3"))
  core.install_probe(counter("xxxx xxxx xxxx 0000", "p4"))
  core.install(rule_for("0100 0010", "addi p5, p5, 1\noriginal"))
  core
}

test "probes stack with each other and with a rule, however the run is cut up" {
  var core = stacked()
  piece = each(1..=42)
  while core.run(piece).stop == :out_of_steps {}
  expect core.run(1).stop == :halted(268) and values(core, [:p2, :p3, :p4, :p5]) == [13, 8, 4, 4]

  totals = core.counts()
  (probe, rule) = (totals.of_rule(RuleId(0)), totals.of_rule(RuleId(4)))
  expect (totals.instructions, totals.steps, totals.overhead()) == (13, 42, 29)
  expect (probe.matches, probe.steps, probe.overhead()) == (13, 13, 13)
  expect (rule.matches, rule.steps, rule.overhead()) == (4, 8, 4)
  expect totals.rules.sum(each_one => each_one.overhead()) == 29
}

test "probes run oldest first, and before the rule" {
  var core = boot(fill)
  core.install(rule_for("0000 0010", "addi p0, p0, 10\noriginal"))
  first = core.install_probe(counter("0000 0010", "p0"))
  core.install_probe(probe_for("0000 0010", "slli p0, p0, 1"))
  is_moved = each(false, true)
  if is_moved {
    core.remove(first)
    expect core.remove(first) fails :not_installed
    expect core.install_probe(counter("0000 0010", "p0")) == RuleId(3)
  }

  expect core.run(99).stop == :halted(268) and core.register(:p0) == if is_moved { 11 } else { 12 }
}

test "a probe can trap to log a store, and the run goes on" {
  var core = boot(fill)
  core.set_register(:p1, 264)
  id = core.install_probe(probe_for("0100", "addi t0, $b, $imm\nbltu t0, p1, ok\ntrap 9\nok:"))
  expect "{core.run(99)}" == "trap(9) at 0x0008, step 2 of probe 0"
  expect core.register(:t0) == 264 and core.memory.le32(264) == 0
  expect "{core.run(99)}" == "trap(9) at 0x0014, step 2 of probe 0"
  expect core.register(:t0) == 512 and core.memory.le32(512) == 0
  expect core.run(99).stop == :halted(268)
  for (address, word) in [(256, 256), (260, 260), (264, 264), (512, 268)] {
    expect core.memory.le32(address) == u32(word)
  }

  expect core.counts().instructions == 13 and core.counts().steps == 23
  expect core.counts().of_rule(id) == RuleCounts { matches: 4, steps: 10, is_probe: true }
}

test "an interrupt at any step loses no probe and repeats none" {
  var core = stacked()
  _ = core.run(each(0..=41))
  core.interrupt(28)
  expect core.run(99).stop == :halted(268) and values(core, [:p2, :p3, :p4, :p5]) == [14, 8, 5, 4]
  expect core.counts().instructions == 14 and core.counts().steps == 45
}

test "a word keeps its probes and its rule, whatever changes once its first step has run" {
  var core = boot(fill)
  core.install_probe(counter("0100", "p0"))
  second = core.install_probe(counter("0100", "p1"))
  expect "{core.run(3)}" == "out_of_steps at 0x0008, step 0 of probe 1"
  expect core.place.expansion
    == Expansion { rule: second, word: 0x4211_0000, step: 0, is_probe: true }

  core.remove(second)
  core.install_probe(counter("0100", "p2"))
  core.install(rule_for("0100", "nop"))
  expect core.run(99).stop == :halted(268) and core.counts().steps == 21
  expect values(core, [:p0, :p1, :p2]) == [4, 1, 3] and core.memory.le32(256) == 256
  expect [260, 264, 512].all(address => core.memory.le32(address) == 0)
}

test "a bare word that's overwritten after its probe still runs as it was" {
  var core = boot("addi r1, r1, 5\nhalt r1\nsw r0, r0, 0\niret")
  core.install_probe(counter("0010", "p0"))
  expect core.run(1).place == Place { address: 0 }
  if each(true, false) { core.interrupt(8) } else { core.write(0, [0, 0, 0, 0]) }
  expect core.run(9).stop == :halted(5) and core.memory.le32(0) == 0 and core.register(:p0) == 1
}

test "a word that faults is tried again without its probes" {
  var core = boot("divu r1, r1, r2\nhalt r1")
  core.install_probe(counter("", "p0"))
  for _ in 0..2 {
    expect core.run(9) == Outcome { stop: :divided_by_zero, place: Place { address: 0 } }
    expect core.register(:p0) == 1 and core.counts().instructions == 0 and core.counts().steps == 1
  }

  core.set_register(:r2, 1)
  expect core.run(9).stop == :halted(0) and core.register(:p0) == 2
  expect core.counts().instructions == 2 and core.counts().steps == 4
}

test "a rule keeps its own step numbers after probes, and a jump starts the word again" {
  var core = boot("nop")
  core.install_probe(counter("", "p0"))
  core.install(rule_for("", "ckne r0, r0, 1"))
  expect "{core.run(1)}" == "out_of_steps at 0x0000, step 0 of rule 1"
  expect "{core.run(9)}" == "check_failed(1) at 0x0000, step 0 of rule 1"
  core.jump(0)
  expect core.run(9).stop == :check_failed(1) and core.register(:p0) == 2
  expect core.counts().instructions == 0 and core.counts().of_rule(RuleId(1)).matches == 0
}

test "a word isn't tied to a probe whose first step faults" {
  var core = boot("halt r0")
  id = core.install_probe(probe_for("", "ckne r0, r0, 1"))
  expect "{core.run(9)}" == "check_failed(1) at 0x0000, step 0 of probe 0"
  core.remove(id)
  expect core.run(9).stop == :halted(0) and core.counts().steps == 1
}

test "a probe covers the words whose addresses are from its first to its last" {
  (first, length) = (each(0..14), each(0..14))
  var core = boot("nop\nnop\nnop\nhalt r0")
  id = core.install_probe(Probe.new(Pattern.parse(""), "nop", u32(first), u32(first + length)))
  expect core.run(9).stop == :halted(0)
  expect core.counts().of_rule(id).matches
    == [0, 4, 8, 12].count(address => first <= address <= first + length)
}

// `fill`, with the range from 256 up to 264 in p0 and p1.
fn with_range() -> Core {
  var core = boot(fill)
  core.set_register(:p0, 256)
  core.set_register(:p1, 264)
  core
}

fn store_check() -> Probe { stock.range_probe(:p0, :p1, code: 7, pattern: stock.stores) }

fn instructions_and_steps(core: Core) -> (Int, Int) {
  (core.counts().instructions, core.counts().steps)
}

fn matches_and_steps(core: Core, id: RuleId) -> (Int, Int) {
  counts = core.counts().of_rule(id)
  (counts.matches, counts.steps)
}

test "a waiver lets the stopped store through" {
  var core = with_range()
  check = core.install_probe(store_check())
  expect "{core.run(99)}" == "check_failed(7) at 0x0008, step 4 of probe 0"
  expect instructions_and_steps(core) == (8, 28)

  core.waive()
  expect core.place == Place { address: 8 } and instructions_and_steps(core) == (8, 29)
  expect core.register(:t0) == 264 and core.memory.le32(264) == 0

  expect "{core.run(99)}" == "check_failed(7) at 0x0014, step 4 of probe 0"
  expect core.memory.le32(264) == 264
  core.waive()
  expect core.run(99).stop == :halted(268) and instructions_and_steps(core) == (13, 39)
  expect core.memory.le32(512) == 268 and matches_and_steps(core, check) == (4, 26)
}

test "a waived probe checks the word again the next time round" {
  var core = with_range()
  core.set_register(:p1, 256)
  core.install_probe(store_check())
  for address in [256, 260, 264, 512] {
    expect core.run(99).stop == :check_failed(7) and core.register(:t0) == address
    core.waive()
  }

  expect core.run(99).stop == :halted(268) and core.counts().steps == 33
  expect [256, 260, 264, 512].map(address => core.memory.le32(address) else 0)
    == [256, 260, 264, 268]
}

test "a waived word runs under its rule, and its earlier probes don't run again" {
  var core = with_range()
  core.install_probe(stock.count_probe(:p2, stock.stores))
  core.install_probe(store_check())
  core.install(Rule.new(Pattern.for_op(:sw), "addi p5, p5, 1\noriginal"))
  expect core.run(99).stop == :check_failed(7) and values(core, [:p2, :p5]) == [3, 2]
  core.waive()
  expect "{core.place}" == "0x0008, step 0 of rule 2"

  expect core.run(99).stop == :check_failed(7)
  core.waive()
  expect core.run(99).stop == :halted(268) and instructions_and_steps(core) == (13, 47)
  expect values(core, [:p2, :p5]) == [4, 4]
}

test "a waiver doesn't pass over the word's later probes, or their checks" {
  var core = with_range()
  core.install_probe(store_check())
  core.install_probe(stock.count_probe(:p2, stock.stores))
  core.install_probe(Probe.new(stock.stores, "ckne r0, r0, 3", first: 20))
  expect "{core.run(99)}" == "check_failed(7) at 0x0008, step 4 of probe 0"
  core.waive()
  expect "{core.place}" == "0x0008, step 0 of probe 1" and core.register(:p2) == 2

  expect "{core.run(99)}" == "check_failed(7) at 0x0014, step 4 of probe 0"
  core.waive()
  expect "{core.run(99)}" == "check_failed(3) at 0x0014, step 0 of probe 2"
  expect core.memory.le32(512) == 0
  core.waive()
  expect core.run(99).stop == :halted(268) and core.memory.le32(512) == 268
  expect core.register(:p2) == 4
}

test "waiving a first step counts the match, and runs the word that was stopped" {
  var core = with_range()
  id = core.install_probe(Probe.new(stock.stores, "ckne r0, r0, 3\naddi p3, p3, 1", 20, 20))

  // However often the check has failed, it's counted once.
  for _ in 0..each(1, 3) {
    expect "{core.run(99)}" == "check_failed(3) at 0x0014, step 0 of probe 0"
    expect matches_and_steps(core, id) == (0, 0)
  }

  core.remove(id)
  core.write(20, assemble("nop").bytes)
  core.waive()
  expect matches_and_steps(core, id) == (1, 1)
  expect core.run(99).stop == :halted(268) and instructions_and_steps(core) == (13, 14)
  expect core.memory.le32(512) == 268 and core.register(:p3) == 0
}

test "a word that's waived at its first step keeps the probes and the rule that it had" {
  var core = boot("nop\nhalt r0")
  core.install_probe(probe_for("0000 0001", "ckne r0, r0, 3"))
  probe = core.install_probe(counter("0000 0001", "p0"))
  rule = core.install(rule_for("0000 0001", "addi p1, p1, 1"))
  expect core.run(9).stop == :check_failed(3)

  core.remove(probe)
  core.remove(rule)
  core.install_probe(counter("0000 0001", "p2"))
  core.install(rule_for("0000 0001", "addi p3, p3, 1"))
  core.waive()
  expect core.run(9).stop == :halted(0) and values(core, [:p0, :p1, :p2, :p3]) == [1, 1, 0, 0]
}

test "a waiting interrupt is taken before the waived word" {
  var core = with_range()
  check = core.install_probe(store_check())
  expect core.run(99).stop == :check_failed(7)
  if each(true, false) {
    core.interrupt(28)
    core.waive()
  } else {
    core.waive()
    core.interrupt(28)
  }

  expect core.pending_interrupts() == 1
  expect core.run(1).place == Place { address: 8 } and core.memory.le32(264) == 0
  expect "{core.run(99)}" == "check_failed(7) at 0x0014, step 4 of probe 0"
  expect core.memory.le32(264) == 264
  core.waive()
  expect core.run(99).stop == :halted(268) and instructions_and_steps(core) == (14, 40)
  expect matches_and_steps(core, check) == (4, 26)
}

test "a handler's store needs a waiver of its own, and doesn't use up the program's" {
  var core = boot(with_handler)
  core.install_probe(store_check())
  expect "{core.run(99)}" == "check_failed(7) at 0x0004, step 4 of probe 0"
  core.waive()
  core.interrupt(16)
  expect "{core.run(99)}" == "check_failed(7) at 0x001c, step 4 of probe 0"
  core.waive()
  expect core.run(99).stop == :halted(7) and core.memory.le32(300) == 1
}

fn expect_nothing_to_waive(edit core: Core) {
  before = copy core
  expect core.waive() fails NothingToWaive {}
  expect core.place == before.place and core.counts() == before.counts()
  expect values(core, Register.all) == values(before, Register.all) and core.memory == before.memory
}

test "a waiver is refused until a check has failed, and after another waiver, a jump or a run" {
  var core = with_range()
  core.install_probe(store_check())
  expect_nothing_to_waive(edit core)
  expect "{core.run(28)}" == "out_of_steps at 0x0008, step 4 of probe 0"
  expect_nothing_to_waive(edit core)

  expect core.run(99).stop == :check_failed(7)
  match each("waive", "jump", "run") {
    "waive" => core.waive()
    "jump" => core.jump(8)
    else => { _ = core.run(0) }
  }

  expect_nothing_to_waive(edit core)
  expect "{NothingToWaive {}}" == "there's no probe's failed check to waive"
}

test "a rule's check can't be waived" {
  var core = with_range()
  core.install(stock.check_stores(:p0, :p1, code: 7))
  if each(false, true) { core.install_probe(probe_for("", "nop")) }
  expect "{core.run(99)}" == "check_failed(7) at 0x0008, step 2 of rule 0"
  expect_nothing_to_waive(edit core)
}

test "a probe's trap or other fault can't be waived" {
  (step, stop) = each(("trap 9", Stop.trap(9)), ("lw t0, r0, 2", Stop.misaligned(2)))
  var core = with_range()
  core.install_probe(probe_for("0100", step))
  expect core.run(99).stop == stop
  expect_nothing_to_waive(edit core)
}

test "the program's own check can't be waived" {
  var core = boot("ckne r0, r0, 5")
  core.install_probe(probe_for("", "nop"))
  expect "{core.run(99)}" == "check_failed(5) at 0x0000"
  expect_nothing_to_waive(edit core)
}

// The rest of this file is about mending a word that faults after its probes.
const divides = """
  addi r1, r0, 6     ; 0
  divu r1, r1, r2    ; 4
  halt r1            ; 8
  sw   r3, r0, 4     ; 12
  iret               ; 16
  """

// `divides`, with a counter on everything in p2.
fn with_counter() -> Core {
  var core = boot(divides)
  core.install_probe(stock.count_probe(:p2, stock.everything))
  core
}

fn expect_division_to_fault(edit core: Core) {
  expect "{core.run(99)}" == "divided_by_zero at 0x0004" and core.register(:p2) == 2
}

fn patch(edit core: Core, text: Str) { core.write(4, assemble(text).bytes) }

test "a word that's patched after it faults is a new instruction, and is counted" {
  var core = with_counter()
  expect_division_to_fault(edit core)
  patch(edit core, "nop")
  expect core.run(99).stop == :halted(6) and instructions_and_steps(core) == (3, 7)
  expect core.register(:p2) == 4
}

test "a patch doesn't escape a probe that the old word didn't match" {
  var core = with_counter()
  core.set_register(:p0, 256)
  core.set_register(:p1, 264)
  core.install_probe(store_check())
  expect_division_to_fault(edit core)
  patch(edit core, "sw r1, r0, 512")
  expect "{core.run(99)}" == "check_failed(7) at 0x0004, step 4 of probe 1"
  expect core.register(:p2) == 3
}

test "an illegal word runs under a rule that's installed at its stop" {
  var core = with_counter()
  patch(edit core, ".word 0x43110000")
  expect "{core.run(99)}" == "illegal_instruction at 0x0004"
  rule = core.install(rule_for("0100 0011", "addi $a, $a, 1"))
  expect core.run(99).stop == :halted(7) and instructions_and_steps(core) == (3, 6)
  expect core.register(:p2) == 3 and matches_and_steps(core, rule) == (1, 1)
}

test "a word that's written back the same doesn't repeat its probes" {
  var core = with_counter()
  for _ in 0..3 { expect_division_to_fault(edit core) }
  patch(edit core, "divu r1, r1, r2")
  core.set_register(:r2, 2)
  expect core.run(99).stop == :halted(3) and instructions_and_steps(core) == (3, 6)
  expect core.register(:p2) == 3
}

test "a word isn't tied to a rule whose first step faults after its probes" {
  var core = with_counter()
  rule = core.install(Rule.new(Pattern.for_op(:divu), "ckne $c, r0, 9\noriginal"))
  expect "{core.run(99)}" == "check_failed(9) at 0x0004, step 0 of rule 1"
  expect core.place == Place { address: 4 } and core.run(0).place == Place { address: 4 }
  core.remove(rule)
  expect_division_to_fault(edit core)
  core.set_register(:r2, 2)
  expect core.run(99).stop == :halted(3) and core.register(:p2) == 3
  expect matches_and_steps(core, rule) == (0, 0)
}

test "a fault in a rule's later step keeps the word" {
  var core = with_counter()
  core.install(Rule.new(Pattern.for_op(:divu), "nop\noriginal"))
  for _ in 0..2 {
    expect "{core.run(99)}" == "divided_by_zero at 0x0004, step 1 of rule 1"
    expect core.register(:p2) == 2
    patch(edit core, "nop")
  }
}

test "a word that's tried again gets no probe that's installed meanwhile, until a jump" {
  var core = with_counter()
  expect_division_to_fault(edit core)
  core.install_probe(counter("", "p3"))
  expect_division_to_fault(edit core)
  expect core.register(:p3) == 0
  core.jump(4)
  expect core.run(99).stop == :divided_by_zero and values(core, [:p2, :p3]) == [3, 1]
}

test "a word that's put back after another was tried there is new again" {
  var core = boot(divides)
  core.install_probe(stock.count_probe(:p2, Pattern.for_op(:divu)))
  expect core.run(99).stop == :divided_by_zero
  patch(edit core, "illegal")
  is_tried = each(false, true)
  if is_tried { expect core.run(99).stop == :illegal_instruction }
  patch(edit core, "divu r1, r1, r2")
  expect core.run(99).stop == :divided_by_zero
  expect core.register(:p2) == if is_tried { 2 } else { 1 }
}

test "a handler can patch the word that faulted" {
  var core = with_counter()
  expect_division_to_fault(edit core)
  core.set_register(:r3, 0x0100_0000)
  core.interrupt(12)
  expect core.run(99).stop == :halted(6) and instructions_and_steps(core) == (5, 11)
  expect core.register(:p2) == 6
}

test "a word that's patched at a pause after its probes has to fault before the patch is seen" {
  var core = with_counter()
  _ = core.run(3)
  patch(edit core, "nop")
  expect_division_to_fault(edit core)
  expect core.run(99).stop == :halted(6)
}
