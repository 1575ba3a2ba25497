// Trying a step again after it faults, and what the caller can change in between.

import rewriter { Core, Outcome, Pattern, Place, Probe, Rule, assemble }
import rewriter/stock
import ./helpers {
  boot, instructions_and_steps, matches_and_steps, probe_for, rule_for, store_check, values,
}

// It divides by r2, which starts as 0. The handler at 12 overwrites that word with r3.
const divides = """
  addi r1, r0, 6     ; 0
  divu r1, r1, r2    ; 4
  halt r1            ; 8
  sw   r3, r0, 4     ; 12
  iret               ; 16
  """

// `divides`, with a counter on everything in p2.
fn with_counter() -> Core {
  var core = boot(divides)
  core.install_probe(stock.count_probe(:p2, stock.everything))
  core
}

fn expect_division_to_fault(edit core: Core) {
  expect "{core.run(99)}" == "divided_by_zero at 0x0004" and core.register(:p2) == 2
}

fn patch(edit core: Core, text: Str) { core.write(4, assemble(text).bytes) }

test "a failed check holds the core there, until the caller mends it or jumps" {
  var core = boot("nop\nhalt r0")
  core.install(rule_for("0000 0001", "addi p1, p1, 1\nckne p0, r0, 3"))
  for _ in 0..2 {
    expect "{core.run(9)}" == "check_failed(3) at 0x0000, step 1 of rule 0"
  }

  if each(true, false) { core.set_register(:p0, 1) } else { core.jump(4) }
  expect core.run(9).stop == :halted(0) and core.register(:p1) == 1
}

test "a word that faults is tried again without its probes" {
  var core = boot("divu r1, r1, r2\nhalt r1")
  core.install_probe(stock.count_probe(:p0, stock.everything))
  for _ in 0..2 {
    expect core.run(9) == Outcome { stop: :divided_by_zero, place: Place { address: 0 } }
    expect core.register(:p0) == 1 and core.counts().instructions == 0 and core.counts().steps == 1
  }

  core.set_register(:r2, 1)
  expect core.run(9).stop == :halted(0) and core.register(:p0) == 2
  expect core.counts().instructions == 2 and core.counts().steps == 4
}

test "a word isn't tied to a probe whose first step faults" {
  var core = boot("halt r0")
  id = core.install_probe(probe_for("", "ckne r0, r0, 1"))
  expect "{core.run(9)}" == "check_failed(1) at 0x0000, step 0 of probe 0"
  core.remove(id)
  expect core.run(9).stop == :halted(0) and core.counts().steps == 1
}

test "a word that's patched after it faults is a new instruction, and is counted" {
  var core = with_counter()
  expect_division_to_fault(edit core)
  patch(edit core, "nop")
  expect core.run(99).stop == :halted(6) and instructions_and_steps(core) == (3, 7)
  expect core.register(:p2) == 4
}

test "a patch doesn't escape a probe that the old word didn't match" {
  var core = with_counter()
  core.set_register(:p0, 256)
  core.set_register(:p1, 264)
  core.install_probe(store_check())
  expect_division_to_fault(edit core)
  patch(edit core, "sw r1, r0, 512")
  expect "{core.run(99)}" == "check_failed(7) at 0x0004, step 4 of probe 1"
  expect core.register(:p2) == 3
}

test "an illegal word runs under a rule that's installed at its stop" {
  var core = with_counter()
  patch(edit core, ".word 0x43110000")
  expect "{core.run(99)}" == "illegal_instruction at 0x0004"
  rule = core.install(rule_for("0100 0011", "addi $a, $a, 1"))
  expect core.run(99).stop == :halted(7) and instructions_and_steps(core) == (3, 6)
  expect core.register(:p2) == 3 and matches_and_steps(core, rule) == (1, 1)
}

test "a word that's written back the same doesn't repeat its probes" {
  var core = with_counter()
  for _ in 0..3 { expect_division_to_fault(edit core) }
  patch(edit core, "divu r1, r1, r2")
  core.set_register(:r2, 2)
  expect core.run(99).stop == :halted(3) and instructions_and_steps(core) == (3, 6)
  expect core.register(:p2) == 3
}

test "a word isn't tied to a rule whose first step faults after its probes" {
  var core = with_counter()
  rule = core.install(Rule.new(Pattern.for_op(:divu), "ckne $c, r0, 9\noriginal"))
  expect "{core.run(99)}" == "check_failed(9) at 0x0004, step 0 of rule 1"
  expect core.place == Place { address: 4 } and core.run(0).place == Place { address: 4 }
  core.remove(rule)
  expect_division_to_fault(edit core)
  core.set_register(:r2, 2)
  expect core.run(99).stop == :halted(3) and core.register(:p2) == 3
  expect matches_and_steps(core, rule) == (0, 0)
}

test "a fault in a rule's later step keeps the word" {
  var core = with_counter()
  core.install(Rule.new(Pattern.for_op(:divu), "nop\noriginal"))
  for _ in 0..2 {
    expect "{core.run(99)}" == "divided_by_zero at 0x0004, step 1 of rule 1"
    expect core.register(:p2) == 2
    patch(edit core, "nop")
  }
}

test "a word that's tried again gets no probe that's installed meanwhile, until a jump" {
  var core = with_counter()
  expect_division_to_fault(edit core)
  core.install_probe(stock.count_probe(:p3, stock.everything))
  expect_division_to_fault(edit core)
  expect core.register(:p3) == 0
  core.jump(4)
  expect core.run(99).stop == :divided_by_zero and values(core, [:p2, :p3]) == [3, 1]
}

test "a word that's put back after another was tried there is new again" {
  var core = boot(divides)
  core.install_probe(stock.count_probe(:p2, Pattern.for_op(:divu)))
  expect core.run(99).stop == :divided_by_zero
  patch(edit core, "illegal")
  is_tried = each(false, true)
  if is_tried { expect core.run(99).stop == :illegal_instruction }
  patch(edit core, "divu r1, r1, r2")
  expect core.run(99).stop == :divided_by_zero
  expect core.register(:p2) == if is_tried { 2 } else { 1 }
}

test "a handler can patch the word that faulted" {
  var core = with_counter()
  expect_division_to_fault(edit core)
  core.set_register(:r3, 0x0100_0000)
  core.interrupt(12)
  expect core.run(99).stop == :halted(6) and instructions_and_steps(core) == (5, 11)
  expect core.register(:p2) == 6
}

test "a word that's patched at a pause after its probes has to fault before the patch is seen" {
  var core = with_counter()
  _ = core.run(3)
  patch(edit core, "nop")
  expect_division_to_fault(edit core)
  expect core.run(99).stop == :halted(6)
}

test "a probe that's installed at a fault runs on the next try, if the word had no probes" {
  var core = boot(divides)
  expect "{core.run(99)}" == "divided_by_zero at 0x0004"
  core.install_probe(stock.count_probe(:p3, stock.everything))
  expect "{core.run(99)}" == "divided_by_zero at 0x0004" and core.register(:p3) == 1
  core.set_register(:r2, 2)
  expect core.run(99).stop == :halted(3) and instructions_and_steps(core) == (3, 5)
  expect core.register(:p3) == 2
}

test "a fault in a later probe keeps the word, until a jump" {
  var core = with_counter()
  check = core.install_probe(Probe.new(Pattern.for_op(:divu), "ckne $c, r0, 9"))
  expect "{core.run(99)}" == "check_failed(9) at 0x0004, step 0 of probe 1"
  patch(edit core, "nop")
  core.remove(check)
  expect "{core.run(99)}" == "check_failed(9) at 0x0004, step 0 of probe 1"
  expect core.register(:p2) == 2
  core.jump(4)
  expect core.run(99).stop == :halted(6) and instructions_and_steps(core) == (3, 7)
  expect core.register(:p2) == 4
}

test "a fault in the first probe's first step doesn't keep the word" {
  var core = boot(divides)
  core.install_probe(Probe.new(Pattern.for_op(:divu), "ckne $c, r0, 9"))
  expect "{core.run(99)}" == "check_failed(9) at 0x0004, step 0 of probe 0"
  patch(edit core, "nop")
  expect core.run(99).stop == :halted(6) and instructions_and_steps(core) == (3, 3)
}
