// Interrupts, which may come in the middle of an expansion.

import ./helpers { boot, rule_for, stacked, values, with_handler }

test "an interrupt at any step leaves the expansion to resume at exactly the next" {
  var core = boot(with_handler)
  core.install(rule_for("0100", "addi t0, $b, $imm\naddi p0, p0, 1\noriginal b=t0, imm=0\nnop"))
  _ = core.run(each(0..7))
  before = core.place
  core.interrupt(16)
  expect core.run(8).place == before and not core.is_in_handler()

  expect core.run(99).stop == :halted(7)
  expect core.memory.le32(300) == 1 and core.register(:p0) == 2
  expect core.counts().steps == 15 and core.counts().interrupts == 1
}

test "interrupts that arrive during a handler wait their turn, and none is lost" {
  var core = boot("halt r0\ntrap 1\niret\ntrap 2\niret")
  core.interrupt(12)
  expect core.run(9).stop == :trap(2)
  core.interrupt(4)
  core.interrupt(12)
  expect core.is_in_handler() and core.pending_interrupts() == 2
  expect core.run(9).stop == :trap(1)
  expect core.run(9).stop == :trap(2)
  expect core.run(9).stop == :halted(0)

  // A halted core doesn't take one.
  core.interrupt(4)
  expect core.run(9).stop == :halted(0) and core.pending_interrupts() == 1
}

test "a handler that overwrites the interrupted word doesn't change its expansion" {
  var core = boot("addi r1, r1, 5\nhalt r1\nsw r0, r0, 0\niret")
  core.install(rule_for("0010", "original\noriginal"))
  _ = core.run(1)
  core.interrupt(8)
  expect core.run(9).stop == :halted(10) and core.memory.le32(0) == 0
}

test "an interrupt at any step loses no probe and repeats none" {
  var core = stacked()
  _ = core.run(each(0..=41))
  core.interrupt(28)
  expect core.run(99).stop == :halted(268) and values(core, [:p2, :p3, :p4, :p5]) == [14, 8, 5, 4]
  expect core.counts().instructions == 14 and core.counts().steps == 45
}

test "a handler that faults hasn't ended, even after a jump" {
  var core = boot("addi r1, r1, 1\nhalt r1\nillegal\ntrap 5")
  core.interrupt(8)
  expect "{core.run(9)}" == "illegal_instruction at 0x0008"
  core.jump(0)
  core.interrupt(12)
  expect core.run(9).stop == :halted(1)
  expect core.is_in_handler() and core.pending_interrupts() == 1
}
