// Letting an instruction past a probe's failed check.

import rewriter { Core, NothingToWaive, Pattern, Place, Probe, Register, Rule, Stop, assemble }
import rewriter/stock
import ./helpers {
  boot, instructions_and_steps, matches_and_steps, probe_for, rule_for, store_check, values,
  with_handler, with_range,
}

fn expect_nothing_to_waive(edit core: Core) {
  before = copy core
  expect core.waive() fails NothingToWaive {}
  expect core.place == before.place and core.counts() == before.counts()
  expect values(core, Register.all) == values(before, Register.all) and core.memory == before.memory
}

test "a waiver lets the stopped store through" {
  var core = with_range()
  check = core.install_probe(store_check())
  expect "{core.run(99)}" == "check_failed(7) at 0x0008, step 4 of probe 0"
  expect instructions_and_steps(core) == (8, 28)

  core.waive()
  expect core.place == Place { address: 8 } and instructions_and_steps(core) == (8, 29)
  expect core.register(:t0) == 264 and core.memory.le32(264) == 0

  expect "{core.run(99)}" == "check_failed(7) at 0x0014, step 4 of probe 0"
  expect core.memory.le32(264) == 264
  core.waive()
  expect core.run(99).stop == :halted(268) and instructions_and_steps(core) == (13, 39)
  expect core.memory.le32(512) == 268 and matches_and_steps(core, check) == (4, 26)
}

test "a waived probe checks the word again the next time round" {
  var core = with_range()
  core.set_register(:p1, 256)
  core.install_probe(store_check())
  for address in [256, 260, 264, 512] {
    expect core.run(99).stop == :check_failed(7) and core.register(:t0) == address
    core.waive()
  }

  expect core.run(99).stop == :halted(268) and core.counts().steps == 33
  expect [256, 260, 264, 512].map(address => core.memory.le32(address) else 0)
    == [256, 260, 264, 268]
}

test "a waiver isn't tied to the address that was checked" {
  var core = boot("addi r1, r0, 512\nsw r1, r1, 0\nhalt r1")
  core.set_register(:p0, 256)
  core.set_register(:p1, 264)
  core.install_probe(store_check())
  expect "{core.run(99)}" == "check_failed(7) at 0x0004, step 4 of probe 0"
  core.waive()
  core.set_register(:r1, 768)
  expect core.run(99).stop == :halted(768) and instructions_and_steps(core) == (3, 8)
  expect core.memory.le32(768) == 768 and core.memory.le32(512) == 0
}

test "a waived word runs under its rule, and its earlier probes don't run again" {
  var core = with_range()
  core.install_probe(stock.count_probe(:p2, stock.stores))
  core.install_probe(store_check())
  core.install(Rule.new(Pattern.for_op(:sw), "addi p5, p5, 1\noriginal"))
  expect core.run(99).stop == :check_failed(7) and values(core, [:p2, :p5]) == [3, 2]
  core.waive()
  expect "{core.place}" == "0x0008, step 0 of rule 2"

  expect core.run(99).stop == :check_failed(7)
  core.waive()
  expect core.run(99).stop == :halted(268) and instructions_and_steps(core) == (13, 47)
  expect values(core, [:p2, :p5]) == [4, 4]
}

test "a waiver doesn't pass over the word's later probes, or their checks" {
  var core = with_range()
  core.install_probe(store_check())
  core.install_probe(stock.count_probe(:p2, stock.stores))
  core.install_probe(Probe.new(stock.stores, "ckne r0, r0, 3", first: 20))
  expect "{core.run(99)}" == "check_failed(7) at 0x0008, step 4 of probe 0"
  core.waive()
  expect "{core.place}" == "0x0008, step 0 of probe 1" and core.register(:p2) == 2

  expect "{core.run(99)}" == "check_failed(7) at 0x0014, step 4 of probe 0"
  core.waive()
  expect "{core.run(99)}" == "check_failed(3) at 0x0014, step 0 of probe 2"
  expect core.memory.le32(512) == 0
  core.waive()
  expect core.run(99).stop == :halted(268) and core.memory.le32(512) == 268
  expect core.register(:p2) == 4
}

test "waiving a first step counts the match, and runs the word that was stopped" {
  var core = with_range()
  id = core.install_probe(Probe.new(stock.stores, "ckne r0, r0, 3\naddi p3, p3, 1", 20, 20))

  // However often the check has failed, it's counted once.
  for _ in 0..each(1, 3) {
    expect "{core.run(99)}" == "check_failed(3) at 0x0014, step 0 of probe 0"
    expect matches_and_steps(core, id) == (0, 0)
  }

  core.remove(id)
  core.write(20, assemble("nop").bytes)
  core.waive()
  expect matches_and_steps(core, id) == (1, 1)
  expect core.run(99).stop == :halted(268) and instructions_and_steps(core) == (13, 14)
  expect core.memory.le32(512) == 268 and core.register(:p3) == 0
}

test "a word that's waived at its first step keeps the probes and the rule that it had" {
  var core = boot("nop\nhalt r0")
  core.install_probe(probe_for("0000 0001", "ckne r0, r0, 3"))
  probe = core.install_probe(stock.count_probe(:p0, Pattern.for_op(:nop)))
  rule = core.install(rule_for("0000 0001", "addi p1, p1, 1"))
  expect core.run(9).stop == :check_failed(3)

  core.remove(probe)
  core.remove(rule)
  core.install_probe(stock.count_probe(:p2, Pattern.for_op(:nop)))
  core.install(rule_for("0000 0001", "addi p3, p3, 1"))
  core.waive()
  expect core.run(9).stop == :halted(0) and values(core, [:p0, :p1, :p2, :p3]) == [1, 1, 0, 0]
}

test "a waiting interrupt is taken before the waived word" {
  var core = with_range()
  check = core.install_probe(store_check())
  expect core.run(99).stop == :check_failed(7)
  if each(true, false) {
    core.interrupt(28)
    core.waive()
  } else {
    core.waive()
    core.interrupt(28)
  }

  expect core.pending_interrupts() == 1
  expect core.run(1).place == Place { address: 8 } and core.memory.le32(264) == 0
  expect "{core.run(99)}" == "check_failed(7) at 0x0014, step 4 of probe 0"
  expect core.memory.le32(264) == 264
  core.waive()
  expect core.run(99).stop == :halted(268) and instructions_and_steps(core) == (14, 40)
  expect matches_and_steps(core, check) == (4, 26)
}

test "a handler's store needs a waiver of its own, and doesn't use up the program's" {
  var core = boot(with_handler)
  core.install_probe(store_check())
  expect "{core.run(99)}" == "check_failed(7) at 0x0004, step 4 of probe 0"
  core.waive()
  core.interrupt(16)
  expect "{core.run(99)}" == "check_failed(7) at 0x001c, step 4 of probe 0"
  core.waive()
  expect core.run(99).stop == :halted(7) and core.memory.le32(300) == 1
}

test "a waiver is refused until a check has failed, and after another waiver, a jump or a run" {
  var core = with_range()
  core.install_probe(store_check())
  expect_nothing_to_waive(edit core)
  expect "{core.run(28)}" == "out_of_steps at 0x0008, step 4 of probe 0"
  expect_nothing_to_waive(edit core)

  expect core.run(99).stop == :check_failed(7)
  match each("waive", "jump", "run") {
    "waive" => core.waive()
    "jump" => core.jump(8)
    else => { _ = core.run(0) }
  }

  expect_nothing_to_waive(edit core)
  expect "{NothingToWaive {}}" == "there's no probe's failed check to waive"
}

test "a rule's check can't be waived" {
  var core = with_range()
  core.install(stock.check_stores(:p0, :p1, code: 7))
  if each(false, true) { core.install_probe(probe_for("", "nop")) }
  expect "{core.run(99)}" == "check_failed(7) at 0x0008, step 2 of rule 0"
  expect_nothing_to_waive(edit core)
}

test "a probe's trap or other fault can't be waived" {
  (step, stop) = each(("trap 9", Stop.trap(9)), ("lw t0, r0, 2", Stop.misaligned(2)))
  var core = with_range()
  core.install_probe(probe_for("0100", step))
  expect core.run(99).stop == stop
  expect_nothing_to_waive(edit core)
}

test "the program's own check can't be waived" {
  var core = boot("ckne r0, r0, 5")
  core.install_probe(probe_for("", "nop"))
  expect "{core.run(99)}" == "check_failed(5) at 0x0000"
  expect_nothing_to_waive(edit core)
}
