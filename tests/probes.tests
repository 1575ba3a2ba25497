// Which probes a word gets, and the order that they run in.

import rewriter { Expansion, Pattern, Place, Probe, Rule, RuleCounts, RuleId }
import rewriter/stock
import ./helpers { boot, fill, instructions_and_steps, probe_for, rule_for, stacked, values }

test "probes stack with each other and with a rule, however the run is cut up" {
  var core = stacked()
  piece = each(1..=42)
  while core.run(piece).stop == :out_of_steps {}
  expect core.run(1).stop == :halted(268) and values(core, [:p2, :p3, :p4, :p5]) == [13, 8, 4, 4]

  totals = core.counts()
  (probe, rule) = (totals.of_rule(RuleId(0)), totals.of_rule(RuleId(4)))
  expect (totals.instructions, totals.steps, totals.overhead()) == (13, 42, 29)
  expect (probe.matches, probe.steps, probe.overhead()) == (13, 13, 13)
  expect (rule.matches, rule.steps, rule.overhead()) == (4, 8, 4)
  expect totals.rules.sum(each_one => each_one.overhead()) == 29
}

test "probes run oldest first, and before the rule" {
  var core = boot(fill)
  core.install(rule_for("0000 0010", "addi p0, p0, 10\noriginal"))
  first = core.install_probe(stock.count_probe(:p0, Pattern.for_op(:halt)))
  core.install_probe(probe_for("0000 0010", "slli p0, p0, 1"))
  is_moved = each(false, true)
  if is_moved {
    core.remove(first)
    expect core.remove(first) fails :not_installed
    expect core.install_probe(stock.count_probe(:p0, Pattern.for_op(:halt))) == RuleId(3)
  }

  expect core.run(99).stop == :halted(268) and core.register(:p0) == if is_moved { 11 } else { 12 }
}

test "a probe can trap to log a store, and the run goes on" {
  var core = boot(fill)
  core.set_register(:p1, 264)
  id = core.install_probe(probe_for("0100", "addi t0, $b, $imm\nbltu t0, p1, ok\ntrap 9\nok:"))
  expect "{core.run(99)}" == "trap(9) at 0x0008, step 2 of probe 0"
  expect core.register(:t0) == 264 and core.memory.le32(264) == 0
  expect "{core.run(99)}" == "trap(9) at 0x0014, step 2 of probe 0"
  expect core.register(:t0) == 512 and core.memory.le32(512) == 0
  expect core.run(99).stop == :halted(268)
  for (address, word) in [(256, 256), (260, 260), (264, 264), (512, 268)] {
    expect core.memory.le32(address) == u32(word)
  }

  expect core.counts().instructions == 13 and core.counts().steps == 23
  expect core.counts().of_rule(id) == RuleCounts { matches: 4, steps: 10, is_probe: true }
}

test "a word keeps its probes and its rule, whatever changes once its first step has run" {
  var core = boot(fill)
  core.install_probe(stock.count_probe(:p0, stock.stores))
  second = core.install_probe(stock.count_probe(:p1, stock.stores))
  expect "{core.run(3)}" == "out_of_steps at 0x0008, step 0 of probe 1"
  expect core.place.expansion
    == Expansion { rule: second, word: 0x4211_0000, step: 0, is_probe: true }

  core.remove(second)
  core.install_probe(stock.count_probe(:p2, stock.stores))
  core.install(rule_for("0100", "nop"))
  expect core.run(99).stop == :halted(268) and core.counts().steps == 21
  expect values(core, [:p0, :p1, :p2]) == [4, 1, 3] and core.memory.le32(256) == 256
  expect [260, 264, 512].all(address => core.memory.le32(address) == 0)
}

test "a bare word that's overwritten after its probe still runs as it was" {
  var core = boot("addi r1, r1, 5\nhalt r1\nsw r0, r0, 0\niret")
  core.install_probe(stock.count_probe(:p0, Pattern.parse("0010")))
  expect core.run(1).place == Place { address: 0 }
  if each(true, false) { core.interrupt(8) } else { core.write(0, [0, 0, 0, 0]) }
  expect core.run(9).stop == :halted(5) and core.memory.le32(0) == 0 and core.register(:p0) == 1
}

test "a rule keeps its own step numbers after probes, and a jump starts the word again" {
  var core = boot("nop")
  core.install_probe(stock.count_probe(:p0, stock.everything))
  core.install(rule_for("", "ckne r0, r0, 1"))
  expect "{core.run(1)}" == "out_of_steps at 0x0000, step 0 of rule 1"
  expect "{core.run(9)}" == "check_failed(1) at 0x0000, step 0 of rule 1"
  core.jump(0)
  expect core.run(9).stop == :check_failed(1) and core.register(:p0) == 2
  expect core.counts().instructions == 0 and core.counts().of_rule(RuleId(1)).matches == 0
}

test "a probe covers the words whose addresses are from its first to its last" {
  (first, length) = (each(0..14), each(0..14))
  var core = boot("nop\nnop\nnop\nhalt r0")
  id = core.install_probe(Probe.new(Pattern.parse(""), "nop", u32(first), u32(first + length)))
  expect core.run(9).stop == :halted(0)
  expect core.counts().of_rule(id).matches
    == [0, 4, 8, 12].count(address => first <= address <= first + length)
}

test "forty probes on different addresses keep their order, as the oldest are removed" {
  var core = boot("halt r0")
  ids = List.filled_by(40, i => {
    core.install_probe(Probe.new(stock.everything, "trap {i}", first: 0, last: u32(4 * i)))
  })

  for code in u32(0)..40 { expect core.run(99).stop == :trap(code) }
  expect core.run(99).stop == :halted(0)

  for id in ids[..8] { core.remove(id) }
  core.jump(0)
  for code in u32(8)..40 { expect core.run(99).stop == :trap(code) }
  expect core.run(99).stop == :halted(0) and instructions_and_steps(core) == (2, 74)
}

test "the t registers aren't cleared after a probe, or after an expansion" {
  var core = boot("nop\nhalt r1")
  probe = core.install_probe(Probe.new(Pattern.for_op(:nop), "li t0, 5"))
  core.install(Rule.new(Pattern.for_op(:nop), "add r1, r1, t0"))
  expect core.run(9).stop == :halted(5)
  core.remove(probe)
  core.jump(0)
  expect core.run(9).stop == :halted(10)
}
