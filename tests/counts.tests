// What `counts` says of a run.

import rewriter { RuleCounts }
import rewriter/stock
import ./helpers { boot, rule_for }

const three_stores = """
        addi r1, r0, 3
  top:  sb r1, r1, 100
        addi r1, r1, -1
        bne r1, r0, top
        halt r1
  """

test "counts and overhead are exact, however the run is cut up" {
  var core = boot(three_stores)
  stores = core.install(rule_for("0100", "addi p0, p0, 1\noriginal\nnop"))
  branches = core.install(rule_for("0101", "original\naddi p1, p1, 1"))
  piece = each(1..20)
  while core.run(piece).stop == :out_of_steps {}

  totals = core.counts()
  expect totals.instructions == 11 and totals.steps == 18 and totals.overhead() == 7
  expect totals.of_rule(stores) == RuleCounts { matches: 3, steps: 9 }
  expect totals.of_rule(branches).matches == 3 and totals.of_rule(branches).overhead() == 1
  core.remove(stores)
  expect core.counts() == totals
}

test "counts that were taken before a rule was installed have nothing for it" {
  var core = boot(three_stores)
  _ = core.run(3)
  before = core.counts()
  stores = core.install(rule_for("0100", "nop\noriginal"))
  expect core.run(99).stop == :halted(0)
  expect core.counts().of_rule(stores) == RuleCounts { matches: 2, steps: 4 }
  expect before.of_rule(stores) == RuleCounts { matches: 0, steps: 0 }
}

test "a step that faults isn't counted" {
  var core = boot("nop")
  core.install(rule_for("", "nop\nckne r0, r0, 1"))
  for _ in 0..3 { _ = core.run(9) }
  expect core.counts().steps == 1 and core.counts().instructions == 1
}

test "a counter's register wraps, and its probe's matches don't" {
  var core = boot("nop\nnop\nhalt r0")
  core.set_register(:p2, 0xffff_ffff)
  id = core.install_probe(stock.count_probe(:p2, stock.everything))
  expect core.run(9).stop == :halted(0)
  expect core.register(:p2) == 2 and core.counts().of_rule(id).matches == 3
}
