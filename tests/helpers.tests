// The programs and helpers that tests of several subjects share.

import rewriter { Core, Pattern, Probe, Register, Rule, RuleId, assemble }
import rewriter/stock

// Alone, this halts with 268 after 13 instructions.
pub const fill = """
        addi r1, r0, 256    ; 0
        addi r2, r0, 268    ; 4
  fill: sw   r1, r1, 0      ; 8
        addi r1, r1, 4      ; 12
        bltu r1, r2, fill   ; 16
        sw   r2, r0, 512    ; 20
        halt r1             ; 24
        iret                ; 28
  """

// The handler spoils every register that the main code uses, and its store is expanded too.
pub const with_handler = """
           addi r1, r0, 7
           sw r1, r0, 200
           lw r2, r0, 200
           halt r2
  handler: lw r1, r0, 300
           addi r1, r1, 1
           addi r2, r0, -1
           sw r1, r0, 300
           iret
  """

pub fn boot(text: Str) -> Core { Core.new(assemble(text).bytes, 1024) }

// `fill`, with the range from 256 up to 264 in p0 and p1.
pub fn with_range() -> Core {
  var core = boot(fill)
  core.set_register(:p0, 256)
  core.set_register(:p1, 264)
  core
}

// Four probes that overlap, and a rule, with the ids 0 to 4.
pub fn stacked() -> Core {
  var core = boot(fill)
  core.install_probe(stock.count_probe(:p2, stock.everything))
  core.install_probe(stock.count_probe(:p3, stock.stores))
  core.install_probe(stock.count_probe(:p3, stock.stores))
  core.install_probe(stock.count_probe(:p4, Pattern.parse("xxxx xxxx xxxx 0000")))
  core.install(rule_for("0100 0010", "addi p5, p5, 1\noriginal"))
  core
}

pub fn rule_for(bits: Str, replacement: Str) -> Rule { Rule.new(Pattern.parse(bits), replacement) }

pub fn probe_for(bits: Str, steps: Str) -> Probe { Probe.new(Pattern.parse(bits), steps) }

pub fn store_check() -> Probe { stock.range_probe(:p0, :p1, code: 7, pattern: stock.stores) }

pub fn values(core: Core, registers: [Register]) -> List<u32> {
  registers.map(register => core.register(register))
}

pub fn instructions_and_steps(core: Core) -> (Int, Int) {
  (core.counts().instructions, core.counts().steps)
}

pub fn matches_and_steps(core: Core, id: RuleId) -> (Int, Int) {
  counts = core.counts().of_rule(id)
  (counts.matches, counts.steps)
}
