// Runs checked code at the very top of the largest memory, where the next address wraps to 0.
import rewriter { Core, assemble }
import rewriter/stock

fn main() -> u8 {
  var core = Core.new(assemble("lw r2, r0, -16\nhalt r2").bytes, memory_size: 1 << 32)
  core.write(0xffff_fff8, assemble("addi r1, r0, 42\nsw r1, r0, -16", origin: 0xffff_fff8).bytes)
  core.set_register(:p1, 0xffff_fff4)
  core.install(stock.check_stores(:p0, :p1, code: 1))
  core.jump(0xffff_fff8)
  outcome = core.run(100)
  Console.print("{outcome}")
  if outcome.stop == :halted(42) and core.counts().steps == 10 { 0 } else { 1 }
}
