// Stacks 10,000 probes on the last word of the largest memory. It steps through the first thousand,
// removes them all, and interrupts, so that the rest have to run from a lineup that's decoded
// again.
import rewriter { Core, assemble }
import rewriter/stock

const probe_count = 10_000
const last_word: u32 = 0xffff_fffc

fn main() -> u8 {
  var core = Core.new(assemble("lw r2, r0, -16\nhalt r2\niret").bytes, memory_size: 1 << 32)
  core.write(last_word, assemble("sw r1, r0, -16", origin: last_word).bytes)
  core.set_register(:r1, 42)
  core.set_register(:p1, 0xffff_fff4)
  core.install_probe(stock.range_probe(:p0, :p1, code: 1, pattern: stock.everything))
  counter = stock.count_probe(:p2, stock.everything, first: last_word)
  ids = List.filled_by(probe_count, _ => core.install_probe(counter))

  core.jump(last_word)
  for _ in 0..1000 { _ = core.run(1) }
  for id in ids { core.remove(id) }
  core.interrupt(8)
  outcome = core.run(2 * probe_count)
  Console.print("{outcome}")

  counts = core.counts()
  has_each_run_once = ids.all(id => counts.of_rule(id).matches == 1)
  is_exact = core.register(:p2) == probe_count and counts.instructions == 4
  if outcome.stop == :halted(42) and has_each_run_once and is_exact { 0 } else { 1 }
}
