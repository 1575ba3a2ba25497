// Stacks 10,000 checks that always fail on the last word of the largest memory. After the first
// stop it removes them all and overwrites the word, and then waives each of them in turn.
import rewriter { Core, Probe, assemble }
import rewriter/stock

const probe_count = 10_000
const last_word: u32 = 0xffff_fffc

fn main() -> u8 {
  var core = Core.new(assemble("lw r2, r0, -16\nhalt r2").bytes, memory_size: 1 << 32)
  core.write(last_word, assemble("sw r1, r0, -16", origin: last_word).bytes)
  core.set_register(:r1, 42)
  check = Probe.new(stock.stores, "ckne r0, r0, 1\ntrap 2")
  ids = List.filled_by(probe_count, _ => core.install_probe(check))

  core.jump(last_word)
  var outcome = core.run(9)
  for id in ids { core.remove(id) }
  core.write(last_word, assemble("nop").bytes)
  for id in ids {
    if outcome.place.expansion?.rule != id { return 1 }
    core.waive()
    outcome = core.run(9)
  }

  Console.print("{outcome}")
  counts = core.counts()
  has_each_run_once = ids.all(id => counts.of_rule(id).matches == 1)
  is_exact = counts.instructions == 3 and counts.steps == probe_count + 3
  if outcome.stop == :halted(42) and has_each_run_once and is_exact { 0 } else { 1 }
}
