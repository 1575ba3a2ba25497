// Logs 50,000 stores after 100,000 words of start-up code, and reads the counts at each.
import rewriter { Core, Probe, assemble }
import rewriter/stock

const memory_size = 1 << 21
const start_up_size = 100_000
const store_loop = "li r3, 0x100000\nagain: sw r1, r3, 0\njal r0, again"

fn main() -> u8 {
  start = Clock.monotonic()
  program = assemble("addi r1, r1, 1\n".repeat(start_up_size) + store_loop)
  var core = Core.new(program.bytes, memory_size)
  core.set_register(:p1, memory_size)
  core.install_probe(stock.range_probe(:p0, :p1, code: 7, pattern: stock.everything))
  logger = core.install_probe(Probe.new(stock.stores, "trap 1"))

  for stop in 1..=50_000 {
    if core.run(1_000_000).stop != :trap(1) { return 1 }
    counts = core.counts()
    if counts.instructions != start_up_size + 2 * stop { return 1 }
    if counts.of_rule(logger).matches != stop { return 1 }
    if Clock.monotonic() - start > 10s {
      Console.print("only {stop} stops were read in 10 seconds")
      return 1
    }
  }

  Console.print("{core.counts().steps} steps in {Clock.monotonic() - start}")
  if core.counts().steps == 950_002 { 0 } else { 1 }
}
