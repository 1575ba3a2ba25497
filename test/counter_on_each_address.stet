// Puts a counter on each of a loop's 10,000 words. The loop patches itself, so that each of its 500
// laps is decoded again.
import rewriter { Core, RuleCounts, assemble }
import rewriter/stock

const word_count = 10_000
const end_of_lap = """
        lw   r3, r0, 8
        xori r3, r3, 3
        sw   r3, r0, 8
        addi r2, r2, -1
        beq  r2, r0, done
        jalr r0, r0, 8
  done: halt r1
  """

fn main() -> u8 {
  start = Clock.monotonic()
  program = assemble("li r2, 500\n" + "addi r1, r1, 1\n".repeat(word_count) + end_of_lap)
  var core = Core.new(program.bytes, memory_size: 1 << 21)
  ids = List.filled_by(word_count, index => {
    address = u32(8 + 4 * index)
    core.install_probe(stock.count_probe(:p2, stock.everything, first: address, last: address))
  })

  while core.run(100_000).stop == :out_of_steps {
    if Clock.monotonic() - start > 10s {
      Console.print("only {core.counts().steps} steps ran in 10 seconds")
      return 1
    }
  }

  outcome = core.run(1)
  Console.print("{outcome} in {Clock.monotonic() - start}")
  counts = core.counts()
  has_each_run_every_lap =
    ids.all(id => counts.of_rule(id) == RuleCounts { matches: 500, steps: 500, is_probe: true })
  is_exact = counts.instructions == 5_003_002
    and counts.steps == 10_003_002
    and core.register(:p2) == 5_000_000
  if outcome.stop == :halted(5_000_250) and has_each_run_every_lap and is_exact { 0 } else { 1 }
}
