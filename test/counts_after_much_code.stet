// Whatever kind of code has run, and however much, reading the counts should take as long as on a
// core with the same table that has run nothing. Going over that code takes thousands of times as
// long.
import rewriter { Core, assemble }
import rewriter/stock

const word_count = 200_000
const allowed_slowdown = 10

type Watcher = nothing | rule | probe | both

// The best of many batches, since the machine may be busy.
fn time_readings(core: Core, instructions: Int) -> Duration {
  var best = 1h
  for _ in 0..10 {
    start = Clock.monotonic()
    for _ in 0..2000 {
      if core.counts().instructions != instructions { panic("the counts are wrong") }
    }

    best = min(best, Clock.monotonic() - start)
    if best > 1s { break }
  }

  best
}

fn main() -> u8 {
  var status = u8(0)
  for line in ["addi r1, r1, 1", "jal r0, 1", "trap 1"] {
    image = assemble("{line}\n".repeat(word_count) + "halt r0").bytes
    for watcher in Watcher.all {
      var core = Core.new(image, image.size)
      if watcher is :rule | :both { core.install(stock.count_in(:p0, stock.everything)) }
      if watcher is :probe | :both { core.install_probe(stock.count_probe(:p1, stock.everything)) }
      before = time_readings(core, 0)
      while core.run(word_count).stop != :halted(0) {}
      after = time_readings(core, word_count + 1)
      Console.print("{line}, watched by {watcher}: {after} after it ran, and {before} before")
      if after > before * allowed_slowdown + 1ms { status = 1 }
    }
  }

  status
}
