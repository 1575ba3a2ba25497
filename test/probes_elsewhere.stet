// However probes are laid out, those that cover only other addresses should add little to the time
// that a word takes to decode. Trying each of these on each word takes hundreds of times as long.
import random { Rng }
import rewriter { Core, assemble }
import rewriter/stock

const probe_count = 20_000
const allowed_slowdown = 10

// The code's first and last address.
const bottom = 0x10_1234
const top = bottom + 4 * 1000

type Layout = single | same_below | same_above | nested | drawn | between_words | removed

fn range_for(layout: Layout, index: Int, edit rng: Rng) -> (Int, Int) {
  is_below = index % 2 == 0
  (low, high) = if is_below { (0, bottom - 1) } else { (top + 1, 0xffff_ffff) }
  match layout {
    :single => if is_below { (high - index, high - index) } else { (low + index, low + index) }
    :same_below => (5, bottom - 1)
    :same_above => (top + 1, 0xffff_fff0)
    :nested => if is_below { (high - index, high) } else { (low, low + index) }
    :drawn => {
      first = low + rng.below(high - low)
      (first, first + rng.below(high - first))
    }
    :between_words => (bottom + 4 * (index % 1000) + 1, bottom + 4 * (index % 1000) + 3)
    :removed => (bottom - index, top + index)
  }
}

// The best of many laps, since the machine may be busy. Each patch empties the cache.
fn time_a_lap(edit core: Core) -> Duration {
  var best = 1h
  for lap in 0..20 {
    core.write(bottom, assemble("addi r1, r0, {lap}").bytes)
    core.jump(bottom)
    start = Clock.monotonic()
    if core.run(2001).stop != :halted(u32(lap + 999)) { panic("the lap went wrong") }
    best = min(best, Clock.monotonic() - start)
  }

  best
}

fn main() -> u8 {
  var alone = Core.new([], memory_size: 1 << 21), rng = random.new(1), status = u8(0)
  alone.write(bottom, assemble("addi r1, r1, 1\n".repeat(1000) + "halt r1").bytes)
  alone.install_probe(stock.count_probe(:p2, stock.everything, bottom, top - 4))
  for layout in Layout.all {
    var core = copy alone
    for index in 0..probe_count {
      (first, last) = range_for(layout, index, edit rng)
      id = core.install_probe(stock.count_probe(:p3, stock.everything, u32(first), u32(last)))
      if layout == :removed { core.remove(id) }
    }

    (without, with_probes) = (time_a_lap(edit alone), time_a_lap(edit core))
    Console.print("{layout}: {with_probes} a lap, and {without} without")
    if with_probes > without * allowed_slowdown or core.register(:p3) != 0 { status = 1 }
  }

  status
}
