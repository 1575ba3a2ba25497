// What needs to see inside a core. The tests of what a caller sees are in tests/.

import /tests/helpers { boot, rule_for }

// Gives a core a cache so small that a tiny program can fill it.
pub fn limit_cache(edit core: Core, capacity: Size) {
  core.cache = Cache.new(core.memory.size, capacity)
}

test "stepping through an expansion whose rule was removed decodes it only once more" {
  var core = boot("nop")
  id = core.install(rule_for("", "nop\n".repeat(100)))
  _ = core.run(1)
  core.remove(id)
  for _ in 0..99 { _ = core.run(1) }
  expect core.place == Place { address: 4 } and core.cache.micros.size == 102
}
