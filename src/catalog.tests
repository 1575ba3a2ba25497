import random { Rng }
import ./pattern { Pattern }

// An address near one that ranges often begin or end at, or now and then any address.
fn any_address(edit rng: Rng) -> u32 {
  if rng.chance(0.2) { return u32.wrap(rng.next()) }
  landmark = rng.choice([0, 64, 0x1_0000, 0x8000_0000, 0x9234_5678]) else never
  u32.wrap(landmark + rng.between(-9, 9))
}

test "a word gets the probes that cover and match it, oldest first, among many" (seed: u64) {
  var rng = random.new(seed), catalog = Catalog.new(), installed = List<(RuleId, Probe)>()
  for _ in 0..5 * few_probes {
    if not installed.is_empty() and rng.chance(0.25) {
      (id, _) = installed.remove(rng.below(installed.size))
      expect catalog.remove_probe(id)
    } else {
      (one, other) = (any_address(edit rng), any_address(edit rng))
      pattern = Pattern { mask: 1, bits: u32(rng.below(2)) }
      probe = Probe.new(pattern, "nop", min(one, other), max(one, other))
      installed.push((catalog.next_id(), probe))
      catalog.add(:probe(probe))
    }

    for word in u32(0)..2 {
      address = any_address(edit rng)
      expected = installed.filter(((_, probe)) => {
        probe.first <= address <= probe.last and probe.pattern.bits == word
      })

      expect catalog.watchers(address, word) == expected.map(pair => pair.0)
    }
  }
}
