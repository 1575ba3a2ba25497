// Makes the same random calls on the core and on a plain one, and expects the same of both.

import random { Rng }
import rewriter { Core, NothingToWaive, Probe, Register, Rule, RuleId }
import /src/core { limit_cache }
import ./plain_core { PlainCore, PlainRule }
import ./programs {
  random_address, random_pattern, random_probe_steps, random_program, random_rule_steps,
  random_word,
}

test "it agrees with a plain core, whatever happens between steps" (seed: u64) {
  set_time_limit(120s)
  compare_with_plain_core(seed, origin: 0, spare: 0)
}

test "it agrees with a plain core across 64 KiB, in memory that ends inside a word" (seed: u64) {
  set_time_limit(120s)
  compare_with_plain_core(seed, origin: 0xffe0, spare: 1 + Int(seed % 3))
}

test "it agrees with a plain core while probes come and go too" (seed: u64) {
  set_time_limit(120s)
  compare_with_plain_core(
    seed,
    origin: if seed % 4 == 0 { 0xffe0 } else { 0 },
    spare: 0,
    has_probes: true,
  )
}

test "it agrees with a plain core on waivers, whatever comes before or after them" (seed: u64) {
  set_time_limit(120s)
  compare_with_plain_core(seed, origin: 0, spare: 0, has_probes: true, has_waivers: true)
}

// Runs a random program that's at `origin`, and ends `spare` bytes before memory does.
fn compare_with_plain_core(
  seed: u64,
  origin: u32,
  spare: Size,
  has_probes: Bool = false,
  has_waivers: Bool = false,
) {
  var rng = random.new(seed), image = List.filled(origin, u8(0))
  image.append(random_program(edit rng))
  image.grow_by(spare, 0)
  var core = Core.new(image, image.size), plain = PlainCore { memory: image }
  if rng.chance(0.3) { limit_cache(edit core, capacity: rng.below(12)) }
  core.jump(origin)
  plain.jump(origin)

  for _ in 0..200 {
    change_both(edit rng, edit core, edit plain, origin, has_probes)
    while has_waivers and rng.chance(0.6) {
      waive_both(edit core, edit plain)
      change_both(edit rng, edit core, edit plain, origin, has_probes)
    }

    max_steps = rng.choice([0, 1, 1, 2, 3, 20]) else never
    outcome = core.run(max_steps)
    expect outcome == plain.run(max_steps)
    expect_same_state(core, plain)

    // A jump would end the chance of a waiver.
    jump_chance = if has_waivers and outcome.stop is :check_failed(_) { 0.2 } else { 0.8 }
    if outcome.stop is not :out_of_steps | :trap(_) and rng.chance(jump_chance) {
      address = origin + random_address(edit rng)
      core.jump(address)
      plain.jump(address)
    }
  }
}

fn change_both(
  edit rng: Rng,
  edit core: Core,
  edit plain: PlainCore,
  origin: u32,
  has_probes: Bool,
) {
  address = origin + random_address(edit rng)
  match rng.below(13) {
    0 | 1 => install_rule_in_both(edit rng, edit core, edit plain)
    2 => {
      id = rng.below(plain.rules.size + 1)
      core.remove(RuleId(id)) catch _ { return }
      plain.rules[id].is_installed = false
    }
    3 if plain.waiting.size < 2 => {
      core.interrupt(address)
      plain.waiting.push(address)
    }
    4 | 5 => {
      // Handlers need an iret to run into.
      bytes = (if rng.chance(0.3) { 0x0400_0000 } else { random_word(edit rng) }).le_bytes()
      core.write(address, bytes)
      plain.memory[address..address + 4].copy_from(bytes)
    }
    6 => {
      register = rng.choice(Register.all) else never
      value = u32.wrap(rng.next())
      core.set_register(register, value)
      plain.set(register.name, value)
    }
    7 => {
      // A patch that needn't be aligned, and may cover several words.
      start = address + u32(rng.below(4))
      size = min(rng.below(12), plain.memory.size - start)
      bytes = List.filled_by(size, _ => u8.wrap(rng.next()))
      core.write(start, bytes)
      plain.memory[start..start + size].copy_from(bytes)
    }
    8 | 9 if has_probes => {
      start = address + u32(rng.below(2))
      (first, last) = if rng.chance(0.5) {
        (u32(0), u32.max_value())
      } else {
        (start, start + random_address(edit rng))
      }

      install_probe_in_both(edit rng, edit core, edit plain, first, last)
    }
    10 if has_probes => {
      // The probe that's running, if one is. Otherwise a check that always fails would stay.
      expansion = plain.place.expansion else return
      if not expansion.is_probe or not plain.rules[Int(expansion.rule)].is_installed { return }
      core.remove(expansion.rule)
      plain.rules[Int(expansion.rule)].is_installed = false
    }
    else => {}
  }
}

// Which rules are refused has its own model, in src/pattern_table.tests.
fn install_rule_in_both(edit rng: Rng, edit core: Core, edit plain: PlainCore) {
  pattern = random_pattern(edit rng)
  size = 1 + rng.below(5)
  (steps, text) = random_rule_steps(edit rng, size)
  rule = Rule.new(pattern, text)
  id = core.install(rule) catch _ { return }
  expect Int(id) == plain.rules.size
  plain.install(PlainRule { mask: pattern.mask, bits: pattern.bits, steps })
}

fn install_probe_in_both(
  edit rng: Rng,
  edit core: Core,
  edit plain: PlainCore,
  first: u32,
  last: u32,
) {
  pattern = random_pattern(edit rng)
  size = 1 + rng.below(5)
  (steps, text) = random_probe_steps(edit rng, size)
  id = core.install_probe(Probe.new(pattern, text, first, last))
  expect Int(id) == plain.rules.size
  plain.install(PlainRule { mask: pattern.mask, bits: pattern.bits, steps, covers: (first, last) })
}

fn waive_both(edit core: Core, edit plain: PlainCore) {
  if plain.waive() { core.waive() } else { expect core.waive() fails NothingToWaive {} }
  expect_same_state(core, plain)
}

fn expect_same_state(core: Core, plain: PlainCore) {
  expect core.memory == plain.memory and core.counts() == plain.counts
  expect Register.all.all(register => core.register(register) == plain.get(register.name))
  expect core.pending_interrupts() == plain.waiting.size
  expect core.is_in_handler() == (plain.suspended is not none)
  expect core.place == plain.place
}
