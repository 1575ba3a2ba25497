import random { Rng }
import ./assembler { assemble }
import ./pattern { Pattern }
import ./plain_core { PlainCore, PlainRule, PlainStep, names }

fn boot(text: Str) -> Core { Core.new(assemble(text).bytes, 1024) }

fn stop_of(text: Str) -> Stop {
  var core = boot(text)
  core.run(1000).stop
}

fn computed(op: Str, left: Int, right: Int) -> Int {
  :halted(value) =
    stop_of("li r1, {left}\nli r2, {right}\n{op} r3, r1, r2\nhalt r3") else panic("it halts")
  i32.wrap(value)
}

test computed {
  "add", 0x7fff_ffff, 1 => -0x8000_0000
  "sub", 3, 5           => -2
  "and", 12, 10         => 8
  "or", 12, 10          => 14
  "xor", 12, 10         => 6
  "sll", 3, 33          => 6
  "srl", -8, 28         => 15
  "sra", -8, 1          => -4
  "slt", -1, 0          => 1
  "sltu", -1, 0         => 0
  "mul", -3, 5          => -15
  "divu", -1, 2         => 0x7fff_ffff
  "remu", 17, 5         => 2
}

test stop_of {
  "addi r0, r0, 5\nhalt r0"             => :halted(0)
  "li r1, 0x180\nsh r1, r0, 64\nlb r2, r0, 64\nhalt r2" => :halted(0xffff_ff80)
  "jal r1, over\ntrap 1\nover: halt r1" => :halted(4)
  "addi r1, r0, 12\njalr r1, r1, 0\ntrap 1\nhalt r1" => :halted(8)
  "top: jal r0, top"                    => :out_of_steps
  "trap 9"                              => :trap(9)
  "ckne r0, r0, 7"                      => :check_failed(7)
  "nop"                                 => :illegal_instruction
  "iret"                                => :iret_outside_handler
  "remu r1, r1, r0"                     => :divided_by_zero
  "lw r1, r0, 2"                        => :misaligned(2)
  "jalr r0, r0, 2"                      => :misaligned(2)
  "sb r1, r0, 1024"                     => :outside_memory(1024)
  "jal r0, -1"                          => :outside_memory(0xffff_fffc)
}

test "li loads any number, however it's written" (high: u16, low: u16) {
  value = (u32(high) << 16) | u32(low)
  for text in ["{value}", "{i32.wrap(value)}", "0x{value.hex(8)}"] {
    expect stop_of("li r1, {text}\nhalt r1") == :halted(value)
  }
}

test "a run can be cut into pieces of any size" {
  var core = boot("addi r1, r0, 10\ntop: add r2, r2, r1\naddi r1, r1, -1\nbne r1, r0, top\nhalt r2")
  piece = each(1..40)
  while core.run(piece).stop == :out_of_steps {}
  expect core.run(piece) == Outcome { stop: :halted(55), place: Place { address: 16 } }
  expect core.counts().steps == 32
}

test "a run goes on after a trap, and tries a fault again" {
  var core = boot("trap 1\ndivu r2, r1, r1\nhalt r2")
  expect "{core.run(9)}" == "trap(1) at 0x0000"
  expect "{core.run(9)}" == "divided_by_zero at 0x0004"
  expect "{core.run(9)}" == "divided_by_zero at 0x0004"
  core.set_register(:r1, 6)
  expect "{core.run(9)}" == "halted(1) at 0x0008"
  expect core.counts().steps == 3
}

test "code that has run is decoded again when the program or the caller changes it" {
  var core = boot("top: addi r1, r1, 1\ntrap 0\naddi r2, r0, 100\nsb r2, r0, 0\njal r0, top")
  _ = core.run(9)
  _ = core.run(9)
  expect core.register(:r1) == 101
  core.write(3, [0x23])
  _ = core.run(9)
  expect core.register(:r1) == 101 ^ 100
}

test "a write replaces code that has run, whichever of its bytes reaches that code" {
  // Only the word at 8 has run, so no other word can be what empties the cache.
  (address, size) = (each(0..16), each(0..12))
  var core = Core.new([], 32)
  core.write(8, assemble("trap 1").bytes)
  core.jump(8)
  expect core.run(1).stop == :trap(1)

  // In any of that word's bytes but the third, this changes how the run stops.
  core.write(u32(address), List.filled(size, u8(2)))
  var fresh = Core.new(core.memory, 32)
  core.jump(8)
  fresh.jump(8)
  expect core.run(1) == fresh.run(1)
}

test "every byte of a fetch, a load or a store has to be in memory" {
  (op, size) =
    each(("lb", 1), ("lbu", 1), ("lh", 2), ("lhu", 2), ("lw", 4), ("sb", 1), ("sh", 2), ("sw", 4))
  spare = each(0..=4)
  var core = Core.new(assemble("{op} r1, r0, 8\nhalt r0").bytes, 8 + spare)
  expect core.run(9).stop == if size <= spare { :halted(0) } else { :outside_memory(8) }
  core.jump(8)
  expect core.run(9).stop == if spare == 4 { :illegal_instruction } else { :outside_memory(8) }
}

test "stepping through an expansion whose rule was removed decodes it only once more" {
  var core = boot("nop")
  id = core.install(Rule.new(Pattern.parse(""), "nop\n".repeat(100)))
  _ = core.run(1)
  core.remove(id)
  for _ in 0..99 { _ = core.run(1) }
  expect core.place == Place { address: 4 } and core.cache.micros.size == 102
}

test "bytes that don't fit in memory are refused" {
  expect Core.new([1, 2, 3], 2) fails OutsideMemory { address: 0, size: 3 }
  var core = Core.new([], 2)
  expect core.write(1, [7, 7]) fails OutsideMemory { address: 1, size: 2 }
  expect core.memory == [0, 0]
}

// The rest of this file runs random programs, mostly to compare the core with plain_core.tests.
// They're tiny and have few registers, so that they often loop, overwrite themselves and use each
// other's results.
const word_count = 16

fn pick(edit rng: Rng, choices: Str) -> Text { rng.choice(choices.words().list()) else never }

fn any_address(edit rng: Rng) -> u32 { u32(4 * rng.below(word_count)) }

fn any_word(edit rng: Rng) -> u32 {
  if rng.chance(0.03) { return u32.wrap(rng.next()) }
  class = rng.choice([0, 1, 1, 2, 2, 2, 3, 4, 5, 5, 6, 7]) else never
  is_access = class is 3 | 4
  b = if is_access and rng.chance(0.8) { 0 } else { rng.below(4) }
  imm = if is_access and rng.chance(0.8) { Int(any_address(edit rng)) } else { rng.between(-4, 4) }
  low = if class == 1 { rng.below(4) } else { imm.floor_mod(1 << 16) }
  u32((class << 28) | (rng.below(names[class].size) << 24) | (rng.below(4) << 20) | (b << 16) | low)
}

// Returns a step, and how it's written.
fn any_step(edit rng: Rng, index: Size, size: Size) -> (PlainStep, Text) {
  if rng.chance(0.3) { return (PlainStep {}, "original") }
  [a, b, c] = List.filled_by(3, _ => pick(edit rng, "$a $b $c r0 r0 r1 p0 p7 t0 t3")) else never
  imm = pick(edit rng, "$imm $imm $pc $word $size 0 1 4 -1 -2 48 100000")
  if rng.chance(0.1) { return (PlainStep { a, imm }, "original a={a}, imm={imm}") }
  if rng.chance(0.1) { return (PlainStep { b, c }, "original b={b}, c={c}") }

  class = rng.choice([0, 1, 1, 1, 2, 2, 2, 3, 4, 5, 5, 6, 7]) else never
  op = rng.choice(names[class]) else never
  is_skip = (class == 5 or op == "jal") and rng.chance(0.7)
  label = if is_skip { Size.of(index + 1 + rng.below(size - index)) } else { none }
  last = if label is some(target) { "step{target}" } else { imm }
  operands = match op {
    "illegal" | "nop" | "iret" => ""
    "halt" => a
    "trap" => last
    "lui" | "jal" => "{a}, {last}"
    else => "{a}, {b}, {if class == 1 { c } else { last }}"
  }

  (PlainStep { op, a, b, c, imm, label }, "{op} {operands}")
}

fn any_probe_step(edit rng: Rng, index: Size, size: Size) -> (PlainStep, Text) {
  loop {
    (step, line) = any_step(edit rng, index, size)
    class = names.find_where(ops => ops.has(step.op)) else continue
    if class == 4 or step.op is "halt" | "iret" { continue }
    if class is 5 | 6 and step.label is none { continue }
    if class is 1 | 2 | 3 | 6 and step.a is "$a" | "$b" | "$c" | "r1" { continue }
    return (step, line)
  }
}

fn any_mask(edit rng: Rng) -> u32 {
  rng.choice([u32(0), 0xe000_0000, 0xf000_0000, 0xff00_0000, 0xf030_0000]) else never
}

// Which rules are refused has its own model, in pattern_table.tests.
fn install_any(edit rng: Rng, edit core: Core, edit plain: PlainCore, covers: (u32, u32)?) {
  mask = any_mask(edit rng)
  bits = any_word(edit rng) & mask
  size = 1 + rng.below(5)
  var steps = List<PlainStep>(), text = ""
  for index in 0..size {
    (step, line) = if covers is none {
      any_step(edit rng, index, size)
    } else {
      any_probe_step(edit rng, index, size)
    }

    steps.push(step)
    text.add("step{index}: {line}\n")
  }

  text.add("step{size}:")
  id = if covers is some((first, last)) {
    core.install_probe(Probe.new(Pattern { mask, bits }, text, first, last))
  } else {
    rule = Rule.new(Pattern { mask, bits }, text)
    core.install(rule) catch _ { return }
  }

  expect Int(id) == plain.rules.size
  plain.install(PlainRule { mask, bits, steps, covers })
}

fn change_both(
  edit rng: Rng,
  edit core: Core,
  edit plain: PlainCore,
  origin: u32,
  has_probes: Bool,
) {
  address = origin + any_address(edit rng)
  match rng.below(13) {
    0 | 1 => install_any(edit rng, edit core, edit plain, covers: none)
    2 => {
      id = rng.below(plain.rules.size + 1)
      core.remove(RuleId(id)) catch _ { return }
      plain.rules[id].is_installed = false
    }
    3 if plain.waiting.size < 2 => {
      core.interrupt(address)
      plain.waiting.push(address)
    }
    4 | 5 => {
      // Handlers need an iret to run into.
      bytes = (if rng.chance(0.3) { 0x0400_0000 } else { any_word(edit rng) }).le_bytes()
      core.write(address, bytes)
      plain.memory[address..address + 4].copy_from(bytes)
    }
    6 => {
      register = rng.choice(Register.all) else never
      value = u32.wrap(rng.next())
      core.set_register(register, value)
      plain.set(register.name, value)
    }
    7 => {
      // A patch that needn't be aligned, and may cover several words.
      start = address + u32(rng.below(4))
      size = min(rng.below(12), plain.memory.size - start)
      bytes = List.filled_by(size, _ => u8.wrap(rng.next()))
      core.write(start, bytes)
      plain.memory[start..start + size].copy_from(bytes)
    }
    8 | 9 if has_probes => {
      first = address + u32(rng.below(2))
      covers = if rng.chance(0.5) {
        (u32(0), u32.max_value())
      } else {
        (first, first + any_address(edit rng))
      }

      install_any(edit rng, edit core, edit plain, covers)
    }
    10 if has_probes => {
      // The probe that's running, if one is. Otherwise a check that always fails would stay.
      expansion = plain.place.expansion else return
      if not expansion.is_probe or not plain.rules[Int(expansion.rule)].is_installed { return }
      core.remove(expansion.rule)
      plain.rules[Int(expansion.rule)].is_installed = false
    }
    else => {}
  }
}

fn waive_both(edit core: Core, edit plain: PlainCore) {
  if plain.waive() { core.waive() } else { expect core.waive() fails NothingToWaive {} }
  expect_same_state(core, plain)
}

fn expect_same_state(core: Core, plain: PlainCore) {
  expect core.memory == plain.memory and core.counts() == plain.counts
  expect Register.all.all(register => core.register(register) == plain.get(register.name))
  expect core.pending_interrupts() == plain.waiting.size
  expect core.is_in_handler() == (plain.suspended is not none)
  expect core.place == plain.place
}

// Runs a random program that's at `origin`, and ends `spare` bytes before memory does.
fn compare_with_plain_core(
  seed: u64,
  origin: u32,
  spare: Size,
  has_probes: Bool = false,
  has_waivers: Bool = false,
) {
  var rng = random.new(seed), image = List.filled(origin, u8(0))
  for _ in 0..word_count { image.put_le32(any_word(edit rng)) }
  image.grow_by(spare, 0)
  var core = Core.new(image, image.size), plain = PlainCore { memory: image }
  if rng.chance(0.3) { core.cache = Cache.new(image.size, capacity: rng.below(12)) }
  core.jump(origin)
  plain.jump(origin)

  for _ in 0..200 {
    change_both(edit rng, edit core, edit plain, origin, has_probes)
    while has_waivers and rng.chance(0.6) {
      waive_both(edit core, edit plain)
      change_both(edit rng, edit core, edit plain, origin, has_probes)
    }

    max_steps = rng.choice([0, 1, 1, 2, 3, 20]) else never
    outcome = core.run(max_steps)
    expect outcome == plain.run(max_steps)
    expect_same_state(core, plain)

    // A jump would end the chance of a waiver.
    jump_chance = if has_waivers and outcome.stop is :check_failed(_) { 0.2 } else { 0.8 }
    if outcome.stop is not :out_of_steps | :trap(_) and rng.chance(jump_chance) {
      address = origin + any_address(edit rng)
      core.jump(address)
      plain.jump(address)
    }
  }
}

test "it agrees with a plain core, whatever happens between steps" (seed: u64) {
  set_time_limit(120s)
  compare_with_plain_core(seed, origin: 0, spare: 0)
}

test "it agrees with a plain core across 64 KiB, in memory that ends inside a word" (seed: u64) {
  set_time_limit(120s)
  compare_with_plain_core(seed, origin: 0xffe0, spare: 1 + Int(seed % 3))
}

test "it agrees with a plain core while probes come and go too" (seed: u64) {
  set_time_limit(120s)
  compare_with_plain_core(
    seed,
    origin: if seed % 4 == 0 { 0xffe0 } else { 0 },
    spare: 0,
    has_probes: true,
  )
}

test "it agrees with a plain core on waivers, whatever comes before or after them" (seed: u64) {
  set_time_limit(120s)
  compare_with_plain_core(seed, origin: 0, spare: 0, has_probes: true, has_waivers: true)
}

// One of the things that a caller might try at a stop. What it is depends only on `rng`.
fn mend(edit rng: Rng, edit core: Core, address: u32) {
  match rng.below(8) {
    0 | 1 => core.write(address, any_word(edit rng).le_bytes()) catch _ {}
    2 | 3 => {
      mask = any_mask(edit rng)
      size = 1 + rng.below(3)
      steps = List.filled_by(size, index => "step{index}: {any_step(edit rng, index, size).1}\n")
      pattern = Pattern { mask, bits: (core.memory.le32(address) else 0) & mask }
      rule = Rule.new(pattern, "{steps.join("")}step{size}:")
      _ = core.install(rule) catch _ {}
    }
    4 => core.remove(RuleId(core.catalog.entries.size - 1 - rng.below(3))) catch _ {}
    5 => core.set_register(Register.all[rng.below(4)], any_address(edit rng))
    6 if not core.is_in_handler() => {
      // A handler that overwrites the word.
      handler = "li r9, {any_word(edit rng)}\nli r10, {address}\nsw r9, r10, 0\niret"
      core.write(4 * word_count, assemble(handler).bytes)
      core.interrupt(4 * word_count)
    }
    else => core.jump(any_address(edit rng))
  }
}

test "probes that only count never change how a run stops, however it's mended" (seed: u64) {
  var rng = random.new(seed), image = List<u8>()
  for _ in 0..word_count { image.put_le32(any_word(edit rng)) }
  var counted = Core.new(image, 128)
  counters = List.filled_by(1 + rng.below(3), _ => {
    mask = any_mask(edit rng)
    pattern = Pattern { mask, bits: any_word(edit rng) & mask }
    counted.install_probe(Probe.new(pattern, "addi p3, p3, 1"))
  })

  var alone = copy counted
  for id in counters { alone.remove(id) }
  for _ in 0..100 {
    // A pause would find the two at different words, so a run that doesn't stop isn't made.
    var trial = copy alone
    if trial.run(50).stop != :out_of_steps {
      expect counted.run(1000) == alone.run(50)
      expect counted.place == alone.place and counted.memory == alone.memory
      expect Register.all.all(name => name == :p3 or counted.register(name) == alone.register(name))
      expect counted.counts().instructions == alone.counts().instructions
    }

    var same = copy rng
    mend(edit same, edit counted, alone.place.address)
    mend(edit rng, edit alone, alone.place.address)
  }
}
