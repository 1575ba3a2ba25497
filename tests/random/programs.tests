// Makes random programs, rules and probes. The programs are tiny and have few registers, so that
// they often loop, overwrite themselves and use each other's results.

import random { Rng }
import rewriter { Pattern }
import ./plain_core { PlainStep, names }

pub const program_words = 16

pub fn random_program(edit rng: Rng) -> List<u8> {
  var image = List<u8>()
  for _ in 0..program_words { image.put_le32(random_word(edit rng)) }
  image
}

pub fn random_address(edit rng: Rng) -> u32 { u32(4 * rng.below(program_words)) }

pub fn random_word(edit rng: Rng) -> u32 {
  if rng.chance(0.03) { return u32.wrap(rng.next()) }
  class = rng.choice([0, 1, 1, 2, 2, 2, 3, 4, 5, 5, 6, 7]) else never
  is_access = class is 3 | 4
  b = if is_access and rng.chance(0.8) { 0 } else { rng.below(4) }
  imm = if is_access and rng.chance(0.8) {
    Int(random_address(edit rng))
  } else {
    rng.between(-4, 4)
  }

  low = if class == 1 { rng.below(4) } else { imm.floor_mod(1 << 16) }
  u32((class << 28) | (rng.below(names[class].size) << 24) | (rng.below(4) << 20) | (b << 16) | low)
}

pub fn random_mask(edit rng: Rng) -> u32 {
  rng.choice([u32(0), 0xe000_0000, 0xf000_0000, 0xff00_0000, 0xf030_0000]) else never
}

pub fn random_pattern(edit rng: Rng) -> Pattern {
  mask = random_mask(edit rng)
  Pattern { mask, bits: random_word(edit rng) & mask }
}

// Returns the steps for a rule, and how they're written.
pub fn random_rule_steps(edit rng: Rng, size: Size) -> (List<PlainStep>, Text) {
  with_labels(List.filled_by(size, index => random_step(edit rng, index, size)))
}

pub fn random_probe_steps(edit rng: Rng, size: Size) -> (List<PlainStep>, Text) {
  with_labels(List.filled_by(size, index => random_probe_step(edit rng, index, size)))
}

fn with_labels(steps: [(PlainStep, Text)]) -> (List<PlainStep>, Text) {
  var text = ""
  for index, (_, line) in steps { text.add("step{index}: {line}\n") }
  (steps.map(step => step.0), "{text}step{steps.size}:")
}

// Returns a step, and how it's written.
fn random_step(edit rng: Rng, index: Size, size: Size) -> (PlainStep, Text) {
  if rng.chance(0.3) { return (PlainStep {}, "original") }
  [a, b, c] = List.filled_by(3, _ => pick(edit rng, "$a $b $c r0 r0 r1 p0 p7 t0 t3")) else never
  imm = pick(edit rng, "$imm $imm $pc $word $size 0 1 4 -1 -2 48 100000")
  if rng.chance(0.1) { return (PlainStep { a, imm }, "original a={a}, imm={imm}") }
  if rng.chance(0.1) { return (PlainStep { b, c }, "original b={b}, c={c}") }

  class = rng.choice([0, 1, 1, 1, 2, 2, 2, 3, 4, 5, 5, 6, 7]) else never
  op = rng.choice(names[class]) else never
  is_skip = (class == 5 or op == "jal") and rng.chance(0.7)
  label = if is_skip { Size.of(index + 1 + rng.below(size - index)) } else { none }
  last = if label is some(target) { "step{target}" } else { imm }
  operands = match op {
    "illegal" | "nop" | "iret" => ""
    "halt" => a
    "trap" => last
    "lui" | "jal" => "{a}, {last}"
    else => "{a}, {b}, {if class == 1 { c } else { last }}"
  }

  (PlainStep { op, a, b, c, imm, label }, "{op} {operands}")
}

fn random_probe_step(edit rng: Rng, index: Size, size: Size) -> (PlainStep, Text) {
  loop {
    (step, line) = random_step(edit rng, index, size)
    class = names.find_where(ops => ops.has(step.op)) else continue
    if class == 4 or step.op is "halt" | "iret" { continue }
    if class is 5 | 6 and step.label is none { continue }
    if class is 1 | 2 | 3 | 6 and step.a is "$a" | "$b" | "$c" | "r1" { continue }
    return (step, line)
  }
}

fn pick(edit rng: Rng, choices: Str) -> Text { rng.choice(choices.words().list()) else never }
