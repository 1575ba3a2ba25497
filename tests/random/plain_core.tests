// A slow and obvious processor for comparison.tests to compare the core with. It has no cache,
// fetches and matches every word afresh, and works on names and whole numbers. It shares only
// result types with the real one.

import rewriter { Counts, Expansion, Outcome, Place, RuleCounts, RuleId, Stop }

// The names of the ops, by the high and low four bits of their codes.
pub const names: List<List<Text>> = [
  ["illegal", "nop", "halt", "trap", "iret"],
  ["add", "and", "or", "xor", "sll", "srl", "sra", "slt", "sltu", "sub", "mul", "divu", "remu"],
  ["addi", "andi", "ori", "xori", "slli", "srli", "srai", "slti", "sltui", "lui"],
  ["lbu", "lhu", "lw", "lb", "lh"],
  ["sb", "sh", "sw"],
  ["beq", "bne", "blt", "bge", "bltu", "bgeu"],
  ["jal", "jalr"],
  ["ckeq", "ckne", "cklt", "ckge", "ckltu", "ckgeu"],
]

// A step as it would be written, except that a label is a step's number.
pub data PlainStep {
  op: Text = "original",
  a: Text = "$a",
  b: Text = "$b",
  c: Text = "$c",
  imm: Text = "$imm",
  label: Size? = none,
}

// A probe has the first and last address that it covers, and a rule has none.
pub data PlainRule {
  mask: u32,
  bits: u32,
  steps: List<PlainStep>,
  covers: (u32, u32)? = none,
  is_installed: Bool = true,
}

// A step that a word still has to run, and how a stop there is reported.
pub data Pending { step: PlainStep, place: Place }

pub data PlainCore {
  memory: List<u8>,
  registers: Map<Text, Int> = Map(),
  place: Place = Place { address: 0 },
  // What's left of the word at `place`, once one of its steps has run.
  pending: List<Pending> = [],
  // The word whose probes have run at `place`, if it has any.
  probed: u32? = none,
  rules: List<PlainRule> = [],
  counts: Counts = Counts { instructions: 0, steps: 0, interrupts: 0, rules: [] },
  waiting: List<u32> = [],
  suspended: (Place, List<Pending>, u32?, Map<Text, Int>)? = none,
  halt: Outcome? = none,
  // If a probe's check stopped the last run, that check and all that its word had left.
  failed_check: List<Pending> = [],
}

pub fn PlainCore.install(edit self, rule: PlainRule) {
  @rules.push(rule)
  @counts.rules.push(RuleCounts { matches: 0, steps: 0, is_probe: rule.covers is not none })
}

pub fn PlainCore.jump(edit self, address: u32) {
  (@place, @pending, @probed, @halt, @failed_check) = (Place { address }, [], none, none, [])
}

// Returns whether there was a check to waive.
pub fn PlainCore.waive(edit self) -> Bool {
  check = @failed_check.first() else return false
  @count(check.place)
  @pending = @failed_check.filter(left => left.place.expansion?.rule != check.place.expansion?.rule)
  @place = @pending[0].place
  @failed_check = []
  true
}

pub fn PlainCore.get(self, register: Str) -> Int { @registers.get(register) else 0 }

pub fn PlainCore.set(edit self, register: Str, value: Int) {
  if register != "r0" { @registers[register] = value.floor_mod(1 << 32) }
}

pub fn PlainCore.run(edit self, max_steps: Size) -> Outcome {
  @failed_check = []
  if @halt is some(outcome) { return outcome }
  for _ in 0..max_steps {
    if @suspended is none and not @waiting.is_empty() {
      @suspended = (@place, @pending, @probed, @registers)
      @jump(@waiting.remove(0))
      @counts.interrupts += 1
    }

    if @step() is some(outcome) { return outcome }
  }

  Outcome { stop: :out_of_steps, place: @place }
}

fn PlainCore.step(edit self) -> Outcome? {
  var left = copy @pending
  if left.is_empty() {
    left = @fetch(@place.address) catch stop { return Outcome { stop, place: @place } }
  }

  Pending { step, place } = left.remove(0)
  jump = @perform(step, place.address) catch stop {
    if step.op.starts_with("ck") and place.expansion?.is_probe == true {
      @failed_check = [Pending { step, place }] + left
    }

    // The next try of a word's own first step starts from memory and the table.
    if place.expansion is none
        or place.expansion is some(Expansion { step: 0, is_probe: false, .. }) {
      (@place, @pending) = (Place { address: place.address }, [])
    }

    return Outcome { stop, place }
  }

  @count(place)
  if jump is not none and step.label is some(label) {
    left.remove_range(0, label - (place.expansion?.step else never) - 1)
  }

  if step.label is none and jump is some(address) {
    @jump(u32.wrap(address))
  } else if left.first() is some(next) {
    (@place, @pending) = (next.place, left)
  } else {
    @jump(place.address + 4)
  }

  match step.op {
    "trap" => return Outcome { stop: :trap(u32(number(step.imm))), place }
    "halt" => {
      @jump(place.address)
      @halt = Outcome { stop: :halted(u32(@get(step.a))), place }
    }
    "iret" => {
      (before, pending, probed, saved) = @suspended.take() else never
      (@place, @pending, @probed) = (before, pending, probed)
      @registers.retain((name, _) => name.starts_with("p"))
      for name, value in saved {
        if not name.starts_with("p") { @registers[name] = value }
      }
    }
    else => {}
  }

  @halt
}

fn PlainCore.count(edit self, place: Place) {
  @counts.steps += 1
  if place.expansion is some(e) {
    if e.is_probe { @probed = e.word }
    @counts.rules[Int(e.rule)].steps += 1
    if e.step == 0 { @counts.rules[Int(e.rule)].matches += 1 }
    if e.step == 0 and not e.is_probe { @counts.instructions += 1 }
  } else {
    @counts.instructions += 1
  }
}

// Writes out every step of the word at an address: its probes', and then its rule's or its own.
fn PlainCore.fetch(edit self, address: u32) -> List<Pending> fails Stop {
  word = u32(@load(address, 4))
  if @probed != word { @probed = none }
  matching = List
    .filled_by(@rules.size, id => id)
    .filter(id => @rules[id].is_installed and (word & @rules[id].mask) == @rules[id].bits)
  var ids =
    matching.filter(id => @rules[id].covers is some((first, last)) and first <= address <= last)
  if @probed == word { ids.clear() }
  winner =
    matching.filter(id => @rules[id].covers is none).max_by(id => @rules[id].mask.count_ones())
  if winner is some(id) { ids.push(id) }

  var steps = List<Pending>()
  for id in ids {
    for index, step in @rules[id].steps {
      expansion = Expansion { rule: RuleId(id), word, step: index, is_probe: id != winner }
      steps.push(Pending { step: filled(step, word, address), place: Place { address, expansion } })
    }
  }

  if winner is none {
    steps.push(Pending { step: filled(PlainStep {}, word, address), place: Place { address } })
  }

  steps
}

fn filled(step: PlainStep, word: u32, address: u32) -> PlainStep {
  op = names.get(word / (1 << 28))?.get(word / (1 << 24) % 16) else "illegal"
  blanks = Map<Text, Text>.of_pairs([
    ("original", op),
    ("$a", "r{word / (1 << 20) % 16}"),
    ("$b", "r{word / (1 << 16) % 16}"),
    ("$c", "r{word % 16}"),
    ("$imm", "{signed(word % (1 << 16), 16)}"),
    ("$pc", "{address}"),
    ("$word", "{word}"),
    ("$size", "{size_of(op)}"),
  ])

  [name, a, b, c, imm] =
    [step.op, step.a, step.b, step.c, step.imm].map(text => blanks.get(text) else text) else never
  PlainStep { op: name, a, b, c, imm, label: step.label }
}

table size_of(op: Str) -> Int {
  "lb" or "lbu" or "sb" => 1
  "lh" or "lhu" or "sh" => 2
  "lw" or "sw"          => 4
  else                  => 0
}

// Returns the target, if the step is a jump or a branch that's taken.
fn PlainCore.perform(edit self, step: PlainStep, pc: Int) -> Int? fails Stop {
  (op, a, b, imm) = (step.op, @get(step.a), @get(step.b), number(step.imm))
  address = (b + imm) % (1 << 32)
  match names.find_where(class => class.has(op)) else never {
    0 => {
      if op == "illegal" { fail :illegal_instruction }
      if op == "iret" and @suspended is none { fail :iret_outside_handler }
    }
    1 => @set(step.a, compute(op, b, @get(step.c)))
    2 => @set(step.a, compute(op.trim_suffix("i"), b, imm))
    3 => {
      value = @load(address, size_of(op))
      @set(step.a, if op.ends_with("u") { value } else { signed(value, 8 * size_of(op)) })
    }
    4 => {
      _ = @load(address, size_of(op))
      for i in 0..size_of(op) { @memory[address + i] = u8(a / 256.pow(i) % 256) }
    }
    5 => if holds(op.trim_prefix("b"), a, b) { return pc + 4 * imm }
    6 => {
      @set(step.a, pc + 4)
      return if op == "jal" { pc + 4 * imm } else { address }
    }
    else => if not holds(op.trim_prefix("ck"), a, b) { fail :check_failed(u32(imm)) }
  }

  none
}

fn PlainCore.load(self, address: Int, size: Int) -> Int fails Stop {
  if address % size != 0 { fail :misaligned(u32(address)) }
  if address + size > @memory.size { fail :outside_memory(u32(address)) }
  List.filled_by(size, i => @memory[address + i] * 256.pow(i)).sum()
}

fn compute(op: Str, x: Int, y: Int) -> Int fails Stop {
  if op is "divu" | "remu" and y == 0 { fail :divided_by_zero }
  match op {
    "add" => x + y
    "sub" => x - y
    "mul" => signed(x, 32) * signed(y, 32)
    "divu" => x / y
    "remu" => x % y
    "and" => x & y
    "or" => x | y
    "xor" => x ^ y
    "sll" => x * 2.pow(y % 32)
    "srl" => x / 2.pow(y % 32)
    "sra" => signed(x, 32).floor_div(2.pow(y % 32))
    "lu" => y * 65_536
    else => Int(holds(op.trim_prefix("s"), x, y))
  }
}

fn holds(condition: Str, x: Int, y: Int) -> Bool {
  match condition {
    "eq" => x == y
    "ne" => x != y
    "lt" => signed(x, 32) < signed(y, 32)
    "ge" => signed(x, 32) >= signed(y, 32)
    "ltu" => x < y
    "geu" => x >= y
    else => never
  }
}

fn number(text: Str) -> Int { (text.to_int() else never).floor_mod(1 << 32) }

fn signed(value: Int, bits: Int) -> Int {
  if value >= 2.pow(bits - 1) { value - 2.pow(bits) } else { value }
}
