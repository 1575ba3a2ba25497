// Rules and probes are both made of steps. A step is an instruction with blanks, which are filled
// in from the matched word.

import ./isa { Instruction, Op, Register }
import ./syntax { Source, Statement, SyntaxError }

// A register that a step names, or one of the matched word's.
pub type Operand = named(Register) | a | b | c

// A number that a step gives, or one of the matched word's.
type Value = number(u32) | imm | pc | word | size

// The defaults give the matched instruction itself.
pub type Step {
  pub readonly op: Op? = none,
  pub readonly a: Operand = :a,
  b: Operand = :b,
  c: Operand = :c,
  imm: Value = :imm,
  // If a branch or a jal has this, it goes to that step, and not to an address in the program.
  pub readonly skips_to: Size? = none,
}

// The steps of a word that has probes, but no rule.
pub const bare: List<Step> = [Step {}]

// A skip only goes forward, and at most to the end, so every expansion finishes.
pub type Steps = List<Step>
  where not it.is_empty(),
    every index, step in it {
      if step.skips_to is some(target) { index < target <= it.size }
    }

// What a list of steps is for, in the words of its errors.
pub table Owner | if_empty: Str {
  rule          | "a rule needs a step, so use `nop` to drop an instruction"
  probe         | "a probe needs a step"
}

// Assembles steps, which are written as README.md describes. `objection_to` says why the owner
// can't have a step, if it can't.
pub fn read_steps(text: Str, owner: Owner, objection_to: fn(Step) -> Str?) -> Steps
    fails SyntaxError {
  source = syntax.parse(text)
  if source.statements.is_empty() { fail SyntaxError { line: 1, message: owner.if_empty } }

  var steps = List<Step>()
  for index, statement in source.statements {
    step = read_step(statement, source)
    if objection_to(step) is some(reason) { fail statement.error(reason) }
    if step.skips_to is some(target) and target <= index {
      fail statement.error("a {owner.name} can only skip forward")
    }

    steps.push(step)
  }

  steps
}

fn read_step(statement: Statement, source: Source) -> Step fails SyntaxError {
  if statement.name == "original" { return read_original(statement) }

  // A step's number can have all 32 bits, so li is just an addi.
  op = if statement.name == "li" { Op.addi } else { statement.op() }
  operands = statement.operands_for(if statement.name == "li" { :a_imm } else { op.form })
  skips_to = if op.has_target() and source.labels.get(operands.imm) is some(index) {
    some(index)
  } else {
    none
  }

  Step {
    op,
    a: read_operand(statement, operands.a),
    b: read_operand(statement, operands.b),
    c: read_operand(statement, operands.c),
    imm: if skips_to is none { read_value(statement, operands.imm) } else { :number(0) },
    skips_to,
  }
}

// `original b=t0, imm=0` is the matched instruction with those fields changed.
fn read_original(statement: Statement) -> Step fails SyntaxError {
  var step = Step {}, changed = Set<Text>()
  for change in statement.operands {
    (before, after) = change.cut('=')
    field = before.trim()
    match (field, after) {
      ("a", some(text)) => step.a = read_operand(statement, text.trim())
      ("b", some(text)) => step.b = read_operand(statement, text.trim())
      ("c", some(text)) => step.c = read_operand(statement, text.trim())
      ("imm", some(text)) => step.imm = read_value(statement, text.trim())
      else => fail statement.error("`{change}` doesn't set a, b, c or imm")
    }

    if changed.has(field) { fail statement.error("{field} is set twice") }
    changed.add(field)
  }

  step
}

fn read_operand(statement: Statement, text: Str) -> Operand fails SyntaxError {
  match text {
    "$a" => :a
    "$b" => :b
    "$c" => :c
    else => :named(statement.register(text))
  }
}

fn read_value(statement: Statement, text: Str) -> Value fails SyntaxError {
  match text {
    "$imm" => :imm
    "$pc" => :pc
    "$word" => :word
    "$size" => :size
    else => :number(statement.number(text))
  }
}

// The result is a decoded instruction and not a word, so no pattern can be tried on it.
pub fn Step.fill(self, word: u32, address: u32) -> Instruction {
  spec original = isa.decode(word)

  claim result.op == (@op else original.op)
  claim @a.means(result.a, original)
    and @b.means(result.b, original)
    and @c.means(result.c, original)
  claim if @imm is :number(number) { result.imm == number }
  claim if @imm == :imm { result.imm == original.imm }
  claim if @imm == :pc { result.imm == address }
  claim if @imm == :word { result.imm == word }
  claim if @imm == :size { result.imm == original.op.size }

  matched = isa.decode(word)
  Instruction {
    op: @op else matched.op,
    a: @a.fill(matched),
    b: @b.fill(matched),
    c: @c.fill(matched),
    imm: match @imm {
      :number(number) => number
      :imm => matched.imm
      :pc => address
      :word => word
      :size => matched.op.size
    },
  }
}

spec fn Operand.means(self, register: Register, original: Instruction) -> Bool {
  self == :named(register)
    or (self == :a and register == original.a)
    or (self == :b and register == original.b)
    or (self == :c and register == original.c)
}

fn Operand.fill(self, matched: Instruction) -> Register {
  match self {
    :named(register) => register
    :a => matched.a
    :b => matched.b
    :c => matched.c
  }
}
