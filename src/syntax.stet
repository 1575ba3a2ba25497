// Splits assembly code into labels and statements. A line is `label: name x, y, z ; comment`, and
// any of those parts may be missing.

import ./isa { Form, Op, Register }

// Lines count from 1.
pub data SyntaxError { line: Int, message: Text }

SyntaxError is Shown {
  fn text(self) -> Text { "line {@line}: {@message}" }
}

pub data Statement { line: Int, name: Str, operands: List<Str> }

// Each label has the index of the statement that follows it, which may be one past the last.
pub data Source { statements: List<Statement>, labels: Map<Text, Size> }

pub fn parse(text: Str) -> Source fails SyntaxError {
  var statements = List<Statement>(), labels = Map<Text, Size>()
  for index, whole_line in text.lines() {
    line = index + 1
    (code, _) = whole_line.cut(';')
    (before, after) = code.cut(':')
    if after is not none {
      label = before.trim()
      if not is_label(label) {
        fail SyntaxError { line, message: "`{label}` can't be a label" }
      }

      if labels.has(label) {
        fail SyntaxError { line, message: "`{label}` is already a label" }
      }

      labels[label] = statements.size
    }

    body = (after else before).trim()
    name = body.words().first() else continue
    rest = body.trim_prefix(name).trim()
    var operands = List<Str>()
    if not rest.is_empty() {
      for operand in rest.split(',') { operands.push(operand.trim()) }
    }

    statements.push(Statement { line, name, operands })
  }

  Source { statements, labels }
}

pub fn is_label(text: Str) -> Bool {
  first = text.get(0) else return false
  not first.is_digit() and text.bytes.all(b => b.is_letter() or b.is_digit() or b == '_')
}

pub fn Statement.error(self, message: Str) -> SyntaxError { SyntaxError { line: @line, message } }

pub fn Statement.op(self) -> Op fails SyntaxError {
  // Four ops have "bit" before their names only because `and` and `or` are reserved in Stet.
  Op.all.first_where(op => op.name.trim_prefix("bit") == @name)
    else fail @error("`{@name}` isn't an instruction")
}

// An instruction's operands as they were written, by the field that each one fills.
pub data Operands { a: Str = "r0", b: Str = "r0", c: Str = "r0", imm: Str = "0" }

pub fn Statement.operands_for(self, form: Form) -> Operands fails SyntaxError {
  match (form, @operands[..]) {
    (:bare, []) => Operands {}
    (:a, [a]) => Operands { a }
    (:imm, [imm]) => Operands { imm }
    (:a_imm | :a_target, [a, imm]) => Operands { a, imm }
    (:a_b_c, [a, b, c]) => Operands { a, b, c }
    (:a_b_imm | :a_b_target, [a, b, imm]) => Operands { a, b, imm }
    else => fail @error("`{@name}` takes {describe(form)}")
  }
}

table describe(form: Form) -> Str {
  :bare       => "no operands"
  :a          => "a register"
  :imm        => "a number"
  :a_imm      => "a register and a number"
  :a_target   => "a register and a label"
  :a_b_c      => "three registers"
  :a_b_imm    => "two registers and a number"
  :a_b_target => "two registers and a label"
}

pub fn Statement.register(self, text: Str) -> Register fails SyntaxError {
  Register.from_name(text) else fail @error("`{text}` isn't a register")
}

// Reads a decimal or 0x number. A negative one becomes its two's complement.
pub fn Statement.number(self, text: Str) -> u32 fails SyntaxError {
  digits = text.trim_prefix("-")
  parsed = if digits.strip_prefix("0x") is some(hex) {
    hex.bytes.parse_digits(16)
  } else {
    digits.bytes.parse_digits(10)
  }

  if parsed is some(size) {
    number = if text.starts_with("-") { -size } else { size }
    if -0x8000_0000 <= number <= 0xffff_ffff { return u32.wrap(number) }
  }

  fail @error("`{text}` isn't a 32-bit number")
}
