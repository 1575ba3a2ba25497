// Turns assembly code into a program's bytes.

import ./isa { Instruction, word_size }
import ./syntax { Statement, SyntaxError }

pub data Program { bytes: List<u8>, labels: Map<Text, u32> }

pub fn assemble(text: Str, origin: u32 = 0) -> Program fails SyntaxError {
  source = syntax.parse(text)
  var addresses: List<u32> = [origin], end = Int(origin)
  for statement in source.statements {
    end += word_size * word_count(statement)
    if end > 1 << 32 {
      fail statement.error("the program runs past the last address")
    }

    // As for a running program, the address after the last word is 0.
    addresses.push(u32.wrap(end))
  }

  var program = Program { bytes: [], labels: Map() }
  for label, index in source.labels { program.labels[label] = addresses[index] }
  for index, statement in source.statements {
    for word in words(statement, addresses[index], program.labels) { program.bytes.put_le32(word) }
  }

  program
}

fn word_count(statement: Statement) -> Size {
  match statement.name {
    ".word" => statement.operands.size
    "li" => 2
    else => 1
  }
}

fn words(statement: Statement, address: u32, labels: Map<Text, u32>) -> List<u32> {
  match statement.name {
    ".word" => statement.operands.map(operand => value(statement, operand, labels))
    "li" => load_immediate(statement, labels)
    else => [encode(statement, instruction(statement, address, labels))]
  }
}

fn load_immediate(statement: Statement, labels: Map<Text, u32>) -> List<u32> {
  operands = statement.operands_for(:a_imm)
  a = statement.register(operands.a)
  whole = value(statement, operands.imm, labels)

  // addi's number is signed, so the high half has to make up for a negative one.
  low = u32.wrap(i16.wrap(whole))
  high = u32.wrap(i16.wrap((whole -% low) >> 16))
  [
    encode(statement, Instruction { op: :lui, a, imm: high }),
    encode(statement, Instruction { op: :addi, a, b: a, imm: low }),
  ]
}

fn instruction(statement: Statement, address: u32, labels: Map<Text, u32>) -> Instruction {
  op = statement.op()
  operands = statement.operands_for(op.form)
  imm = if op.has_target() and labels.get(operands.imm) is some(target) {
    u32.wrap(i32.wrap(target -% address) / word_size)
  } else {
    value(statement, operands.imm, labels)
  }

  Instruction {
    op,
    a: statement.register(operands.a),
    b: statement.register(operands.b),
    c: statement.register(operands.c),
    imm,
  }
}

fn value(statement: Statement, text: Str, labels: Map<Text, u32>) -> u32 {
  if not syntax.is_label(text) { return statement.number(text) }
  labels.get(text) else fail statement.error("`{text}` isn't a label")
}

fn encode(statement: Statement, decoded: Instruction) -> u32 {
  if [decoded.a, decoded.b, decoded.c].first_where(register => register.is_private())
      is some(private) {
    fail statement.error("only a rule can use {private.name}")
  }

  decoded.encode() else fail statement.error("{i32.wrap(decoded.imm)} isn't from -32768 to 32767")
}
