test "words worked by hand" {
  expect Instruction { op: :add, a: :r1, b: :r2, c: :r3 }.encode() == 0x1012_0003
  expect Instruction { op: :sw, a: :r15, b: :r4, imm: 0xffff_fff8 }.encode() == 0x42f4_fff8
  expect decode(0x42f4_fff8) == Instruction { op: :sw, a: :r15, b: :r4, c: :r8, imm: 0xffff_fff8 }
}

test "each op has a code of its own, and every other code is illegal" {
  for op in Op.all { expect decode(u32(op.code) << 24).op == op }
  legal = List.filled_by(256, code => decode(u32(code) << 24).op).count(op => op != :illegal)
  expect legal == Op.all.size - 1
}

test "encoding undoes decoding" (op: Op, a_and_b: u8, imm: u16) {
  low = if op.form == :a_b_c { imm & 15 } else { imm }
  word = (u32(op.code) << 24) | (u32(a_and_b) << 16) | u32(low)
  expect decode(word).encode() == word
}

test "a word has no room for a private register or a wide number" {
  expect Instruction { op: :add, a: :p0 }.encode() is none
  expect Instruction { op: :add, b: :t3 }.encode() is none
  expect Instruction { op: :add, c: :p7 }.encode() is none
  expect Instruction { op: :addi, imm: 0x8000 }.encode() is none
  expect Instruction { op: :addi, imm: 0xffff_7fff }.encode() is none
}
