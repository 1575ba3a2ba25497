// The instruction set. Every instruction is one little-endian word, with the same fields:
//
//   bits 31..24  op   The high four bits are its class, so that a pattern can match a whole class
//   bits 23..20  a    The destination, the value to store, or the left side of a comparison
//   bits 19..16  b    The first source, the base address, or the right side of a comparison
//   bits 15..0   imm  A signed number
//   bits 3..0    c    The second source, in an instruction that has no imm
//
// An instruction ignores the fields that it doesn't use.

must not panic

pub const word_size = 4
pub const last_address: u32 = 0xffff_ffff

// r0 is always 0. A word's fields can only name r0 to r15, so only rules, probes and the caller
// can reach the others. The p registers last for the whole run, and the t registers are an
// expansion's scratch space.
pub type Register =
  | r0
  | r1
  | r2
  | r3
  | r4
  | r5
  | r6
  | r7
  | r8
  | r9
  | r10
  | r11
  | r12
  | r13
  | r14
  | r15
  | p0
  | p1
  | p2
  | p3
  | p4
  | p5
  | p6
  | p7
  | t0
  | t1
  | t2
  | t3

pub fn Register.is_private(self) -> Bool { Int(self) > Int(Register.r15) }

// The fields that an instruction uses, in the order that assembly code gives them. A target is an
// imm that counts words from the instruction's own address.
pub type Form = bare | a | imm | a_imm | a_target | a_b_c | a_b_imm | a_b_target

// The size is how many bytes of memory an instruction loads or stores.
pub table Op | code: u8 | form: Form  | size: u8 {
  illegal    | 0x00     | :bare       | 0
  nop        | 0x01     | :bare       | 0
  halt       | 0x02     | :a          | 0
  trap       | 0x03     | :imm        | 0
  iret       | 0x04     | :bare       | 0
  add        | 0x10     | :a_b_c      | 0
  bitand     | 0x11     | :a_b_c      | 0
  bitor      | 0x12     | :a_b_c      | 0
  xor        | 0x13     | :a_b_c      | 0
  sll        | 0x14     | :a_b_c      | 0
  srl        | 0x15     | :a_b_c      | 0
  sra        | 0x16     | :a_b_c      | 0
  slt        | 0x17     | :a_b_c      | 0
  sltu       | 0x18     | :a_b_c      | 0
  sub        | 0x19     | :a_b_c      | 0
  mul        | 0x1a     | :a_b_c      | 0
  divu       | 0x1b     | :a_b_c      | 0
  remu       | 0x1c     | :a_b_c      | 0
  addi       | 0x20     | :a_b_imm    | 0
  bitandi    | 0x21     | :a_b_imm    | 0
  bitori     | 0x22     | :a_b_imm    | 0
  xori       | 0x23     | :a_b_imm    | 0
  slli       | 0x24     | :a_b_imm    | 0
  srli       | 0x25     | :a_b_imm    | 0
  srai       | 0x26     | :a_b_imm    | 0
  slti       | 0x27     | :a_b_imm    | 0
  sltui      | 0x28     | :a_b_imm    | 0
  lui        | 0x29     | :a_imm      | 0
  lbu        | 0x30     | :a_b_imm    | 1
  lhu        | 0x31     | :a_b_imm    | 2
  lw         | 0x32     | :a_b_imm    | 4
  lb         | 0x33     | :a_b_imm    | 1
  lh         | 0x34     | :a_b_imm    | 2
  sb         | 0x40     | :a_b_imm    | 1
  sh         | 0x41     | :a_b_imm    | 2
  sw         | 0x42     | :a_b_imm    | 4
  beq        | 0x50     | :a_b_target | 0
  bne        | 0x51     | :a_b_target | 0
  blt        | 0x52     | :a_b_target | 0
  bge        | 0x53     | :a_b_target | 0
  bltu       | 0x54     | :a_b_target | 0
  bgeu       | 0x55     | :a_b_target | 0
  jal        | 0x60     | :a_target   | 0
  jalr       | 0x61     | :a_b_imm    | 0
  ckeq       | 0x70     | :a_b_imm    | 0
  ckne       | 0x71     | :a_b_imm    | 0
  cklt       | 0x72     | :a_b_imm    | 0
  ckge       | 0x73     | :a_b_imm    | 0
  ckltu      | 0x74     | :a_b_imm    | 0
  ckgeu      | 0x75     | :a_b_imm    | 0
}

pub fn Op.has_target(self) -> Bool { @form is :a_target | :a_b_target }

// Arithmetic, loads and jumps write register a. The other classes only read it.
pub fn Op.writes_a(self) -> Bool { @code >> 4 is 1 | 2 | 3 | 6 }

// A decoded instruction. It can hold more than a word can: private registers, and any 32-bit imm.
pub data Instruction {
  op: Op,
  a: Register = :r0,
  b: Register = :r0,
  c: Register = :r0,
  imm: u32 = 0,
}

const ops_by_code: [Op; 256] = list_ops_by_code()

fn list_ops_by_code() -> [Op; 256] {
  var ops = [Op.illegal; 256]
  for op in Op.all { ops[op.code] = op }
  ops
}

// A code that no op has decodes as `illegal`, and keeps its other fields for a rule to use.
pub fn decode(word: u32) -> Instruction {
  // No word of a program can name a private register.
  claim Int(result.a) < 16 and Int(result.b) < 16 and Int(result.c) < 16

  // The fields are where the top of this file says.
  claim every op: Op {
    op == :illegal or (result.op == op) == (op.code == word / (1 << 24))
  }

  claim Int(result.a) == word / (1 << 20) % 16
  claim Int(result.b) == word / (1 << 16) % 16
  claim Int(result.c) == word % 16
  claim result.imm == word % (1 << 16) + if word % (1 << 16) < 0x8000 { 0 } else { 0xffff_0000 }

  Instruction {
    op: ops_by_code[word >> 24],
    a: Register.all[(word >> 20) & 15],
    b: Register.all[(word >> 16) & 15],
    c: Register.all[word & 15],
    imm: u32.wrap(i16.wrap(word)),
  }
}

// Returns none if the instruction names a private register, or its imm needs more than 16 bits.
pub fn Instruction.encode(self) -> u32? {
  if @a.is_private() or @b.is_private() or @c.is_private() { return none }
  low = if @op.form == :a_b_c { u16(Int(@c)) } else { u16.wrap(try i16.of(i32.wrap(@imm))) }
  (u32(@op.code) << 24) | (u32(Int(@a)) << 20) | (u32(Int(@b)) << 16) | u32(low)
}
