// What each instruction means, as README.md gives it. Only proofs use this. Its arithmetic is
// exact, and it shares none with the inner loop, so that a slip there can't change both.

import ./isa { Instruction, Op, Register }
import ./outcome { Stop }

// The registers in the order that `Register` lists them.
pub type RegisterValues = [u32; 28]

pub spec type Effect =
  | nothing
  // It puts this value in register a.
  | sets(u32)
  // It puts register a at this address.
  | stores(u32)
  | branches(u32)
  // It goes to this address, and puts the one after its own in register a.
  | calls(u32)
  | traps(u32)
  | halts(u32)
  | returns
  | faults(Stop)

// What an instruction at the address `pc` does.
pub spec fn effect(
  instruction: Instruction,
  pc: u32,
  registers: RegisterValues,
  memory: [u8],
) -> Effect {
  opaque

  claim if result is :branches(_) | :calls(_) {
    instruction.op.has_target() or instruction.op == :jalr
  }

  claim if result is :stores(_) { instruction.op is :sb | :sh | :sw }
  claim (result is :halts(_)) == (instruction.op == :halt)
    and (result == :returns) == (instruction.op == :iret)

  Instruction { op, imm, .. } = instruction
  a = registers[Int(instruction.a)]
  b = registers[Int(instruction.b)]
  c = registers[Int(instruction.c)]
  address = wrapped(b + imm)
  target = wrapped(pc + 4 * imm)
  match op {
    :illegal => :faults(:illegal_instruction)
    :nop => :nothing
    :halt => :halts(a)
    :trap => :traps(imm)
    :iret => :returns

    :add => :sets(wrapped(b + c))
    :bitand => :sets(b & c)
    :bitor => :sets(b | c)
    :xor => :sets(b ^ c)
    :sll => :sets(wrapped(b << (c % 32)))
    :srl => :sets(b >> (c % 32))
    :sra => :sets(wrapped(signed(b, 32) >> (c % 32)))
    :slt => :sets(if signed(b, 32) < signed(c, 32) { 1 } else { 0 })
    :sltu => :sets(if b < c { 1 } else { 0 })
    :sub => :sets(wrapped(b - c))
    :mul => :sets(wrapped(b * c))
    :divu => if c == 0 { :faults(:divided_by_zero) } else { :sets(b / c) }
    :remu => if c == 0 { :faults(:divided_by_zero) } else { :sets(b % c) }

    :addi => :sets(wrapped(b + imm))
    :bitandi => :sets(b & imm)
    :bitori => :sets(b | imm)
    :xori => :sets(b ^ imm)
    :slli => :sets(wrapped(b << (imm % 32)))
    :srli => :sets(b >> (imm % 32))
    :srai => :sets(wrapped(signed(b, 32) >> (imm % 32)))
    :slti => :sets(if signed(b, 32) < signed(imm, 32) { 1 } else { 0 })
    :sltui => :sets(if b < imm { 1 } else { 0 })
    :lui => :sets(wrapped(imm * 0x1_0000))

    :lbu => checked(address, 1, memory, :sets(byte_at(memory, address)))
    :lhu => checked(address, 2, memory, :sets(half_at(memory, address)))
    :lw => checked(address, 4, memory, :sets(word_at(memory, address)))
    :lb => checked(address, 1, memory, :sets(wrapped(signed(byte_at(memory, address), 8))))
    :lh => checked(address, 2, memory, :sets(wrapped(signed(half_at(memory, address), 16))))
    :sb => checked(address, 1, memory, :stores(address))
    :sh => checked(address, 2, memory, :stores(address))
    :sw => checked(address, 4, memory, :stores(address))

    :beq => branch(a == b, target)
    :bne => branch(a != b, target)
    :blt => branch(signed(a, 32) < signed(b, 32), target)
    :bge => branch(signed(a, 32) >= signed(b, 32), target)
    :bltu => branch(a < b, target)
    :bgeu => branch(a >= b, target)
    :jal => :calls(target)
    :jalr => :calls(address)

    :ckeq => check(a == b, imm)
    :ckne => check(a != b, imm)
    :cklt => check(signed(a, 32) < signed(b, 32), imm)
    :ckge => check(signed(a, 32) >= signed(b, 32), imm)
    :ckltu => check(a < b, imm)
    :ckgeu => check(a >= b, imm)
  }
}

pub spec fn Effect.on_registers(
  self,
  instruction: Instruction,
  pc: u32,
  registers: RegisterValues,
) -> RegisterValues {
  match self {
    :sets(value) => with_register(registers, instruction.a, value)
    :calls(_) => with_register(registers, instruction.a, wrapped(pc + 4))
    else => registers
  }
}

pub spec fn Effect.on_memory(
  self,
  instruction: Instruction,
  registers: RegisterValues,
  memory: [u8],
) -> [u8] {
  :stores(at) = self else return memory
  value = registers[Int(instruction.a)]
  with_byte_0 = with_byte(memory, at, value)
  if instruction.op == :sb { return with_byte_0 }
  with_byte_1 = with_byte(with_byte_0, at + 1, value / 0x100)
  if instruction.op == :sh { return with_byte_1 }
  with_byte(with_byte(with_byte_1, at + 2, value / 0x1_0000), at + 3, value / 0x100_0000)
}

pub spec fn with_register(
  registers: RegisterValues,
  register: Register,
  value: u32,
) -> RegisterValues {
  var changed = registers
  if register != :r0 { changed[Int(register)] = value }
  changed
}

// Why a fetch, a load or a store can't be made, if it can't.
pub spec fn bad_access(address: u32, size: Int, memory: [u8]) -> Stop? {
  require size > 0

  if address % size != 0 { return :misaligned(address) }
  last = address + size - 1
  if last < memory.size { none } else { :outside_memory(address) }
}

spec fn checked(address: u32, size: Int, memory: [u8], access: Effect) -> Effect {
  require size > 0

  if bad_access(address, size, memory) is some(stop) { :faults(stop) } else { access }
}

spec fn branch(is_taken: Bool, target: u32) -> Effect {
  if is_taken { :branches(target) } else { :nothing }
}

spec fn check(holds: Bool, code: u32) -> Effect {
  if holds { :nothing } else { :faults(:check_failed(code)) }
}

spec fn byte_at(memory: [u8], at: Int) -> u8 {
  if 0 <= at < memory.size { memory[at] } else { 0 }
}

spec fn half_at(memory: [u8], at: Int) -> u16 {
  u16(Int(byte_at(memory, at)) + 0x100 * Int(byte_at(memory, at + 1)))
}

pub spec fn word_at(memory: [u8], at: Int) -> u32 {
  u32(Int(half_at(memory, at)) + 0x1_0000 * Int(half_at(memory, at + 2)))
}

spec fn with_byte(memory: [u8], at: Int, value: Int) -> [u8] {
  if 0 <= at < memory.size { memory.with_item_at(at, u8(value.floor_mod(0x100))) } else { memory }
}

pub spec fn wrapped(number: Int) -> u32 { u32(number.floor_mod(1 << 32)) }

spec fn signed(value: Int, bits: Int) -> Int {
  require bits > 0

  if value < 1 << (bits - 1) { value } else { value - (1 << bits) }
}
