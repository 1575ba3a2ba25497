// The register file.

must only panic explicitly

import ./isa { Register }
import ./meaning { RegisterValues }

pub type Registers = [u32; slot_count]

// A position in the register file. Writes to r0 go to `discarded`, which nothing reads.
pub type Slot = u8 where it < slot_count
pub const slot_count = 32
pub const discarded: Slot = slot_count - 1

pub fn slot(register: Register) -> Slot { u8(Int(register)) }

// The registers as model.stet sees them.
pub spec fn values_of(registers: Registers) -> RegisterValues { registers[..28] }
