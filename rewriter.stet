// An invented 32-bit processor whose decoder expands matching instructions into programmable
// sequences. It adds checks or counters to a running binary without moving any of its bytes.

pub module

import ./src/isa

pub type Register = isa.Register
pub type Op = isa.Op
pub type Form = isa.Form
