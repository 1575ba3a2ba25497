// An invented 32-bit processor whose decoder expands matching instructions into programmable
// sequences. It adds checks or counters to a running binary without moving any of its bytes.

pub module
