// The decoder's cache. An instruction is decoded once, when it's first reached, into a micro-op.
// Instructions that run one after another are stored one after another, so straight-line code runs
// with no lookups. The cache can be cleared between any two steps with no visible effect.

import ./isa { Instruction, Op, Register, word_size }
import ./outcome { Place }

// A position in the register file. Writes to r0 go to `discarded`, which nothing reads.
pub type Slot = u8 where it < slot_count
pub const slot_count = 32
const discarded: Slot = slot_count - 1

// No instruction starts at index 0, so 0 can stand for one that hasn't been looked up.
pub const unknown: u32 = 0

// A micro-op with no op is a link. It isn't a step, and just says where the code goes on.
pub data Micro {
  op: Op? = none,
  a: Slot = 0,
  b: Slot = 0,
  c: Slot = 0,
  // In a link, a branch or a jal, this is the address to go to, and `target` is its index.
  imm: u32 = 0,
  target: u32 = unknown,
}

pub type Cache {
  // The last one is always a link, so every step has a micro-op after it.
  pub micros: List<Micro> = [Micro {}],
  pub readonly places: List<Place> = [Place { address: 0 }],
  // The index of each word's micro-op, up to the highest word that has run.
  pub readonly starts: List<u32> = [],
  // The cache starts again when it has this many micro-ops, which bounds its memory.
  capacity: Size,
}

pub fn Cache.new(capacity: Size = 1 << 21) -> Cache { Cache { capacity } }

// Takes time in proportion to the code that was decoded, and not to the size of memory.
pub fn Cache.clear(edit self) {
  for place in @places {
    if edit @starts.get(place.address / word_size) is some(start) { start = unknown }
  }

  @micros.truncate(1)
  @places.truncate(1)
}

// Call this when the word at an address changes.
pub fn Cache.forget(edit self, address: u32) {
  if start_of(@starts, address) is not none { @clear() }
}

// Returns the index of the word that holds this address, if that word has been decoded.
pub inline fn start_of(starts: [u32], address: u32) -> u32? {
  start = try starts.get(address / word_size)
  if start == unknown { none } else { start }
}

// Returns the index of the micro-op for the word that's at this address now.
pub fn Cache.enter(edit self, address: u32, word: u32) -> Size {
  if start_of(@starts, address) is some(start) { return start }
  if @micros.size >= @capacity { @clear() }

  // If the last link leads here, this instruction can take its place.
  if @micros.size > 1 and @places[@places.size - 1].address == address {
    _ = @micros.pop()
    _ = @places.pop()
  }

  start = @micros.size
  @push(lower(isa.decode(word), address), Place { address })
  next = address +% word_size
  @push(Micro { imm: next }, Place { address: next })

  index = Int(address / word_size)
  if index >= @starts.size { @starts.grow_to(index + 1, unknown) }
  @starts[index] = u32(start)
  start
}

fn Cache.push(edit self, micro: Micro, place: Place) {
  @micros.push(micro)
  @places.push(place)
}

fn lower(instruction: Instruction, address: u32) -> Micro {
  op = instruction.op
  Micro {
    op,
    a: if op.writes_a() and instruction.a == :r0 { discarded } else { slot(instruction.a) },
    b: slot(instruction.b),
    c: slot(instruction.c),
    imm: if op.has_target() { address +% instruction.imm *% word_size } else { instruction.imm },
  }
}

pub fn slot(register: Register) -> Slot { u8(Int(register)) }
