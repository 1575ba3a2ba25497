// The decoder's cache. A word is decoded once, when it's first reached, into a micro-op for each of
// its steps. Words that run one after another are stored one after another, so straight-line code
// and expansions run with no lookups. Clearing the cache between two steps has no visible effect.

import ./counts { Counts }
import ./isa { Instruction, Op, Register, word_size }
import ./outcome { Expansion, Place }
import ./pattern_table { RuleId }
import ./rule { Rule }

// A position in the register file. Writes to r0 go to `discarded`, which nothing reads.
pub type Slot = u8 where it < slot_count
pub const slot_count = 32
const discarded: Slot = slot_count - 1

// No instruction starts at index 0, so 0 can stand for one that hasn't been looked up.
pub const unknown: u32 = 0

// A micro-op with no op is a link. It isn't a step, and just says where the code goes on.
pub data Micro {
  op: Op? = none,
  a: Slot = 0,
  b: Slot = 0,
  c: Slot = 0,
  // In a link, a branch or a jal, this is the address to go to, and `target` is its index. A skip
  // has its target from the start.
  imm: u32 = 0,
  target: u32 = unknown,
  // A count in each micro-op is faster than a shared one, which every step would wait for.
  runs: Int = 0,
}

pub type Cache {
  // The last one is always a link, so every step has a micro-op after it.
  pub micros: List<Micro> = [Micro {}],
  pub readonly places: List<Place> = [Place { address: 0 }],
  // The index of each word's first micro-op. Only the pages that cover code are ever written.
  pub readonly starts: List<u32>,
  // The index of the latest expansion that `resume` had to decode again.
  resumed: u32 = unknown,
  // What was run by the micro-ops that have been cleared.
  earlier: Counts = Counts { instructions: 0, steps: 0, interrupts: 0, rules: [] },
  // The cache starts again when it has this many micro-ops, which bounds its memory.
  capacity: Size,
}

pub fn Cache.new(memory_size: Size, capacity: Size = 1 << 21) -> Cache {
  Cache { starts: List.filled(memory_size / word_size, unknown), capacity }
}

// Takes time in proportion to the code that was decoded, and not to the size of memory.
pub fn Cache.clear(edit self) {
  for index, place in @places {
    @earlier.record(place, @micros[index].runs)
    if edit @starts.get(place.address / word_size) is some(start) { start = unknown }
  }

  @resumed = unknown
  @micros.truncate(1)
  @places.truncate(1)
}

pub fn Cache.counts(self) -> Counts {
  var totals = @earlier
  for index, place in @places { totals.record(place, @micros[index].runs) }
  totals
}

// Call this when the word at an address changes.
pub fn Cache.forget(edit self, address: u32) {
  if start_of(@starts, address) is not none { @clear() }
}

// Returns the index of the word that holds this address, if that word has been decoded.
pub inline fn start_of(starts: [u32], address: u32) -> u32? {
  start = try starts.get(address / word_size)
  if start == unknown { none } else { start }
}

pub spec fn is_start(starts: [u32], address: u32, index: Int) -> Bool {
  address % 4 == 0
    and address / 4 < starts.size
    and starts[address / 4] == index
    and index != unknown
}

pub spec fn Micro.performs(self, instruction: Instruction, address: u32) -> Bool {
  Micro { ..self, target: unknown, runs: 0 } == lower(instruction, address)
}

// Decodes a word that no rule matches, and returns the index of its micro-op.
pub fn Cache.add_plain(edit self, address: u32, word: u32) -> Size {
  start = @begin_word(address)
  @push(lower(isa.decode(word), address), Place { address })
  @push_link(address +% word_size)
  start
}

// Decodes a word that a rule matches, and returns the index of the first step's micro-op.
pub fn Cache.add_expanded(edit self, address: u32, word: u32, id: RuleId, rule: Rule) -> Size {
  start = @begin_word(address)
  @push_expansion(address, word, id, rule)
  start
}

// Returns the index of the next step of an expansion that has begun. The word or the rules may have
// changed since then, so this never looks at either again.
pub fn Cache.resume(edit self, address: u32, expansion: Expansion, rule: Rule) -> Size {
  beginning = Place { address, expansion: Expansion { ..expansion, step: 0 } }
  for start in [@starts[address / word_size], @resumed] {
    if @places[start] == beginning { return start + expansion.step }
  }

  // This copy isn't listed in `starts`, so the next visit to the address won't use it.
  @make_room()
  @resumed = u32(@micros.size)
  @push_expansion(address, expansion.word, expansion.rule, rule)
  @resumed + expansion.step
}

fn Cache.make_room(edit self) {
  if @micros.size >= @capacity { @clear() }
}

// Lists the next micro-op as the start of the word at this address.
fn Cache.begin_word(edit self, address: u32) -> Size {
  @make_room()

  // If the last link leads here, this word can take its place.
  if @micros.size > 1 and @places[@places.size - 1].address == address {
    _ = @micros.pop()
    _ = @places.pop()
  }

  @starts[address / word_size] = u32(@micros.size)
  @micros.size
}

fn Cache.push_expansion(edit self, address: u32, word: u32, id: RuleId, rule: Rule) {
  start = @micros.size
  for index, step in rule.steps {
    var micro = lower(step.fill(word, address), address)
    if step.skips_to is some(target) { micro.target = u32(start + target) }
    @push(micro, Place { address, expansion: Expansion { rule: id, word, step: index } })
  }

  @push_link(address +% word_size)
}

fn Cache.push_link(edit self, address: u32) { @push(Micro { imm: address }, Place { address }) }

fn Cache.push(edit self, micro: Micro, place: Place) {
  @micros.push(micro)
  @places.push(place)
}

fn lower(instruction: Instruction, address: u32) -> Micro {
  op = instruction.op
  Micro {
    op,
    a: if op.writes_a() and instruction.a == :r0 { discarded } else { slot(instruction.a) },
    b: slot(instruction.b),
    c: slot(instruction.c),
    imm: if op.has_target() { address +% instruction.imm *% word_size } else { instruction.imm },
  }
}

pub fn slot(register: Register) -> Slot { u8(Int(register)) }
