// The decoder's cache. A word is decoded once, when it's first reached, into a micro-op for each of
// its steps. Words that run one after another are stored one after another, so straight-line code
// and expansions run with no lookups. Clearing the cache between two steps has no visible effect.

must only panic explicitly

part proofs/cache

import ./catalog { Catalog }
import ./cursor { Cursor, Lineup, Position }
import ./isa { Instruction, Op, word_size }
import ./ledger { cell_for }
import ./meaning { word_at }
import ./model { Rules }
import ./registers { Slot, discarded, slot }
import ./state { State }

// No instruction starts at index 0, so 0 can stand for one that hasn't been looked up.
pub const unknown: u32 = 0

// A micro-op with no op is a link. It isn't a step, and just says where the code goes on.
pub data Micro {
  op: Op? = none,
  a: Slot = 0,
  b: Slot = 0,
  c: Slot = 0,
  // In a link, a branch or a jal, this is the address to go to, and `target` is its index. A skip
  // has its target from the start.
  imm: u32 = 0,
  target: u32 = unknown,
  // Which of the ledger's cells this step adds to.
  cell: Int = 0,
}

pub type Cache {
  // The last one is always a link, so every step has a micro-op after it.
  pub micros: List<Micro> = [Micro {}],
  pub readonly cursors: List<Cursor> = [Cursor { address: 0 }],
  // The index of each word's first micro-op. Only the pages that cover code are ever written.
  pub readonly starts: List<u32>,
  // The index of the latest expansion that `resume` had to decode again.
  resumed: u32 = unknown,
  // The cache starts again when it has this many micro-ops, which bounds its memory.
  capacity: Size,
}

pub fn Cache.new(memory_size: Size, capacity: Size = 1 << 21) -> Cache {
  claim result.is_empty() and result.starts.size == memory_size / 4

  Cache { starts: List.filled(memory_size / word_size, unknown), capacity }
}

// Takes time in proportion to the code that was decoded, and not to the size of memory.
pub fn Cache.clear(edit self) {
  proved require @can_be_cleared()
  claim @is_empty() and @starts.size == old @starts.size

  for index, cursor in @cursors {
    // Each start has a cursor with its address, so this loop reaches them all.
    invariant every word in 0..@starts.size {
      @starts[word] == unknown or (@starts[word] == (old @starts)[word] and @starts[word] >= index)
    }

    if edit @starts.get(cursor.address / word_size) is some(start) { start = unknown }
  }

  @resumed = unknown
  @micros.truncate(1)
  @cursors.truncate(1)
}

// Call this when the word at an address changes.
pub fn Cache.forget(edit self, address: u32) {
  proved require @can_be_cleared()
  claim @starts.size == old @starts.size
  claim if start_of(old @starts, address) is none { identical(self, old self) } else { @is_empty() }

  if start_of(@starts, address) is not none { @clear() }
}

// Returns the index of the word that holds this address, if that word has been decoded.
pub inline fn start_of(starts: [u32], address: u32) -> u32? {
  start = try starts.get(address / word_size)
  if start == unknown { none } else { start }
}

// Decodes a word that has no probe or rule, and returns the index of its micro-op.
pub inline fn Cache.add_plain(
  edit self,
  address: u32,
  word: u32,
  input: ProofOnly<DecoderInput>,
) -> Size {
  proved require @is_right(input) and is_start_free(@starts, address)
  proved require word == word_at(input.memory, address)
  proved require input.rules.first_step(address, word) == Cursor { address }
  claim @is_right(input) and is_start(@starts, address, result)

  @make_room(input)
  spec before = self
  start = @begin_word(address)
  @push_step(lower(isa.decode(word), address), Cursor { address })
  @push_link(address +% word_size)
  proof earlier_stay_right(before, self, start, input)
  start
}

// Decodes a word that has probes or a rule, and returns the index of the first step's micro-op.
pub fn Cache.add_expanded(
  edit self,
  address: u32,
  lineup: Lineup,
  catalog: Catalog,
  input: ProofOnly<DecoderInput>,
) -> Size {
  spec first = Cursor { address, expansion: Position { lineup } }

  proved require @is_right(input) and is_start_free(@starts, address)
  proved require input.rules.first_step(address, word_at(input.memory, address)) == first
  proved require identical(catalog, input.rules.catalog) and catalog.has(lineup)
  claim @is_right(input) and is_start(@starts, address, result)

  @make_room(input)
  spec before = self
  start = @begin_word(address)
  @push_expansion(address, lineup, catalog, input)
  proof earlier_stay_right(before, self, start, input)
  proof expansion_is_right(self, start, address, lineup, input)
  start
}

// Returns the index of the next step of an expansion that has begun. The word, the probes or the
// rules may have changed since then, so this never matches anything again.
pub fn Cache.resume(
  edit self,
  address: u32,
  position: Position,
  catalog: Catalog,
  input: ProofOnly<DecoderInput>,
) -> Size {
  spec cursor = Cursor { address, expansion: position }

  proved require @is_right(input)
    and input.can_resume(State { address, stage: :under_way(position) })
  proved require identical(catalog, input.rules.catalog)
  claim @is_right(input) and 0 < result < @cursors.size and @cursors[result] == cursor

  lineup = position.lineup
  var index = @find_expansion(address, lineup, catalog, input)
  prove are_in_order(@cursors, 1, input.rules) by { right_means_in_order(self, input) }
  for turn in 0..position.turn {
    invariant 0 < index < @cursors.size
      and @cursors[index] == Cursor { address, expansion: Position { lineup, turn } }

    size = catalog.steps_of_turn(lineup, turn).size
    proof steps_follow(@cursors, 1, input.rules, index, size)
    index += size
  }

  proof if position.step > 0 { steps_follow(@cursors, 1, input.rules, index, position.step) }

  index + position.step
}

// Returns the index of an expansion's first step, and decodes it again if it's no longer here.
fn Cache.find_expansion(
  edit self,
  address: u32,
  lineup: Lineup,
  catalog: Catalog,
  input: ProofOnly<DecoderInput>,
) -> Size {
  proved require @is_right(input) and is_word(address, @starts.size)
  proved require identical(catalog, input.rules.catalog) and catalog.has(lineup)
  claim @is_right(input)
  claim 0 < result < @cursors.size
    and @cursors[result] == Cursor { address, expansion: Position { lineup } }

  for start in [@starts[address / word_size], @resumed] {
    if @cursors[start].address == address
        and @cursors[start].is_first_step()
        and @cursors[start].expansion is some(first)
        and first.lineup == lineup {
      return start
    }
  }

  // This copy isn't listed in `starts`, so the next visit to the address won't use it.
  @make_room(input)
  spec before = self
  @resumed = narrow(@micros.size)
  @push_expansion(address, lineup, catalog, input)
  proof earlier_stay_right(before, self, @resumed, input)
  proof expansion_is_right(self, @resumed, address, lineup, input)
  @resumed
}

fn Cache.make_room(edit self, input: ProofOnly<DecoderInput>) {
  proved require @is_right(input)
  claim @is_right(input) and @starts.size == old @starts.size
  claim identical(self, old self) or @is_empty()

  if @micros.size >= @capacity { @clear() }
}

// Lists the next micro-op as the start of the word at this address.
fn Cache.begin_word(edit self, address: u32) -> Size {
  proved require @micros.size == @cursors.size and address / 4 < @starts.size

  // If the last link leads here, this word can take its place.
  if @micros.size > 1 and @cursors[@cursors.size - 1].address == address {
    @micros.truncate(@micros.size - 1)
    @cursors.truncate(@cursors.size - 1)
  }

  @starts[address / word_size] = narrow(@micros.size)
  @micros.size
}

// The turns are stored one after another, so a skip to the end of one lands on what's next.
fn Cache.push_expansion(
  edit self,
  address: u32,
  lineup: Lineup,
  catalog: Catalog,
  input: ProofOnly<DecoderInput>,
) {
  spec first = old @micros.size
  spec rules = input.rules

  proved require @micros.size == @cursors.size
  proved require identical(catalog, rules.catalog) and catalog.has(lineup)
  claim @ends_with(first, address, lineup, rules)
  claim every at in 0..old @micros.size {
    @micros[at] == (old @micros)[at] and @cursors[at] == (old @cursors)[at]
  }

  claim identical(self, Cache { ..old self, micros: @micros, cursors: @cursors })

  for turn in 0..lineup.probes().size + 1 {
    invariant @leads_to(after_steps(address, lineup, turn, 0, rules), first, address, lineup, rules)

    start = @micros.size
    steps = catalog.steps_of_turn(lineup, turn)
    for index, step in steps {
      invariant @micros.size == start + index
      invariant @leads_to(
        after_steps(address, lineup, turn, index, rules),
        first,
        address,
        lineup,
        rules,
      )

      var micro = lower(step.fill(lineup.word, address), address)
      if step.skips_to is some(target) { micro.target = narrow(start + target) }
      @push_step(micro, Cursor { address, expansion: Position { lineup, turn, step: index } })
    }
  }

  @push_link(address +% word_size)
}

fn Cache.push_step(edit self, micro: Micro, take cursor: Cursor) {
  @push(Micro { ..micro, cell: cell_for(cursor.place()) }, cursor)
}

fn Cache.push_link(edit self, address: u32) { @push(Micro { imm: address }, Cursor { address }) }

fn Cache.push(edit self, micro: Micro, take cursor: Cursor) {
  @micros.push(micro)
  @cursors.push(cursor)
}

// A cache passes its capacity by at most one expansion.
fn narrow(index: Int) -> u32 {
  u32.of(index) else panic("an expansion has about 2^32 steps")
}

fn lower(instruction: Instruction, address: u32) -> Micro {
  op = instruction.op
  Micro {
    op,
    a: if op.writes_a() and instruction.a == :r0 { discarded } else { slot(instruction.a) },
    b: slot(instruction.b),
    c: slot(instruction.c),
    imm: if op.has_target() { address +% instruction.imm *% word_size } else { instruction.imm },
  }
}
