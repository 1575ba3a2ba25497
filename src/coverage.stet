// Finds the probes that cover an address, without looking at any other. The addresses are halved
// again and again, and a probe is listed in each of the largest blocks that fit inside its range.
// That's at most 62 blocks for a probe, and an address is in at most 33.

must only panic explicitly

import ./isa { last_address }
import ./rule_id { RuleId }

pub type Block {
  pub readonly first: u32,
  pub readonly last: u32,
  ids: Set<RuleId> = Set(),
  // A block is only halved once some probe has covered just a part of it.
  halves: List<Block> = [],
}
  claim @halves.is_empty()
    or (@halves.size == 2
      and @halves[0].first == @first
      and @halves[0].last == (@first + @last) / 2
      and @halves[1].first == @halves[0].last + 1
      and @halves[1].last == @last)
  claim @first <= @last

pub fn Block.everything() -> Block {
  claim result.first == 0 and result.last == last_address
  claim every id: RuleId { result.lists_nowhere(id) }

  Block { first: 0, last: last_address }
}

pub fn Block.add(edit self, id: RuleId, first: u32, last: u32) {
  proved require @lists_nowhere(id)
  claim @lists(id, first, last) and @keeps_others(old self, id)
  claim terminates
  decreases @last - @first

  if last < @first or @last < first { return }
  if first <= @first and @last <= last {
    @ids.add(id)
    return
  }

  if @halves.is_empty() {
    middle = @middle()
    @halves = [Block { first: @first, last: middle }, Block { first: middle + 1, last: @last }]
  }

  // allow(deep-input): a block can only be halved 32 times.
  @halves[0].add(id, first, last)
  @halves[1].add(id, first, last)
}

pub fn Block.remove(edit self, id: RuleId, first: u32, last: u32) {
  proved require @lists(id, first, last)
  claim @lists_nowhere(id) and @keeps_others(old self, id)

  if last < @first or @last < first or @ids.swap_remove(id) or @halves.is_empty() { return }
  @halves[0].remove(id, first, last)
  @halves[1].remove(id, first, last)
}

// The wanted probes that cover an address, in no particular order.
pub fn Block.covering(self, address: u32, is_wanted: pure fn(RuleId) -> Bool) -> List<RuleId> {
  proved require @first <= address <= @last
  claim every id: RuleId {
    result.count(each => each == id) == if is_wanted(id) { @listings(id, address) } else { 0 }
  }

  var found = List<RuleId>()
  var block: read Block = self
  loop {
    invariant block.first <= address <= block.last
    invariant every id: RuleId {
      found.count(each => each == id)
        == if is_wanted(id) { @listings(id, address) - block.listings(id, address) } else { 0 }
    }

    decreases block.last - block.first

    spec above = found
    for id in block.ids {
      invariant every done: RuleId {
        found.count(each => each == done)
          == above.count(each => each == done)
            + if is_wanted(done) and block.ids.has(done) and not _rest.has(done) { 1 } else { 0 }
      }

      if is_wanted(id) { found.push(id) }
    }

    if block.halves.is_empty() { return found }
    block = if address <= block.middle() { block.halves[0] } else { block.halves[1] }
  }
}

fn Block.middle(self) -> u32 { u32((Int(@first) + @last) / 2) }

// How many of the blocks that hold an address list this probe.
pub spec fn Block.listings(self, id: RuleId, address: u32) -> Int {
  claim result >= 0

  if address < @first or @last < address { return 0 }
  here = if @ids.has(id) { 1 } else { 0 }
  if @halves.size != 2 { return here }
  here + @halves[0].listings(id, address) + @halves[1].listings(id, address)
}

// Whether a probe is listed once for each of this block's addresses in its range, and for no other.
pub spec fn Block.lists(self, id: RuleId, first: u32, last: u32) -> Bool {
  every address: u32 {
    @listings(id, address) == if max(first, @first) <= address <= min(last, @last) { 1 } else { 0 }
  }
}

pub spec fn Block.lists_nowhere(self, id: RuleId) -> Bool {
  every address: u32 { @listings(id, address) == 0 }
}

pub spec fn Block.keeps_others(self, before: Block, id: RuleId) -> Bool {
  @first == before.first and @last == before.last and every other: RuleId {
    other == id
      or every address: u32 { @listings(other, address) == before.listings(other, address) }
  }
}
