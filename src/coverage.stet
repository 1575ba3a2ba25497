// Finds the probes that cover an address, without looking at any other. The addresses are halved
// again and again, and a probe is listed in each of the largest blocks that fit inside its range.
// That's at most 62 blocks for a probe, and an address is in at most 33.

must only panic explicitly

import ./pattern_table { RuleId }

pub type Block {
  pub readonly first: u32,
  pub readonly last: u32,
  ids: Set<RuleId> = Set(),
  // A block is only halved once some probe has covered just a part of it.
  halves: List<Block> = [],
}
  claim @halves.is_empty()
    or (@halves.size == 2
      and @halves[0].first == @first
      and @halves[0].last + 1 == @halves[1].first
      and @halves[1].last == @last)
  claim @first <= @last

pub fn Block.everything() -> Block { Block { first: 0, last: 0xffff_ffff } }

pub fn Block.add(edit self, id: RuleId, first: u32, last: u32) {
  if last < @first or @last < first { return }
  if first <= @first and @last <= last {
    @ids.add(id)
    return
  }

  if @halves.is_empty() {
    middle = @middle()
    @halves = [Block { first: @first, last: middle }, Block { first: middle + 1, last: @last }]
  }

  @halves[0].add(id, first, last)
  @halves[1].add(id, first, last)
}

// Takes the range that the probe was added with.
pub fn Block.remove(edit self, id: RuleId, first: u32, last: u32) {
  if last < @first or @last < first or @ids.swap_remove(id) or @halves.is_empty() { return }
  @halves[0].remove(id, first, last)
  @halves[1].remove(id, first, last)
}

// The wanted probes that cover an address, in no particular order.
pub fn Block.covering(self, address: u32, is_wanted: pure fn(RuleId) -> Bool) -> List<RuleId> {
  var found = List<RuleId>()
  var block: read Block = self
  loop {
    for id in block.ids {
      if is_wanted(id) { found.push(id) }
    }

    if block.halves.is_empty() { return found }
    block = if address <= block.middle() { block.halves[0] } else { block.halves[1] }
  }
}

fn Block.middle(self) -> u32 { u32((Int(@first) + @last) / 2) }
