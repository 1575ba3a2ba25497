// Every rule and probe that a core has been given, by id, and which of the probes are installed. A
// removed one stays listed, since an expansion that has begun may still have to run it.

must only panic explicitly

import ./coverage { Block }
import ./cursor { Lineup }
import ./isa { last_address }
import ./probe { Probe }
import ./rule { Rule }
import ./rule_id { RuleId }
import ./step { Step, bare }

// Trying each of this many probes is no slower than looking up an address.
const few_probes = 32

pub type Entry = rule(Rule) | probe(Probe)

pub type Catalog {
  pub readonly entries: List<Entry> = [],
  pub readonly probes: List<RuleId> = [],
  // The installed probes again, by the addresses that they cover.
  coverage: Block = Block.everything(),
}
  claim every id in @probes { @probe(id) is not none }
  // The installed probes are oldest first, and none is there twice.
  claim every later in 0..@probes.size {
    every sooner in 0..later { Int(@probes[sooner]) < Int(@probes[later]) }
  }

  claim @coverage.first == 0 and @coverage.last == last_address
  claim every id: RuleId {
    if @probes.has(id) and @probe(id) is some(probe) {
      @coverage.lists(id, probe.first, probe.last)
    } else {
      @coverage.lists_nowhere(id)
    }
  }

pub fn Catalog.new() -> Catalog {
  claim result.entries.is_empty() and result.probes.is_empty()

  Catalog {}
}

pub fn Catalog.next_id(self) -> RuleId { RuleId(@entries.size) }

pub fn Catalog.add(edit self, take entry: Entry) {
  claim @entries == old @entries + [old entry]
  claim @probes
    == if old entry is :probe(_) { old @probes + [(old self).next_id()] } else { old @probes }

  if entry is :probe(probe) {
    id = @next_id()
    @probes.push(id)
    @coverage.add(id, probe.first, probe.last)
  }

  @entries.push(entry)
}

// Returns whether that was the id of an installed probe.
pub fn Catalog.remove_probe(edit self, id: RuleId) -> Bool {
  claim result == (old @probes).has(id) and identical(@entries, old @entries)
  claim every other: RuleId {
    @probes.has(other) == ((old @probes).has(other) and other != id)
  }

  claim result or identical(self, old self)

  index = @probes.find(id) else return false
  :probe(probe) = @entries[Int(id)] else never
  _ = @probes.remove(index)
  @coverage.remove(id, probe.first, probe.last)
  true
}

// The installed probes that match a word and cover its address, oldest first.
pub fn Catalog.watchers(self, address: u32, word: u32) -> List<RuleId> {
  spec all = @probes.filter(id => @is_watching(id, address, word))

  claim result == all

  if @probes.size <= few_probes { return @probes.filter(id => @is_watching(id, address, word)) }
  var ids = @coverage.covering(address, id => @is_watching(id, address, word))
  ids.sort_by(id => Int(id))
  proof only_one_order(ids, all)
  ids
}

fn Catalog.is_watching(self, id: RuleId, address: u32, word: u32) -> Bool {
  @entries.get(Int(id)) is some(:probe(probe)) and probe.watches(address, word)
}

pub fn Catalog.steps_of_turn(self, lineup: Lineup, turn: Size) -> [Step] {
  proved require @has(lineup)

  id = lineup.probes().get(turn) else lineup.rule else return bare
  match @entries[Int(id)] {
    :rule(rule) => rule.steps
    :probe(probe) => probe.steps
  }
}

pub spec fn Catalog.probe(self, id: RuleId) -> Probe? {
  if @entries.get(Int(id)) is some(:probe(probe)) { some(probe) } else { none }
}

pub spec fn Catalog.rule(self, id: RuleId) -> Rule? {
  if @entries.get(Int(id)) is some(:rule(rule)) { some(rule) } else { none }
}

pub spec fn Catalog.steps_of(self, id: RuleId) -> [Step] {
  @probe(id)?.steps else @rule(id)?.steps else []
}

// Whether a lineup's ids are those of probes and a rule, installed or not.
pub spec fn Catalog.has(self, lineup: Lineup) -> Bool {
  (every id in lineup.probes() { @probe(id) is not none })
    and if lineup.rule is some(id) { @rule(id) is not none }
}

// Sorting a list that has each of these ids once puts them back as they were.
proof fn only_one_order(sorted: [RuleId], ids: [RuleId]) {
  require ids.strictly_sorted((a, b) => Int(a) < Int(b)), sorted.sorted((a, b) => Int(a) < Int(b))
  require every id: RuleId {
    sorted.count(each => each == id) == if ids.has(id) { 1 } else { 0 }
  }

  claim sorted == ids

  prove every at in 1..sorted.size { sorted[at - 1] != sorted[at] } by {
    counted_twice(sorted, at, sorted[at])
  }

  prove every id in sorted { ids.has(id) }
}

proof fn counted_twice(ids: [RuleId], at: Int, id: RuleId) {
  require 0 < at < ids.size and ids[at] == id
  claim ids[at - 1] != id or ids.count(each => each == id) >= 2
}
