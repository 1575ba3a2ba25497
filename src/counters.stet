// Where a core counts its steps. There's a group of counters for bare words, and then two for each
// rule or probe: one for its first step and one for the rest. So adding them up takes no longer
// however much code has run.

import ./catalog { Catalog, Entry }
import ./counts { Counts, RuleCounts, Tally }
import ./cursor { Cursor }
import ./outcome { Expansion, Place }
import ./rule_id { RuleId }

// Steps that run one after another use different counters of a group, or each would wait for the
// last one's sum.
const group_size = 4

pub fn counters_needed(entry_count: Size) -> Int { group_size * (1 + 2 * entry_count) }

// The counter that the step at a place adds to.
pub fn counter_for(place: Place) -> Int {
  word = Int(place.address / 4)
  Expansion { rule, step, .. } = place.expansion else return word % group_size
  group_size * (1 + 2 * Int(rule) + min(step, 1)) + (word + step) % group_size
}

pub fn add_up(counters: [Int], entries: [Entry], interrupts: Int) -> Counts {
  claim every tally: Tally {
    result.of(tally) == total(counters, entries, tally, entries.size)
  }

  claim result.interrupts == interrupts and result.rules.size == entries.size
  claim every id, entry in entries { result.rules[id].is_probe == (entry is :probe(_)) }

  bare = sum_of(counters, 0)
  var totals = Counts { instructions: bare, steps: bare, interrupts, rules: [] }
  for id, entry in entries {
    invariant totals.rules.size == id
    invariant every tally: Tally { totals.of(tally) == total(counters, entries, tally, id) }

    // A rule or a probe only skips forward, so its first step runs exactly once in each match.
    matches = sum_of(counters, 1 + 2 * id)
    steps = matches + sum_of(counters, 2 + 2 * id)
    is_probe = entry is :probe(_)
    totals.rules.push(RuleCounts { matches, steps, is_probe })
    totals.steps += steps
    if not is_probe { totals.instructions += matches }
  }

  totals
}

fn sum_of(counters: [Int], group: Int) -> Int {
  claim result == in_group(counters, group)

  counters[group_size * group..group_size * (group + 1)].sum()
}

// Whether the counters add up to every tally of the steps that have run.
pub spec fn are_exact(counters: [Int], entries: [Entry], history: [Cursor]) -> Bool {
  opaque

  claim if result { counters.size == group_size * (1 + 2 * entries.size) }

  counters.size == group_size * (1 + 2 * entries.size) and every tally: Tally {
    total(counters, entries, tally, entries.size) == tally.count_in(history)
  }
}

// What bare words, and the rules and probes whose ids are below `end`, add to a tally.
pub spec fn total(counters: [Int], entries: [Entry], tally: Tally, end: Int) -> Int {
  decreases end

  if end <= 0 or end > entries.size { return share(counters, 0, tally, none) }
  id = end - 1
  first = Expansion { rule: RuleId(id), word: 0, step: 0, is_probe: entries[id] is :probe(_) }
  total(counters, entries, tally, id)
    + share(counters, 1 + 2 * id, tally, first)
    + share(counters, 2 + 2 * id, tally, Expansion { ..first, step: 1 })
}

// What a group adds to a tally, if it counts steps like this one.
spec fn share(counters: [Int], group: Int, tally: Tally, expansion: Expansion?) -> Int {
  if tally.includes(Place { address: 0, expansion }) { in_group(counters, group) } else { 0 }
}

spec fn in_group(counters: [Int], group: Int) -> Int {
  at = group_size * group
  if at < 0 or at + group_size > counters.size { return 0 }
  counters[at] + counters[at + 1] + counters[at + 2] + counters[at + 3]
}

// Adding 1 to a step's counter is the same as adding that step to the history.
pub proof fn step_is_counted(counters: [Int], catalog: Catalog, history: [Cursor], step: Cursor) {
  spec at = counter_for(step.place())

  require are_exact(counters, catalog.entries, history)
  require step.expansion is none
    or (step.expansion is some(position) and catalog.has(position.lineup))

  claim 0 <= at < counters.size
    and are_exact(counters.with_item_at(at, counters[at] + 1), catalog.entries, history + [step])

  prove every tally: Tally {
    total(counters.with_item_at(at, counters[at] + 1), catalog.entries, tally, catalog.entries.size)
      == total(counters, catalog.entries, tally, catalog.entries.size)
        + Int(tally.includes(step.place()))
  } by {
    total_follows(
      counters,
      counters.with_item_at(at, counters[at] + 1),
      catalog.entries,
      step.place(),
      tally,
      catalog.entries.size,
    )
  }
}

proof fn total_follows(
  before: [Int],
  after: [Int],
  entries: [Entry],
  place: Place,
  tally: Tally,
  end: Int,
) {
  spec at = counter_for(place)
  spec id = Int(place.expansion?.rule else RuleId(-1))

  require before.size == group_size * (1 + 2 * entries.size) and 0 <= end <= entries.size
  require if place.expansion is some(own) {
    0 <= id < entries.size and own.is_probe == (entries[id] is :probe(_))
  }

  require 0 <= at < before.size and after == before.with_item_at(at, before[at] + 1)
  decreases end

  claim total(after, entries, tally, end)
    == total(before, entries, tally, end) + Int(id < end and tally.includes(place))

  if end > 0 { total_follows(before, after, entries, place, tally, end - 1) }
}

// A new rule or probe, whose counters are 0, changes no tally.
pub proof fn new_entry_has_run_nothing(
  before: [Int],
  after: [Int],
  entries: [Entry],
  more: [Entry],
) {
  require before.size == group_size * (1 + 2 * entries.size)
  require more.size == entries.size + 1 <= Size.max_items()
    and every id, entry in entries { more[id] == entry }
  require after.size == before.size + 2 * group_size
    and every at, count in after { count == (before.get(at) else 0) }
  claim every tally: Tally {
    total(after, more, tally, more.size) == total(before, entries, tally, entries.size)
  }
}
