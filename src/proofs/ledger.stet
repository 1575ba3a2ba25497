// What the ledger's cells have to add up to, and why each change keeps that so. This spells out the
// layout for itself, so that a slip in ledger.stet can't change both.

part of ledger

// Whether the cells add up to every tally of the steps that have run.
pub spec fn are_exact(cells: [Int], entries: [Entry], history: [Cursor]) -> Bool {
  opaque

  claim if result { cells.size == row_size * (1 + 2 * entries.size) }

  cells.size == row_size * (1 + 2 * entries.size) and every tally: Tally {
    total(cells, entries, tally, entries.size) == tally.count_in(history)
  }
}

// What bare words, and the rules and probes whose ids are below `end`, add to a tally.
pub spec fn total(cells: [Int], entries: [Entry], tally: Tally, end: Int) -> Int {
  decreases end

  if end <= 0 or end > entries.size { return share(cells, 0, tally, none) }
  id = end - 1
  first = Expansion { rule: RuleId(id), word: 0, step: 0, is_probe: entries[id] is :probe(_) }
  total(cells, entries, tally, id)
    + share(cells, 1 + 2 * id, tally, first)
    + share(cells, 2 + 2 * id, tally, Expansion { ..first, step: 1 })
}

// What a row adds to a tally, if it counts steps like this one.
spec fn share(cells: [Int], row: Int, tally: Tally, expansion: Expansion?) -> Int {
  if tally.includes(Place { address: 0, expansion }) { in_row(cells, row) } else { 0 }
}

spec fn in_row(cells: [Int], row: Int) -> Int {
  at = row_size * row
  if at < 0 or at + row_size > cells.size { return 0 }
  cells[at] + cells[at + 1] + cells[at + 2] + cells[at + 3]
}

// Adding 1 to a step's cell is the same as adding that step to the history.
pub proof fn step_is_counted(cells: [Int], catalog: Catalog, history: [Cursor], step: Cursor) {
  spec at = cell_for(step.place())

  require are_exact(cells, catalog.entries, history)
  require step.expansion is none
    or (step.expansion is some(position) and catalog.has(position.lineup))

  claim 0 <= at < cells.size
    and are_exact(cells.with_item_at(at, cells[at] + 1), catalog.entries, history + [step])

  prove every tally: Tally {
    total(cells.with_item_at(at, cells[at] + 1), catalog.entries, tally, catalog.entries.size)
      == total(cells, catalog.entries, tally, catalog.entries.size)
        + Int(tally.includes(step.place()))
  } by {
    total_follows(
      cells,
      cells.with_item_at(at, cells[at] + 1),
      catalog.entries,
      step.place(),
      tally,
      catalog.entries.size,
    )
  }
}

proof fn total_follows(
  before: [Int],
  after: [Int],
  entries: [Entry],
  place: Place,
  tally: Tally,
  end: Int,
) {
  spec at = cell_for(place)
  spec id = Int(place.expansion?.rule else RuleId(-1))

  require before.size == row_size * (1 + 2 * entries.size) and 0 <= end <= entries.size
  require if place.expansion is some(own) {
    0 <= id < entries.size and own.is_probe == (entries[id] is :probe(_))
  }

  require 0 <= at < before.size and after == before.with_item_at(at, before[at] + 1)
  decreases end

  claim total(after, entries, tally, end)
    == total(before, entries, tally, end) + Int(id < end and tally.includes(place))

  if end > 0 { total_follows(before, after, entries, place, tally, end - 1) }
}

// A new rule or probe, whose cells are 0, changes no tally.
pub proof fn new_entry_has_run_nothing(
  before: [Int],
  after: [Int],
  entries: [Entry],
  more: [Entry],
) {
  require before.size == row_size * (1 + 2 * entries.size)
  require more.size == entries.size + 1 <= Size.max_items()
    and every id, entry in entries { more[id] == entry }
  require after.size == before.size + 2 * row_size
    and every at, count in after { count == (before.get(at) else 0) }
  claim every tally: Tally {
    total(after, more, tally, more.size) == total(before, entries, tally, entries.size)
  }
}
