// The ledger is where a core records its steps as they run. Each step adds 1 to one cell, and the
// cells are added up into the `Counts` that a caller sees. That takes no longer however much code
// has run.

part proofs/ledger

import ./catalog { Catalog, Entry }
import ./counts { Counts, RuleCounts, Tally }
import ./cursor { Cursor }
import ./outcome { Expansion, Place }
import ./rule_id { RuleId }

// The cells are in rows. Steps that run one after another use different cells of a row, or each
// would wait for the last one's sum.
const row_size = 4

// There's a row for bare words, and then two for each rule or probe, in the order of their ids.
const bare_row = 0

fn first_step_row(id: Int) -> Int { 1 + 2 * id }

fn later_steps_row(id: Int) -> Int { first_step_row(id) + 1 }

// The rows end where the next id's would begin.
fn cells_needed(entry_count: Size) -> Int { row_size * first_step_row(entry_count) }

// The cell that the step at a place adds to.
pub fn cell_for(place: Place) -> Int {
  word = Int(place.address / 4)
  Expansion { rule, step, .. } = place.expansion else return row_size * bare_row + word % row_size
  row = if step == 0 { first_step_row(Int(rule)) } else { later_steps_row(Int(rule)) }
  row_size * row + (word + step) % row_size
}

pub data Ledger {
  cells: List<Int> = List.filled(cells_needed(0), 0),
  // Every step that has run. It's only for proofs, and isn't stored.
  history: ProofOnly<List<Cursor>> = proof_only([]),
}

// Adds empty rows, until there are enough for this many rules and probes.
pub fn Ledger.add_rows(edit self, entry_count: Size) {
  @cells.grow_to(cells_needed(entry_count), 0)
}

// Records a step that has run. The caller gives its cell, since the cache has usually worked that
// out.
pub fn Ledger.record(edit self, cell: Int, step: Cursor, catalog: ProofOnly<Catalog>) {
  proved require are_exact(@cells, catalog.entries, @history) and cell == cell_for(step.place())
  proved require step.expansion is none
    or (step.expansion is some(position) and catalog.has(position.lineup))
  claim are_exact(@cells, catalog.entries, @history) and @history == old @history + [step]

  proof step_is_counted(@cells, catalog, @history, step)

  // This is part of a run, and no index in a run may be out of range.
  prove 0 <= cell < @cells.size
  @cells[cell] += 1
  @history = proof_only(@history + [step])
}

pub fn Ledger.add_up(self, entries: [Entry], interrupts: Int) -> Counts {
  claim every tally: Tally {
    result.of(tally) == total(@cells, entries, tally, entries.size)
  }

  claim result.interrupts == interrupts and result.rules.size == entries.size
  claim every id, entry in entries { result.rules[id].is_probe == (entry is :probe(_)) }

  bare = @sum_of(bare_row)
  var totals = Counts { instructions: bare, steps: bare, interrupts, rules: [] }
  for id, entry in entries {
    invariant totals.rules.size == id
    invariant every tally: Tally { totals.of(tally) == total(@cells, entries, tally, id) }

    // A rule or a probe only skips forward, so its first step runs exactly once in each match.
    matches = @sum_of(first_step_row(id))
    steps = matches + @sum_of(later_steps_row(id))
    is_probe = entry is :probe(_)
    totals.rules.push(RuleCounts { matches, steps, is_probe })
    totals.steps += steps
    if not is_probe { totals.instructions += matches }
  }

  totals
}

fn Ledger.sum_of(self, row: Int) -> Int {
  claim result == in_row(@cells, row)

  start = row_size * row
  @cells[start..start + row_size].sum()
}
