// Why each change to the cache keeps it right.

part of cache

// Memory can change wherever no word has been decoded.
pub proof fn only_code_matters(
  micros: [Micro],
  cursors: [Cursor],
  starts: [u32],
  before: Source,
  after: Source,
) {
  require are_right(micros, cursors, starts, before)
    and after.memory.size == before.memory.size
    and identical(after.rules, before.rules)
  require every at in 0..before.memory.size {
    at / 4 >= starts.size or starts[at / 4] == unknown or after.memory[at] == before.memory[at]
  }

  claim are_right(micros, cursors, starts, after)

  prove every word in 0..starts.size {
    starts[word] == unknown or word_at(after.memory, 4 * word) == word_at(before.memory, 4 * word)
  }
}

// Whether a cache has kept its micro-ops before `start`, and still has all that they lead to.
spec fn Cache.extends(self, before: Cache, start: Int) -> Bool {
  0 < start <= before.cursors.size <= @cursors.size
    and before.cursors.size <= start + 1
    and before.micros.size == before.cursors.size
    and @micros.size == @cursors.size
    and (every index in 0..start {
      @micros[index] == before.micros[index] and @cursors[index] == before.cursors[index]
    })
    and (start == before.cursors.size
      or before.cursors[start].expansion is none
        and is_at(@cursors, @starts, start, before.cursors[start]))
    and @starts.size == before.starts.size
    and every word in 0..@starts.size {
      @starts[word] == before.starts[word]
        or (before.starts[word] == unknown and @starts[word] == start)
    }
}

proof fn earlier_stay_right(before: Cache, after: Cache, start: Int, source: Source) {
  require before.is_right(source) and after.extends(before, start)
  claim every index in 1..start {
    is_right_at(after.micros[index], index, after.cursors, after.starts, source)
  }
}

// Micro-ops that haven't run add nothing to a total.
proof fn totals_are_kept(before: Cache, after: Cache, start: Int, source: Source) {
  require before.is_right(source)
    and after.extends(before, start)
    and after.earlier == before.earlier
  require every index in start..after.micros.size { after.micros[index].runs == 0 }
  claim after.has_totals_of(before)

  prove every tally: Tally { after.total(tally) == before.total(tally) } by {
    prove every end in 0..after.cursors.size + 1 {
      runs_before(after.micros, after.cursors, tally, end)
        == runs_before(before.micros, before.cursors, tally, min(end, before.cursors.size))
    }
  }
}

// Counting a run in a micro-op is the same as adding its cursor to the history.
pub proof fn runs_are_counted(before: [Micro], after: [Micro], cursors: [Cursor], index: Int) {
  require before.size == cursors.size and after.size == cursors.size and 0 <= index < cursors.size
  require every other in 0..cursors.size {
    other == index or after[other].runs == before[other].runs
  }

  claim every tally: Tally {
    runs_before(after, cursors, tally, cursors.size)
      == runs_before(before, cursors, tally, cursors.size)
        + if tally.includes(cursors[index].place()) {
          after[index].runs - before[index].runs
        } else {
          0
        }
  }
}
