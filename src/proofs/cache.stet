// What it means for the cache to be right, and then why each change to it keeps it so.

part of cache

// What a cache's micro-ops are decoded from.
pub spec data DecoderInput { memory: List<u8>, rules: Rules }

// Whether a core that's left in this state can go on, with a waiver if it allows one.
pub spec fn DecoderInput.can_resume(self, state: State) -> Bool {
  address = state.address
  is_fetched = is_word(address, @memory.size / 4)
  match state.stage {
    :not_begun => true
    :under_way(position) => is_fetched
      and not position.is_first_step()
      and @rules.can_run_from(Cursor { address, expansion: position })
    :at_failed_check(position) => is_fetched
      and position.is_in_probe()
      and @rules.can_run_from(Cursor { address, expansion: position })
    :freed(probed) => is_fetched
      and not probed.probes.value.is_empty()
      and every id in probed.probes.value { @rules.catalog.probe(id) is not none }
  }
}

// Whether each micro-op is what this memory and these rules would be decoded to now.
pub spec fn Cache.is_right(self, input: DecoderInput) -> Bool {
  are_right(@micros, @cursors, @starts, input) and @resumed < @cursors.size
}

pub spec fn are_right(
  micros: [Micro],
  cursors: [Cursor],
  starts: [u32],
  input: DecoderInput,
) -> Bool {
  are_listed(micros, cursors, starts)
    and starts.size == input.memory.size / 4
    and (every word in 0..starts.size {
      starts[word] == unknown
        or cursors[starts[word]]
          == input.rules.first_step(cursors[starts[word]].address, word_at(input.memory, 4 * word))
    })
    and every index in 1..micros.size { is_right_at(micros[index], index, cursors, starts, input) }
}

// What `clear` relies on, which is still true just after memory or the rules have changed.
pub spec fn Cache.can_be_cleared(self) -> Bool { are_listed(@micros, @cursors, @starts) }

pub spec fn are_listed(micros: [Micro], cursors: [Cursor], starts: [u32]) -> Bool {
  micros.size == cursors.size
    and micros.size > 0
    and micros[0] == Micro {}
    and cursors[0] == Cursor { address: 0 }
    and every word in 0..starts.size {
      starts[word] == unknown
        or (starts[word] < cursors.size and cursors[starts[word]].address == 4 * word)
    }
}

pub spec fn Cache.is_empty(self) -> Bool {
  @can_be_cleared()
    and @micros.size == 1
    and @resumed == unknown
    and every start in @starts { start == unknown }
}

pub spec fn is_right_at(
  micro: Micro,
  index: Int,
  cursors: [Cursor],
  starts: [u32],
  input: DecoderInput,
) -> Bool {
  opaque
  cursor = cursors.get(index) else return false
  rules = input.rules
  has_own_target = micro.target == unknown or is_start(starts, micro.imm, micro.target)
  if micro.op is none {
    return cursor == Cursor { address: micro.imm }
      and has_own_target
      and not is_start(starts, cursor.address, index)
  }

  (if cursor.expansion is none {
    is_start(starts, cursor.address, index)
  } else {
    rules.can_run_from(cursor) and is_word(cursor.address, starts.size)
  })
    and micro.performs(rules.instruction_at(cursor, input.memory), cursor.address)
    and micro.cell == cell_for(cursor.place())
    and is_at(cursors, starts, index + 1, rules.after(cursor))
    and if rules.skip_from(cursor) is some(next) {
      is_at(cursors, starts, micro.target, next)
    } else {
      has_own_target
    }
}

// Whether going on from this index is going on from this state. The first step of a copy that
// `resume` made isn't, since its word may have another lineup by now.
pub spec fn is_at(cursors: [Cursor], starts: [u32], index: Int, state: State) -> Bool {
  0 < index < cursors.size
    and State.before(cursors[index]) == state
    and (not cursors[index].is_first_step() or is_start(starts, state.address, index))
}

pub spec fn is_start(starts: [u32], address: u32, index: Int) -> Bool {
  address % 4 == 0
    and address / 4 < starts.size
    and starts[address / 4] == index
    and index != unknown
}

pub spec fn is_word(address: u32, word_count: Int) -> Bool {
  address % 4 == 0 and address / 4 < word_count
}

spec fn is_start_free(starts: [u32], address: u32) -> Bool {
  address % 4 == 0 and address / 4 < starts.size and starts[address / 4] == unknown
}

pub spec fn Micro.performs(self, instruction: Instruction, address: u32) -> Bool {
  Micro { ..self, target: unknown, cell: 0 } == lower(instruction, address)
}

// Memory can change wherever no word has been decoded.
pub proof fn only_code_matters(
  micros: [Micro],
  cursors: [Cursor],
  starts: [u32],
  before: DecoderInput,
  after: DecoderInput,
) {
  require are_right(micros, cursors, starts, before)
    and after.memory.size == before.memory.size
    and identical(after.rules, before.rules)
  require every at in 0..before.memory.size {
    at / 4 >= starts.size or starts[at / 4] == unknown or after.memory[at] == before.memory[at]
  }

  claim are_right(micros, cursors, starts, after)

  prove every word in 0..starts.size {
    starts[word] == unknown or word_at(after.memory, 4 * word) == word_at(before.memory, 4 * word)
  }
}

// Whether a cache has kept its micro-ops before `start`, and still has all that they lead to.
spec fn Cache.extends(self, before: Cache, start: Int) -> Bool {
  0 < start <= before.cursors.size <= @cursors.size
    and before.cursors.size <= start + 1
    and before.micros.size == before.cursors.size
    and @micros.size == @cursors.size
    and (every index in 0..start {
      @micros[index] == before.micros[index] and @cursors[index] == before.cursors[index]
    })
    and (start == before.cursors.size
      or before.cursors[start].expansion is none
        and is_at(@cursors, @starts, start, State.before(before.cursors[start])))
    and @starts.size == before.starts.size
    and every word in 0..@starts.size {
      @starts[word] == before.starts[word]
        or (before.starts[word] == unknown and @starts[word] == start)
    }
}

proof fn earlier_stay_right(before: Cache, after: Cache, start: Int, input: DecoderInput) {
  require before.is_right(input) and after.extends(before, start)
  claim every index in 1..start {
    is_right_at(after.micros[index], index, after.cursors, after.starts, input)
  }
}

// Where a word is once this many steps of one of its turns have run in order.
spec fn after_steps(address: u32, lineup: Lineup, turn: Size, count: Int, rules: Rules) -> Cursor {
  if turn > lineup.probes().size { return Cursor { address: address +% 4 } }
  stored_as(rules.onward(Cursor { address, expansion: Position { lineup, turn } }, count))
}

// The cursor that an expansion stores for a state that it leads to: one of its steps, or its link.
spec fn stored_as(state: State) -> Cursor {
  :under_way(position) = state.stage else return Cursor { address: state.address }
  Cursor { address: state.address, expansion: position }
}

// Whether a cache ends with the steps of an expansion that come before `next`.
spec fn Cache.leads_to(
  self,
  next: Cursor,
  start: Int,
  address: u32,
  lineup: Lineup,
  rules: Rules,
) -> Bool {
  0 <= start <= @cursors.size
    and @micros.size == @cursors.size
    and (@cursors.get(start) else next) == Cursor { address, expansion: Position { lineup } }
    and every index in start..@cursors.size {
      is_step(@micros[index], @cursors[index], index, address, lineup, rules)
        and stored_as(rules.after(@cursors[index])) == (@cursors.get(index + 1) else next)
    }
}

// Whether a cache ends with all the steps of an expansion, and then a link.
spec fn Cache.ends_with(self, start: Int, address: u32, lineup: Lineup, rules: Rules) -> Bool {
  link = @cursors.size - 1
  0 <= start < link
    and @micros.size == @cursors.size
    and @cursors[start] == Cursor { address, expansion: Position { lineup } }
    and (every index in start..link {
      is_step(@micros[index], @cursors[index], index, address, lineup, rules)
        and stored_as(rules.after(@cursors[index])) == @cursors[index + 1]
    })
    and @micros[link] == Micro { imm: address +% 4 }
    and @cursors[link] == Cursor { address: address +% 4 }
}

spec fn is_step(
  micro: Micro,
  cursor: Cursor,
  index: Int,
  address: u32,
  lineup: Lineup,
  rules: Rules,
) -> Bool {
  position = cursor.expansion else return false
  step = rules.step_at(cursor) else return false
  cursor == Cursor { address, expansion: position }
    and position.lineup == lineup
    and micro.performs(step.fill(lineup.word, address), address)
    and micro.cell == cell_for(cursor.place())
    and micro.target
      == if step.skips_to is some(target) { index - position.step + target } else { 0 }
}

// Whether each step of an expansion, from `start` on, is stored just before the next.
spec fn are_in_order(cursors: [Cursor], start: Int, rules: Rules) -> Bool {
  start >= 0 and every index in start..cursors.size {
    cursors[index].expansion is none
      or (index + 1 < cursors.size
        and State.before(cursors[index + 1]) == rules.after(cursors[index]))
  }
}

proof fn right_means_in_order(cache: Cache, input: DecoderInput) {
  require cache.is_right(input)
  claim are_in_order(cache.cursors, 1, input.rules)
}

// So counting on from a step reaches each later step of its turn, and then what follows that turn.
proof fn steps_follow(cursors: [Cursor], start: Int, rules: Rules, index: Int, count: Int) {
  require are_in_order(cursors, start, rules) and start <= index < cursors.size and count > 0
  require cursors[index].expansion is some(position)
    and position.step + count <= rules.steps_at(cursors[index]).size
  decreases count
  claim index + count < cursors.size
    and State.before(cursors[index + count])
      == rules.onward(cursors[index], (cursors[index].expansion?.step else 0) + count)

  if count > 1 { steps_follow(cursors, start, rules, index, count - 1) }
}

proof fn expansion_is_right(
  cache: Cache,
  start: Int,
  address: u32,
  lineup: Lineup,
  input: DecoderInput,
) {
  spec cursors = cache.cursors
  spec rules = input.rules

  require start > 0 and cache.ends_with(start, address, lineup, rules) and rules.catalog.has(lineup)
  require is_word(address, cache.starts.size)
  require every word in 0..cache.starts.size { cache.starts[word] <= start }

  claim every index in start..cache.micros.size {
    is_right_at(cache.micros[index], index, cursors, cache.starts, input)
  }

  prove are_in_order(cursors, start, rules)
  prove every index in start + 1..cursors.size { not cursors[index].is_first_step() }
  prove every index in start..cursors.size - 1 {
    is_right_at(cache.micros[index], index, cursors, cache.starts, input)
  } by {
    prove is_step(cache.micros[index], cursors[index], index, address, lineup, rules)
    if cursors[index].expansion is some(position)
        and rules.step_at(cursors[index])?.skips_to is some(label) {
      prove position.step < label <= rules.steps_at(cursors[index]).size
      steps_follow(cursors, start, rules, index, label - position.step)
    }
  }
}
