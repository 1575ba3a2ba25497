// What a run means, for a processor that has no cache. Only proofs use this.

import ./catalog { Catalog }
import ./cursor { Cursor, Lineup, Position }
import ./isa { Instruction }
import ./meaning { RegisterValues, bad_access, word_at, wrapped }
import ./outcome { Outcome, Stop }
import ./pattern_table { PatternTable }
import ./rule_id { RuleId }
import ./state { Probed, State }
import ./step { Step, bare }

// All of a core that a run can change.
pub spec data Machine {
  memory: List<u8>,
  registers: RegisterValues,
  // A run never leaves this `at_failed_check`, since `Progress` says what can be waived.
  state: State,
  // The handlers of the interrupts that haven't been taken, oldest first.
  waiting: List<u32>,
  suspended: Saved?,
  halt: Outcome?,
  // Every step that has run, in order.
  history: List<Cursor>,
  interrupts_taken: Int,
}

pub spec data Saved { state: State, registers: RegisterValues }

pub spec fn Machine.loaded(memory: [u8]) -> Machine {
  Machine {
    memory,
    registers: [0; 28],
    state: State { address: 0 },
    waiting: [],
    suspended: none,
    halt: none,
    history: [],
    interrupts_taken: 0,
  }
}

// A machine, and what has stopped it if anything has. If that's a probe's check, it can be waived.
pub spec data Progress { machine: Machine, stopped: Outcome? = none, waivable: Cursor? = none }

pub spec fn Machine.run(self, rules: Rules, max_steps: Int) -> Progress {
  Progress { machine: self, stopped: @halt }.go_on(rules, max_steps)
}

pub spec fn Progress.go_on(self, rules: Rules, max_steps: Int) -> Progress {
  decreases max_steps

  if @stopped is not none or max_steps <= 0 { return self }
  @machine.take_interrupt().look_again(rules).step(rules).go_on(rules, max_steps - 1)
}

pub spec fn Progress.outcome(self) -> Outcome {
  @stopped else Outcome { stop: :out_of_steps, place: @machine.state.place() }
}

pub spec fn Machine.has_interrupt_to_take(self) -> Bool { @suspended is none and @waiting.size > 0 }

pub spec fn Machine.take_interrupt(self) -> Machine {
  if not @has_interrupt_to_take() { return self }
  Machine {
    ..self,
    state: State { address: @waiting[0] },
    waiting: @waiting[1..],
    suspended: Saved { state: @state, registers: @registers },
    interrupts_taken: @interrupts_taken + 1,
  }
}

// After a word's own first step has faulted behind its probes, this is where the next try starts.
pub spec fn Machine.look_again(self, rules: Rules) -> Machine {
  // So no step is ever tried while its word is still freed.
  claim result == Machine { ..self, state: result.state } and result.state.stage is not :freed(_)
  claim result.state.address == @state.address

  :freed(Probed { word, probes }) = @state.stage else return self
  address = @state.address
  if word_at(@memory, address) != word { return Machine { ..self, state: State { address } } }
  lineup = Lineup { word, probe_list: probes, rule: rules.rule_for(word) }
  position = Position { lineup, turn: lineup.probes().size }
  Machine { ..self, state: State { address, stage: :under_way(position) } }
}

pub spec fn Machine.step(self, rules: Rules) -> Progress {
  opaque
  address = @state.address
  if @state.stage is :under_way(position) {
    return @perform(Cursor { address, expansion: position }, rules)
  }

  // The table is only asked about a word that's fetched from memory.
  if bad_access(address, 4, @memory) is some(stop) { return @stop(stop, Cursor { address }) }
  @perform(rules.first_step(address, word_at(@memory, address)), rules)
}

// Runs the step at a cursor.
pub spec fn Machine.perform(self, cursor: Cursor, rules: Rules) -> Progress {
  opaque
  instruction = rules.instruction_at(cursor, @memory)
  effect = meaning.effect(instruction, cursor.address, @registers, @memory)
  done = Machine {
    ..self,
    registers: effect.on_registers(instruction, cursor.address, @registers),
    memory: effect.on_memory(instruction, @registers, @memory),
    state: rules.after(cursor),
    history: @history + [cursor],
  }

  match effect {
    :nothing | :sets(_) | :stores(_) => Progress { machine: done }
    :branches(address) | :calls(address) => {
      skip = if instruction.op == :jalr { none } else { rules.skip_from(cursor) }
      Progress { machine: Machine { ..done, state: skip else State { address } } }
    }
    :traps(code) => done.stop(:trap(code), cursor)
    :halts(value) => {
      halt = Outcome { stop: :halted(value), place: cursor.place() }
      Machine { ..done, state: State { address: cursor.address }, halt }.stop(halt.stop, cursor)
    }
    :returns => if @suspended is some(saved) {
      Progress { machine: done.return_to(saved) }
    } else {
      @fault(:iret_outside_handler, cursor)
    }
    :faults(stop) => @fault(stop, cursor)
  }
}

// A fault changes nothing, except that one just after a word's probes frees the word and its rule.
pub spec fn Machine.fault(self, stop: Stop, cursor: Cursor) -> Progress {
  if cursor.expansion is some(Position { lineup, turn, step: 0 })
      and lineup.probe_list is some(probes)
      and 0 < turn == probes.value.size {
    state = State { address: cursor.address, stage: :freed(Probed { word: lineup.word, probes }) }
    Machine { ..self, state }.stop(stop, cursor)
  } else {
    @stop(stop, cursor)
  }
}

pub spec fn Machine.stop(self, stop: Stop, cursor: Cursor) -> Progress {
  waivable = if stop is :check_failed(_) and cursor.is_in_probe() { some(cursor) } else { none }
  Progress { machine: self, stopped: Outcome { stop, place: cursor.place() }, waivable }
}

// A waived check is a step that has run, and that skips to the end of its probe.
pub spec fn Machine.waive(self, check: Cursor, rules: Rules) -> Machine {
  end = rules.steps_at(check).size
  Machine { ..self, state: rules.onward(check, end), history: @history + [check] }
}

// All is put back but p0 to p7.
pub spec fn Machine.return_to(self, saved: Saved) -> Machine {
  registers = saved.registers[..16] + @registers[16..24] + saved.registers[24..]
  Machine { ..self, state: saved.state, registers, suspended: none }
}

// The table of rules, and the catalog that has their steps and the probes.
pub spec data Rules { patterns: PatternTable, catalog: Catalog }

pub spec fn Rules.is_watching(self, id: RuleId, address: u32, word: u32) -> Bool {
  @catalog.probe(id) is some(probe)
    and probe.pattern.matches(word)
    and probe.first <= address
    and address <= probe.last
}

pub spec fn Rules.rule_for(self, word: u32) -> RuleId? {
  if @patterns.winner(word) is some(pattern) { some(@patterns.rules[pattern]) } else { none }
}

// The first step of the word at an address. It's lined up with every probe that watches it, and
// the rule that the table picks.
pub spec fn Rules.first_step(self, address: u32, word: u32) -> Cursor {
  opaque

  claim result.address == address and State.before(result) == State { address }

  probes = @catalog.probes.filter(id => @is_watching(id, address, word))
  rule = @rule_for(word)
  if probes.is_empty() and rule is none { return Cursor { address } }
  probe_list = if probes.is_empty() { none } else { some(Frozen.of(probes)) }
  Cursor { address, expansion: Position { lineup: Lineup { word, probe_list, rule } } }
}

// The steps that a lineup has in one turn: a probe's, or in the last, the rule's or the bare word.
pub spec fn Rules.steps_in(self, lineup: Lineup, turn: Int) -> [Step] {
  if lineup.probes().get(turn) is some(id) { return @catalog.probe(id)?.steps else [] }
  if turn != lineup.probes().size { return [] }
  if lineup.rule is some(id) { @catalog.rule(id)?.steps else [] } else { bare }
}

// The steps of the turn that a cursor is in. It has none if it's outside an expansion.
pub spec fn Rules.steps_at(self, cursor: Cursor) -> [Step] {
  position = cursor.expansion else return []
  @steps_in(position.lineup, position.turn)
}

pub spec fn Rules.step_at(self, cursor: Cursor) -> Step? {
  @steps_at(cursor).get(try cursor.expansion?.step)
}

pub spec fn Rules.can_run_from(self, cursor: Cursor) -> Bool {
  cursor.expansion is some(position)
    and @catalog.has(position.lineup)
    and @step_at(cursor) is not none
}

// A step of an expansion comes from its lineup, and is never looked up in the table.
pub spec fn Rules.instruction_at(self, cursor: Cursor, memory: [u8]) -> Instruction {
  if cursor.expansion is some(position) and @step_at(cursor) is some(step) {
    step.fill(position.lineup.word, cursor.address)
  } else {
    isa.decode(word_at(memory, cursor.address))
  }
}

// A later step of the same turn. If there's no such step, it's the next turn after a probe, and
// otherwise the program's next word.
pub spec fn Rules.onward(self, cursor: Cursor, step: Int) -> State {
  next_word = State { address: wrapped(cursor.address + 4) }
  position = cursor.expansion else return next_word
  if 0 <= step < @steps_at(cursor).size {
    State { address: cursor.address, stage: :under_way(Position { ..position, step }) }
  } else if position.is_in_probe() {
    next_turn = Position { ..position, turn: position.turn + 1, step: 0 }
    State { address: cursor.address, stage: :under_way(next_turn) }
  } else {
    next_word
  }
}

pub spec fn Rules.after(self, cursor: Cursor) -> State {
  @onward(cursor, (cursor.expansion?.step else 0) + 1)
}

// Where the step at a cursor goes if it's taken, when that's a label of its own rule or probe.
pub spec fn Rules.skip_from(self, cursor: Cursor) -> State? {
  @onward(cursor, try @step_at(cursor)?.skips_to)
}
