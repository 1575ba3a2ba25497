// What a run means, for a processor that has no cache. Only proofs use this.

import ./isa { Instruction }
import ./meaning { RegisterValues, bad_access, word_at, wrapped }
import ./outcome { Expansion, Outcome, Place, Stop }
import ./pattern_table { PatternTable }
import ./rule { Rule, Step }

// All of a core that a run can change.
pub spec data Machine {
  memory: List<u8>,
  registers: RegisterValues,
  place: Place,
  // The handlers of the interrupts that haven't been taken, oldest first.
  waiting: List<u32>,
  suspended: Saved?,
  halt: Outcome?,
  // Every step that has run, in order.
  history: List<Place>,
  interrupts_taken: Int,
}

pub spec data Saved { place: Place, registers: RegisterValues }

pub spec fn Machine.loaded(memory: [u8]) -> Machine {
  Machine {
    memory,
    registers: [0; 28],
    place: Place { address: 0 },
    waiting: [],
    suspended: none,
    halt: none,
    history: [],
    interrupts_taken: 0,
  }
}

// A machine, and what has stopped it if anything has.
pub spec data Progress { machine: Machine, stopped: Outcome? = none }

pub spec fn Machine.run(self, rules: Rules, max_steps: Int) -> Progress {
  Progress { machine: self, stopped: @halt }.go_on(rules, max_steps)
}

pub spec fn Progress.go_on(self, rules: Rules, max_steps: Int) -> Progress {
  decreases max_steps

  if @stopped is not none or max_steps <= 0 { return self }
  @machine.take_interrupt().step(rules).go_on(rules, max_steps - 1)
}

pub spec fn Progress.outcome(self) -> Outcome {
  @stopped else Outcome { stop: :out_of_steps, place: @machine.place }
}

pub spec fn Machine.has_interrupt_to_take(self) -> Bool { @suspended is none and @waiting.size > 0 }

pub spec fn Machine.take_interrupt(self) -> Machine {
  if not @has_interrupt_to_take() { return self }
  Machine {
    ..self,
    place: Place { address: @waiting[0] },
    waiting: @waiting[1..],
    suspended: Saved { place: @place, registers: @registers },
    interrupts_taken: @interrupts_taken + 1,
  }
}

pub spec fn Machine.step(self, rules: Rules) -> Progress {
  opaque
  if @place.expansion is not none { return @perform(@place, rules) }

  // The table is only asked about a word that's fetched from memory.
  address = @place.address
  if bad_access(address, 4, @memory) is some(stop) { return @stop(stop, @place) }
  @perform(rules.first_step(address, word_at(@memory, address)), rules)
}

// Runs the step at a place.
pub spec fn Machine.perform(self, place: Place, rules: Rules) -> Progress {
  opaque
  instruction = rules.instruction_at(place, @memory)
  effect = meaning.effect(instruction, place.address, @registers, @memory)
  done = Machine {
    ..self,
    registers: effect.on_registers(instruction, place.address, @registers),
    memory: effect.on_memory(instruction, @registers, @memory),
    place: rules.after(place),
    history: @history + [place],
  }

  match effect {
    :nothing | :sets(_) | :stores(_) => Progress { machine: done }
    :branches(address) | :calls(address) => {
      skip = if instruction.op == :jalr { none } else { rules.skip_from(place) }
      Progress { machine: Machine { ..done, place: skip else Place { address } } }
    }
    :traps(code) => done.stop(:trap(code), place)
    :halts(value) => {
      halt = Outcome { stop: :halted(value), place }
      Machine { ..done, place: Place { address: place.address }, halt }.stop(halt.stop, place)
    }
    :returns => if @suspended is some(saved) {
      Progress { machine: done.return_to(saved) }
    } else {
      @stop(:iret_outside_handler, place)
    }
    :faults(stop) => @stop(stop, place)
  }
}

pub spec fn Machine.stop(self, stop: Stop, place: Place) -> Progress {
  Progress { machine: self, stopped: Outcome { stop, place } }
}

// All is put back but p0 to p7.
pub spec fn Machine.return_to(self, saved: Saved) -> Machine {
  registers = saved.registers[..16] + @registers[16..24] + saved.registers[24..]
  Machine { ..self, place: saved.place, registers, suspended: none }
}

// The table, and every rule that has ever been in it.
pub spec data Rules { patterns: PatternTable, by_id: List<Rule> }

// The first step of the word at an address, which is that of the rule that the table picks.
pub spec fn Rules.first_step(self, address: u32, word: u32) -> Place {
  opaque

  claim result.address == address and result.settled() == Place { address }

  pattern = @patterns.winner(word) else return Place { address }
  Place { address, expansion: Expansion { rule: @patterns.rules[pattern], word, step: 0 } }
}

// The steps of the expansion that a place is in. It has none if it's outside one.
pub spec fn Rules.steps_at(self, place: Place) -> [Step] {
  expansion = place.expansion else return []
  if 0 <= Int(expansion.rule) < @by_id.size { @by_id[Int(expansion.rule)].steps } else { [] }
}

pub spec fn Rules.step_at(self, place: Place) -> Step? {
  @steps_at(place).get(try place.expansion?.step)
}

// A step of an expansion comes from its rule, and is never looked up in the table.
pub spec fn Rules.instruction_at(self, place: Place, memory: [u8]) -> Instruction {
  if place.expansion is some(expansion) and @step_at(place) is some(step) {
    step.fill(expansion.word, place.address)
  } else {
    isa.decode(word_at(memory, place.address))
  }
}

// A later step of the same expansion, or the program's next word if there's no such step.
pub spec fn Rules.onward(self, place: Place, step: Int) -> Place {
  if place.expansion is some(expansion) and 0 <= step < @steps_at(place).size {
    Place { ..place, expansion: Expansion { ..expansion, step } }
  } else {
    Place { address: wrapped(place.address + 4) }
  }
}

pub spec fn Rules.after(self, place: Place) -> Place {
  @onward(place, (place.expansion?.step else 0) + 1)
}

// Where the step at a place goes if it's taken, when that's one of its rule's labels.
pub spec fn Rules.skip_from(self, place: Place) -> Place? {
  @onward(place, try @step_at(place)?.skips_to)
}
