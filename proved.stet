// What the rules in NOTES.md are there to prevent, each proved of the plain processor in
// src/model.stet. `Core.run` is proved to do just what that does, so they hold for a Core too.

import ./src/cursor { Cursor }
import ./src/isa { Instruction }
import ./src/meaning { bad_access, word_at, wrapped }
import ./src/model { Machine, Progress, Rules, Saved }
import ./src/pattern { within_means_fewer_words }
import ./src/pattern_table { PatternTable }

// Rule 1. A word runs under the most specific rule that matches it, and bare only if none does.
pub proof fn most_specific_rule_runs(machine: Machine, rules: Rules) {
  spec word = word_at(machine.memory, machine.cursor.address)
  spec installed = rules.patterns.rules
  spec after = machine.step(rules)

  require machine.cursor.expansion is none and has_run(machine, after)

  claim if last_step(after).expansion is some(ran) {
    ran.step == 0 and ran.lineup.word == word and any best, id in installed {
      id == ran.lineup.rule and best.matches(word) and every other, _ in installed {
        if other.matches(word) { best.is_within(other) }
      }
    }
  } else {
    every pattern, _ in installed { not pattern.matches(word) }
  }
}

pub proof fn order_of_installing_is_ignored(one: Rules, other: Rules, address: u32, word: u32) {
  require one.patterns.rules == other.patterns.rules
  claim one.first_step(address, word) == other.first_step(address, word)

  if one.patterns.winner(word) is some(p) and other.patterns.winner(word) is some(q) {
    within_means_fewer_words(p, q, word)
  }
}

// Rule 3. Once a word has its rule, no table could change what any of that rule's steps does.
pub proof fn replacements_are_not_expanded(
  machine: Machine,
  rules: Rules,
  patterns: PatternTable,
  cursor: Cursor,
) {
  spec others = Rules { ..rules, patterns }

  claim machine.perform(cursor, rules) == machine.perform(cursor, others)
  claim if machine.cursor.expansion is not none { machine.step(rules) == machine.step(others) }
}

// Rule 4. An expansion that has begun runs the step that it's at, and then moves on by exactly
// one, unless that step takes a branch, jumps, halts or returns. Even those can't repeat a step. A
// word that no rule matches moves on in the same way.
pub proof fn no_step_is_lost_or_repeated(machine: Machine, rules: Rules) {
  spec after = machine.step(rules)
  spec ran = last_step(after)
  spec instruction = next_instruction(machine, rules)
  spec op = instruction.op
  spec effect = meaning.effect(instruction, ran.address, machine.registers, machine.memory)

  require has_run(machine, after)

  claim ran.address == machine.cursor.address
    and (machine.cursor.expansion is none or ran == machine.cursor)
  claim if effect is not :branches(_) | :calls(_) | :halts(_) | :returns {
    has_reached(after.machine, (ran.expansion?.step else 0) + 1, ran, rules)
  }

  // A skip that's taken lands on its label, and any other jump leaves the expansion.
  claim if effect is :branches(address) | :calls(address) {
    if op != :jalr and rules.step_at(ran)?.skips_to is some(label) {
      has_reached(after.machine, label, ran, rules)
    } else {
      after.machine.cursor == Cursor { address }
    }
  }

  claim if after.machine.cursor.expansion is some(next) and op != :iret {
    ran.expansion is some(step)
      and next.lineup == step.lineup
      and next.step > step.step
      and after.machine.cursor.address == ran.address
  }

  prove after == machine.perform(ran, rules)
}

// Whether a machine is at this step of the word that ran, or at the next word if it has no such
// step.
spec fn has_reached(machine: Machine, step: Int, ran: Cursor, rules: Rules) -> Bool {
  if step < rules.steps_at(ran).size {
    machine.cursor.expansion?.step == step
  } else {
    machine.cursor == Cursor { address: wrapped(ran.address + 4) }
  }
}

// However long a handler runs, and whatever it and its rules do, it ends where the interrupt came.
pub proof fn interrupt_resumes_exactly(machine: Machine, rules: Rules, steps: Int) {
  spec after = machine.run(rules, steps).machine
  spec saved = Saved { cursor: machine.cursor, registers: machine.registers }

  require machine.has_interrupt_to_take() and machine.halt is none and steps > 0
  require every sooner in 1..steps { machine.run(rules, sooner).machine.suspended is not none }
  decreases steps

  claim after.suspended == saved or has_returned(after, saved)

  if steps > 1 {
    interrupt_resumes_exactly(machine, rules, steps - 1)
    steps_add_up(Progress { machine }, rules, steps - 1, 1)
    handler_keeps_the_place(machine.run(rules, steps - 1).machine, rules, saved)
  }
}

// The same for one step, so it holds even if the rules or memory change while a handler runs. An
// iret always ends the handler, and nothing else does. It keeps what the handler's rules counted.
pub proof fn handler_keeps_the_place(machine: Machine, rules: Rules, saved: Saved) {
  spec after = machine.take_interrupt().step(rules).machine

  require machine.suspended == saved

  claim if can_fetch(machine) and next_instruction(machine, rules).op == :iret {
    has_returned(after, saved) and every i in 16..24 { after.registers[i] == machine.registers[i] }
  } else {
    after.suspended == saved
  }
}

spec fn has_returned(machine: Machine, saved: Saved) -> Bool {
  machine.suspended is none
    and machine.cursor == saved.cursor
    and every i in 0..28 { 16 <= i < 24 or machine.registers[i] == saved.registers[i] }
}

// Rule 5. In an expansion or out of one, only a store changes memory, only a branch or a jump
// takes the program anywhere but its next word, and a call returns to that word.
pub proof fn bytes_and_addresses_stay(machine: Machine, rules: Rules) {
  spec after = machine.step(rules).machine
  spec instruction = next_instruction(machine, rules)
  spec next_word = wrapped(machine.cursor.address + 4)

  require has_run(machine, machine.step(rules))

  claim after.memory.size == machine.memory.size
  claim instruction.op is :sb | :sh | :sw or after.memory == machine.memory
  claim if not instruction.op.has_target() and instruction.op is not :jalr | :iret {
    after.cursor.address == machine.cursor.address or after.cursor.address == next_word
  }

  claim if instruction.op is :jal | :jalr and instruction.a != :r0 {
    after.registers[Int(instruction.a)] == next_word
  }
}

// Rule 6. A word that no rule matches does the same whatever the private registers hold, and leaves
// them alone, except that an iret puts back the t registers.
pub proof fn private_registers_are_hidden(machine: Machine, other: Machine, rules: Rules) {
  spec word = word_at(machine.memory, machine.cursor.address)
  spec (one, two) = (machine.step(rules), other.step(rules))

  require machine.cursor.expansion is none and rules.patterns.winner(word) is none
  require looks_the_same(machine, other)

  claim one.stopped == two.stopped and looks_the_same(one.machine, two.machine)
  claim every i in 16..28 {
    one.machine.registers[i] == machine.registers[i] or (i >= 24 and isa.decode(word).op == :iret)
  }
}

spec fn looks_the_same(one: Machine, two: Machine) -> Bool {
  one == Machine { ..two, registers: one.registers, suspended: one.suspended }
    and (every i in 0..16 { one.registers[i] == two.registers[i] })
    and one.suspended?.cursor == two.suspended?.cursor
    and if one.suspended is some(a) and two.suspended is some(b) {
      every i in 0..16 { a.registers[i] == b.registers[i] }
    } else {
      true
    }
}

// Rule 7. A pause changes nothing, not even the history that the counts are of.
pub proof fn pausing_changes_nothing(machine: Machine, rules: Rules, first: Int, second: Int) {
  spec paused = machine.run(rules, first)

  require first >= 0 and second >= 0 and paused.stopped is none

  claim paused.machine.run(rules, second) == machine.run(rules, first + second)

  steps_add_up(Progress { machine, stopped: machine.halt }, rules, first, second)
}

// A step is counted once, or else it faults and has no effect at all.
pub proof fn faults_have_no_effect(machine: Machine, rules: Rules) {
  spec after = machine.step(rules)

  claim if after.stopped is some(outcome) and outcome.stop is not :trap(_) | :halted(_) {
    after.machine == machine
  } else {
    has_run(machine, after) and after.machine.history == machine.history + [last_step(after)]
  }
}

proof fn steps_add_up(start: Progress, rules: Rules, first: Int, second: Int) {
  require first >= 0 and second >= 0 and (start.stopped is not none or start.machine.halt is none)
  decreases first
  claim start.go_on(rules, first).go_on(rules, second) == start.go_on(rules, first + second)
  claim start.go_on(rules, first).stopped is not none
    or start.go_on(rules, first).machine.halt is none

  if first > 0 and start.stopped is none {
    steps_add_up(start.machine.take_interrupt().step(rules), rules, first - 1, second)
  }
}

spec fn has_run(before: Machine, after: Progress) -> Bool {
  after.machine.history.size > before.history.size
}

spec fn last_step(after: Progress) -> Cursor {
  after.machine.history.last() else after.machine.cursor
}

spec fn can_fetch(machine: Machine) -> Bool {
  machine.cursor.expansion is not none
    or bad_access(machine.cursor.address, 4, machine.memory) is none
}

// The instruction that a machine's next step tries, whether or not it faults.
spec fn next_instruction(machine: Machine, rules: Rules) -> Instruction {
  Cursor { address, expansion } = machine.cursor
  first = rules.first_step(address, word_at(machine.memory, address))
  rules.instruction_at(if expansion is none { first } else { machine.cursor }, machine.memory)
}
