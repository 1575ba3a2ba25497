// The laws behind the rules in NOTES.md, under those rules' names and in their order. Each is
// proved of the plain processor in src/model.stet. `Core.run` is proved to do just what that does,
// so they hold for a Core too. The terms that they use come after them, and the lemmas come last.

import ./src/cursor { Cursor, Position }
import ./src/isa { Instruction }
import ./src/meaning { bad_access, word_at, wrapped }
import ./src/model { Machine, Progress, Rules, Saved }
import ./src/outcome { Expansion, Place }
import ./src/pattern { within_means_fewer_words }
import ./src/rule_id { RuleId }
import ./src/state { State }

// ## The most specific rule wins

// A word runs under the most specific rule that matches it, and bare only if none does.
pub proof fn most_specific_rule_runs(machine: Machine, rules: Rules) {
  spec word = word_at(machine.memory, machine.state.address)
  spec installed = rules.patterns.rules
  spec after = machine.step(rules)

  require machine.state.stage == :not_begun and has_run(machine, after)

  claim if last_step(after).expansion is some(ran) {
    ran.turn == 0 and ran.step == 0 and ran.lineup.word == word
  }

  claim if last_step(after).expansion?.lineup.rule is some(rule) {
    any best, id in installed {
      id == rule and best.matches(word) and every other, _ in installed {
        if other.matches(word) { best.is_within(other) }
      }
    }
  } else {
    every pattern, _ in installed { not pattern.matches(word) }
  }
}

// Neither the order that the rules came in nor any probe affects which rule a word has.
pub proof fn order_of_installing_is_ignored(one: Rules, other: Rules, address: u32, word: u32) {
  spec first = one.first_step(address, word)
  spec second = other.first_step(address, word)

  require one.patterns.rules == other.patterns.rules

  claim first.expansion?.lineup.rule == second.expansion?.lineup.rule
  claim if one.catalog.probes.is_empty() and other.catalog.probes.is_empty() { first == second }

  if one.patterns.winner(word) is some(p) and other.patterns.winner(word) is some(q) {
    within_means_fewer_words(p, q, word)
  }
}

// ## Ambiguity is refused
// That isn't about a run, so its claims are on `Core.install` and `Core.remove`, in src/core.stet.

// ## Steps aren't expanded again

// Once a word has its lineup, no table and no set of installed probes could change what any of its
// steps does.
pub proof fn replacements_are_not_expanded(
  machine: Machine,
  rules: Rules,
  others: Rules,
  cursor: Cursor,
) {
  require identical(rules.catalog.entries, others.catalog.entries)

  claim machine.perform(cursor, rules) == machine.perform(cursor, others)
  claim if machine.state.stage is :under_way(_) { machine.step(rules) == machine.step(others) }
}

// ## Interrupts lose nothing

// An expansion that has begun runs the step that it's at, and then moves on by exactly one, unless
// that step takes a branch, jumps, halts or returns. Even those can't repeat a step. A word that
// has no probe or rule moves on in the same way.
pub proof fn no_step_is_lost_or_repeated(machine: Machine, rules: Rules) {
  spec after = machine.step(rules)
  spec ran = last_step(after)
  spec instruction = next_instruction(machine, rules)
  spec op = instruction.op
  spec effect = meaning.effect(instruction, ran.address, machine.registers, machine.memory)

  require has_run(machine, after)

  claim ran.address == machine.state.address
    and if machine.state.stage is :under_way(position) { ran.expansion == position }
  claim if effect is not :branches(_) | :calls(_) | :halts(_) | :returns {
    has_reached(after.machine, (ran.expansion?.step else 0) + 1, ran, rules)
  }

  // A skip that's taken lands on its label, and any other jump leaves the expansion.
  claim if effect is :branches(address) | :calls(address) {
    if op != :jalr and rules.step_at(ran)?.skips_to is some(label) {
      has_reached(after.machine, label, ran, rules)
    } else {
      after.machine.state == State { address }
    }
  }

  claim if after.machine.state.stage is :under_way(next) and op != :iret {
    ran.expansion is some(step)
      and next.lineup == step.lineup
      and if next.turn == step.turn {
        next.step > step.step
      } else {
        next.turn == step.turn + 1 and next.step == 0
      }
      and after.machine.state.address == ran.address
  }

  prove after == machine.perform(ran, rules)
}

// However long a handler runs, and whatever it and its rules do, it ends where the interrupt came.
pub proof fn interrupt_resumes_exactly(machine: Machine, rules: Rules, steps: Int) {
  spec after = machine.run(rules, steps).machine
  spec saved = Saved { state: machine.state, registers: machine.registers }

  require machine.has_interrupt_to_take() and machine.halt is none and steps > 0
  require every sooner in 1..steps { machine.run(rules, sooner).machine.suspended is not none }
  decreases steps

  claim after.suspended == saved or has_returned(after, saved)

  if steps > 1 {
    interrupt_resumes_exactly(machine, rules, steps - 1)
    steps_add_up(Progress { machine }, rules, steps - 1, 1)
    handler_keeps_the_place(machine.run(rules, steps - 1).machine, rules, saved)
  }
}

// The same for one step, so it holds even if the rules or memory change while a handler runs. An
// iret always ends the handler, and nothing else does. It keeps what the handler's rules counted.
pub proof fn handler_keeps_the_place(machine: Machine, rules: Rules, saved: Saved) {
  spec ready = machine.take_interrupt().look_again(rules)
  spec after = ready.step(rules).machine

  require machine.suspended == saved

  claim if can_fetch(ready) and next_instruction(ready, rules).op == :iret {
    has_returned(after, saved) and every i in 16..24 { after.registers[i] == machine.registers[i] }
  } else {
    after.suspended == saved
  }
}

// ## Bytes and addresses stay

// In an expansion or out of one, only a store changes memory, only a branch or a jump takes the
// program anywhere but its next word, and a call returns to that word.
pub proof fn bytes_and_addresses_stay(machine: Machine, rules: Rules) {
  spec after = machine.step(rules).machine
  spec instruction = next_instruction(machine, rules)
  spec next_word = wrapped(machine.state.address + 4)

  require has_run(machine, machine.step(rules))

  claim after.memory.size == machine.memory.size
  claim instruction.op is :sb | :sh | :sw or after.memory == machine.memory
  claim if not instruction.op.has_target() and instruction.op is not :jalr | :iret {
    after.state.address == machine.state.address or after.state.address == next_word
  }

  claim if instruction.op is :jal | :jalr and instruction.a != :r0 {
    after.registers[Int(instruction.a)] == next_word
  }
}

// ## Private registers are hidden

// A bare word, with probes before it or not, does the same whatever the private registers hold, and
// leaves them alone, except that an iret puts back the t registers.
pub proof fn private_registers_are_hidden(machine: Machine, other: Machine, rules: Rules) {
  spec one = machine.step(rules)
  spec two = other.step(rules)
  spec cursor = next_cursor(machine, rules)
  spec instruction = next_instruction(machine, rules)

  require cursor.place().expansion is none
  require looks_the_same(machine, other)

  claim one.stopped == two.stopped and looks_the_same(one.machine, two.machine)
  claim every i in 16..28 {
    one.machine.registers[i] == machine.registers[i] or (i >= 24 and instruction.op == :iret)
  }

  // A word's fields can only name r0 to r15.
  prove Int(instruction.a) < 16 and Int(instruction.b) < 16 and Int(instruction.c) < 16
  if can_fetch(machine) { only_named_registers_matter(machine, other, rules, cursor) }
}

// ## The counts are exact

// A pause changes nothing, not even the history that the counts are of.
pub proof fn pausing_changes_nothing(machine: Machine, rules: Rules, first: Int, second: Int) {
  spec paused = machine.run(rules, first)

  require first >= 0 and second >= 0 and paused.stopped is none

  claim paused.machine.run(rules, second) == machine.run(rules, first + second)

  steps_add_up(Progress { machine, stopped: machine.halt }, rules, first, second)
  only_a_probes_failed_check_is_waivable(machine, rules, first)
}

// A step is counted once, or else it faults and has no effect, except that it may free the word.
pub proof fn faults_have_no_effect(machine: Machine, rules: Rules) {
  spec after = machine.step(rules)

  claim if after.stopped is some(outcome) and outcome.stop is not :trap(_) | :halted(_) {
    after.machine == machine
      or (is_freed(after.machine, machine) and is_own_first_step(outcome.place))
  } else {
    has_run(machine, after) and after.machine.history == machine.history + [last_step(after)]
  }
}

// ## Every probe runs once
// The next three sections add that no probe, waiver or retry passes over a probe or repeats one.

// A fetched word is lined up with just the installed probes that match it and cover its address,
// each once and oldest first, and it begins with the first step of the first.
pub proof fn every_probe_is_lined_up(machine: Machine, rules: Rules) {
  spec address = machine.state.address
  spec word = word_at(machine.memory, address)
  spec after = machine.step(rules)
  spec ran = last_step(after)
  spec probes = probes_of(ran)

  require machine.state.stage == :not_begun and has_run(machine, after)

  claim ran.expansion is none or ran.is_first_step()
  claim every id: RuleId {
    probes.has(id)
      == (rules.catalog.probes.has(id)
        and rules.catalog.probe(id) is some(probe)
        and (word & probe.pattern.mask) == probe.pattern.bits
        and probe.first <= address <= probe.last)
  }

  claim every later in 0..probes.size {
    every sooner in 0..later { Int(probes[sooner]) < Int(probes[later]) }
  }

  prove ran == rules.first_step(address, word)
  prove probes == rules.catalog.probes.filter(id => rules.is_watching(id, address, word))
}

// Each turn runs the steps of its own probe, and the last runs the rule's or the bare word. That's
// also the place that a stop there reports, and that the counts go by.
pub proof fn each_turn_has_its_own_steps(cursor: Cursor, rules: Rules, memory: [u8]) {
  spec address = cursor.address
  spec instruction = rules.instruction_at(cursor, memory)

  require rules.can_run_from(cursor)

  claim cursor.expansion is some(Position { lineup, turn, step }) and {
    word = lineup.word
    if lineup.probes().get(turn) is some(id) {
      rules.catalog.steps_of(id).get(step) is some(own)
        and instruction == own.fill(word, address)
        and cursor.place()
          == Place { address, expansion: Expansion { rule: id, word, step, is_probe: true } }
    } else if lineup.rule is some(id) {
      rules.catalog.steps_of(id).get(step) is some(own)
        and instruction == own.fill(word, address)
        and cursor.place() == Place { address, expansion: Expansion { rule: id, word, step } }
    } else {
      step == 0 and instruction == isa.decode(word) and cursor.place() == Place { address }
    }
  }
}

// ## Probes only watch

// Whatever a probe's step is, it leaves the program's registers, memory and interrupts alone, and
// can't halt. Unless it faults, it goes on to a later step of that probe or to the start of the
// very next turn, so it can't pass over another probe or the word.
pub proof fn probes_only_watch(machine: Machine, rules: Rules) {
  spec cursor = next_cursor(machine, rules)
  spec after = machine.step(rules).machine

  require cursor.expansion is some(position) and position.is_in_probe()
  require machine.state.stage is not :under_way(_) or rules.can_run_from(cursor)

  claim after
    == Machine { ..machine, registers: after.registers, state: after.state, history: after.history }

  claim every i in 0..16 { after.registers[i] == machine.registers[i] }
  claim after.state.address == machine.state.address
  claim not has_run(machine, machine.step(rules))
    or (cursor.expansion is some(ran)
      and after.state.stage is :under_way(next)
      and next.lineup == ran.lineup
      and if next.turn == ran.turn {
        next.step > ran.step
      } else {
        next.turn == ran.turn + 1 and next.step == 0
      })

  prove rules.step_at(cursor) is not none
  if can_fetch(machine) { prove machine.step(rules) == machine.perform(cursor, rules) }
}

// ## A waiver works once

// A run leaves something to waive exactly when it stops at a failed check in a probe. That's the
// very step that it tried, with the word, the probes and the rule that it had then.
pub proof fn only_a_probes_failed_check_is_waivable(machine: Machine, rules: Rules, steps: Int) {
  spec after = machine.run(rules, steps)
  spec outcome = after.outcome()

  require machine.halt is none or machine.halt?.stop is some(:halted(_))
  decreases steps

  claim (after.waivable is not none)
    == (outcome.stop is :check_failed(_) and outcome.place.expansion?.is_probe == true)
  claim if after.waivable is some(check) {
    check == next_cursor(after.machine, rules) and check.place() == outcome.place
  }

  if steps > 0 and machine.halt is none {
    only_a_probes_failed_check_is_waivable(
      machine.take_interrupt().look_again(rules).step(rules).machine,
      rules,
      steps - 1,
    )
  }
}

// A waiver counts one step, and goes to the start of the same word's very next turn. So it can't
// pass over another probe or the word, and it leaves nothing behind that could let a later check
// through.
pub proof fn waiver_passes_over_one_probe(machine: Machine, rules: Rules, check: Cursor) {
  spec after = machine.waive(check, rules)

  require check.is_in_probe()

  claim after == Machine { ..machine, state: after.state, history: machine.history + [check] }
  claim after.state.address == check.address
  claim check.expansion is some(waived)
    and after.state.stage
      == :under_way(Position { lineup: waived.lineup, turn: waived.turn + 1, step: 0 })
}

// ## Counters don't spoil a mend
// These are about one fault. That a whole run stops in the same way is only tested.

// Say that a word's own first step has faulted, and that memory, the rules and the probes have then
// changed in any way, as they may in a handler. The next try runs what's in memory now, under the
// rule that a fresh fetch would get. It passes over the probes exactly when it's the word that they
// ran for.
pub proof fn a_mend_is_seen(machine: Machine, rules: Rules, mended: Machine, others: Rules) {
  spec address = machine.state.address
  spec tried = next_cursor(machine, rules)
  spec after = machine.step(rules)
  spec word = word_at(mended.memory, address)
  spec fresh = others.first_step(address, word)
  spec retry = mended.look_again(others)
  spec next = next_cursor(retry, others)

  require machine.state.stage == :not_begun
    or (machine.state.stage is :under_way(_)
      and rules.can_run_from(tried)
      and not tried.is_first_step())
  require not has_run(machine, after) and is_own_first_step(tried.place())
  require mended.state == after.machine.state

  claim mended.state.place() == Place { address }
  claim if probes_of(tried).is_empty() or tried.expansion?.lineup.word != word {
    retry.state == State { address } and next == fresh
  } else {
    next.address == address
      and next.expansion is some(Position { lineup, turn, step })
      and lineup.word == word
      and lineup.rule == fresh.expansion?.lineup.rule
      and turn == lineup.probes().size > 0
      and step == 0
  }
}

// No step that runs frees a word, though an iret may go back to one that was freed, and nor does an
// interrupt or a waiver. Until a word is freed, nothing looks at it again.
pub proof fn only_a_fault_frees_a_word(machine: Machine, rules: Rules) {
  spec after = machine.step(rules)
  spec interrupted = machine.take_interrupt()

  require machine.state.stage is not :freed(_)

  claim machine.look_again(rules) == machine
  claim if has_run(machine, after) and after.machine.state.stage is :freed(_) {
    next_instruction(machine, rules).op == :iret and machine.suspended?.state == after.machine.state
  }

  claim interrupted == machine
    or (interrupted.suspended?.state == machine.state and interrupted.state.stage == :not_begun)
  claim machine.waive(next_cursor(machine, rules), rules).state.stage is not :freed(_)
}

// ## Terms

spec fn has_run(before: Machine, after: Progress) -> Bool {
  after.machine.history.size > before.history.size
}

spec fn last_step(after: Progress) -> Cursor {
  after.machine.history.last() else Cursor { address: after.machine.state.address }
}

spec fn can_fetch(machine: Machine) -> Bool {
  machine.state.stage is :under_way(_)
    or bad_access(machine.state.address, 4, machine.memory) is none
}

// The step that a machine tries next, whether or not it faults.
spec fn next_cursor(machine: Machine, rules: Rules) -> Cursor {
  State { address, stage } = machine.state
  if stage is :under_way(position) { return Cursor { address, expansion: position } }
  rules.first_step(address, word_at(machine.memory, address))
}

spec fn next_instruction(machine: Machine, rules: Rules) -> Instruction {
  rules.instruction_at(next_cursor(machine, rules), machine.memory)
}

spec fn probes_of(cursor: Cursor) -> [RuleId] {
  if cursor.expansion is some(position) { position.lineup.probes() } else { [] }
}

spec fn is_own_first_step(place: Place) -> Bool {
  place.expansion is none or place.expansion is some(Expansion { step: 0, is_probe: false, .. })
}

// Whether a machine is at this step of the turn that ran. If there's no such step, it has to be at
// the next turn after a probe, and otherwise at the next word.
spec fn has_reached(machine: Machine, step: Int, ran: Cursor, rules: Rules) -> Bool {
  if step < rules.steps_at(ran).size {
    machine.state.stage is :under_way(next)
      and next.turn == ran.expansion?.turn
      and next.step == step
  } else if ran.expansion is some(position) and position.is_in_probe() {
    machine.state.stage is :under_way(next) and next.turn == position.turn + 1 and next.step == 0
  } else {
    machine.state == State { address: wrapped(ran.address + 4) }
  }
}

// Whether all that has changed is that the word was freed. It keeps its bits and its probes.
spec fn is_freed(after: Machine, before: Machine) -> Bool {
  after == Machine { ..before, state: State { ..before.state, stage: after.state.stage } }
    and before.state.stage is :under_way(position)
    and after.state.stage is :freed(probed)
    and probed.word == position.lineup.word
    and probed.probes.value == position.lineup.probes()
}

spec fn has_returned(machine: Machine, saved: Saved) -> Bool {
  machine.suspended is none
    and machine.state == saved.state
    and every i in 0..28 { 16 <= i < 24 or machine.registers[i] == saved.registers[i] }
}

spec fn looks_the_same(one: Machine, two: Machine) -> Bool {
  one == Machine { ..two, registers: one.registers, suspended: one.suspended }
    and (every i in 0..16 { one.registers[i] == two.registers[i] })
    and one.suspended?.state == two.suspended?.state
    and if one.suspended is some(a) and two.suspended is some(b) {
      every i in 0..16 { a.registers[i] == b.registers[i] }
    } else {
      true
    }
}

// ## Lemmas

proof fn only_named_registers_matter(
  machine: Machine,
  other: Machine,
  rules: Rules,
  cursor: Cursor,
) {
  spec one = machine.perform(cursor, rules)
  spec two = other.perform(cursor, rules)
  spec instruction = rules.instruction_at(cursor, machine.memory)

  require Int(instruction.a) < 16 and Int(instruction.b) < 16 and Int(instruction.c) < 16
  require looks_the_same(machine, other)

  claim one.stopped == two.stopped and looks_the_same(one.machine, two.machine)
  claim every i in 16..28 {
    one.machine.registers[i] == machine.registers[i] or (i >= 24 and instruction.op == :iret)
  }

  prove meaning.effect(instruction, cursor.address, machine.registers, machine.memory)
    == meaning.effect(instruction, cursor.address, other.registers, other.memory)
}

proof fn steps_add_up(start: Progress, rules: Rules, first: Int, second: Int) {
  require first >= 0 and second >= 0 and (start.stopped is not none or start.machine.halt is none)
  decreases first
  claim start.go_on(rules, first).go_on(rules, second) == start.go_on(rules, first + second)
  claim start.go_on(rules, first).stopped is not none
    or start.go_on(rules, first).machine.halt is none

  if first > 0 and start.stopped is none {
    steps_add_up(
      start.machine.take_interrupt().look_again(rules).step(rules),
      rules,
      first - 1,
      second,
    )
  }
}
