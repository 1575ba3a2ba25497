// The inner loop, which runs micro-ops until something needs the core's attention.

must only panic explicitly

import ./cache {
  DecoderInput, Micro, are_listed, are_right, is_at, is_right_at, is_start, only_code_matters,
  start_of, unknown,
}
import ./cursor { Cursor }
import ./isa { Instruction, Op, word_size }
import ./ledger { are_exact, cell_for, step_is_counted }
import ./meaning
import ./model { Machine, Progress, Rules }
import ./outcome { Outcome, Stop }
import ./registers { Registers, values_of }
import ./state { State }

// Why the loop ended at a micro-op.
pub type Event =
  // It hasn't run: there are no steps left, it's a link to code that isn't decoded, or it faulted.
  | paused
  | faulted(Stop)
  // It has run, and the core has to count it and move on.
  | jumped(u32)
  | returned
  | wrote_code
  | trapped(u32)
  | halted(u32)

pub data Ending { event: Event, index: Size, steps_left: Int, history: ProofOnly<List<Cursor>> }

// The last two parameters are only for proofs. They're what the core is on entry.
pub fn run(
  edit micros: [Micro],
  cursors: [Cursor],
  starts: [u32],
  edit registers: Registers,
  edit memory: [u8],
  edit cells: [Int],
  first: Size,
  max_steps: Int,
  rules: ProofOnly<Rules>,
  machine: ProofOnly<Machine>,
) -> Ending {
  spec whole_run = Progress { machine }.go_on(rules, max_steps)

  proved require are_right(micros, cursors, starts, DecoderInput { memory, rules })
  proved require machine.memory == memory and machine.registers == values_of(registers)
  proved require are_exact(cells, rules.catalog.entries, machine.history)
  proved require is_at(cursors, starts, first, machine.state)
    and not machine.has_interrupt_to_take()

  // Only a store to code leaves the cache stale.
  claim are_listed(micros, cursors, starts) and starts.size == memory.size / 4
  claim result.event == :wrote_code
    or are_right(micros, cursors, starts, DecoderInput { memory, rules })

  claim 0 < result.index < cursors.size
    and DecoderInput { memory, rules }.can_resume(State.before(cursors[result.index]))
    and (cursors[result.index].expansion is none or rules.can_run_from(cursors[result.index]))

  // It makes progress, unless it starts at a link.
  claim result.steps_left <= max_steps
  claim if max_steps > 0 and (old micros)[first].op is not none and result.event == :paused {
    result.steps_left < max_steps
  }

  claim if result.event != :paused {
    result.steps_left > 0
      and micros[result.index].op is not none
      and micros[result.index].cell == cell_for(cursors[result.index].place())
      and is_at(cursors, starts, result.index + 1, rules.after(cursors[result.index]))
  }

  // Finishing the last step and going on gives the same run as the plain processor's.
  claim whole_run == result.go_on(
    moved(machine, cursors[result.index], registers, memory, result.history),
    cursors[result.index],
    rules,
  )

  claim are_exact(cells, rules.catalog.entries, result.history)

  var index = first, steps_left = max_steps
  spec var history = machine.history
  while steps_left > 0 {
    invariant are_right(micros, cursors, starts, DecoderInput { memory, rules })
    invariant 0 < index < cursors.size
      and is_at(cursors, starts, index, State.before(cursors[index]))
    invariant steps_left < max_steps
      or (steps_left == max_steps
        and (index == first and micros[first].op is not none or (old micros)[first].op is none))

    // A link never leads to another.
    decreases (steps_left, if micros[index].op is none { 1 } else { 0 })
    invariant are_exact(cells, rules.catalog.entries, history)
    invariant whole_run
      == Progress { machine: moved(machine, cursors[index], registers, memory, history) }.go_on(
        rules, steps_left,
      )

    spec (at, cursor, input) = (index, cursors[index], DecoderInput { memory, rules })
    spec now = moved(machine, cursor, registers, memory, history)
    prove is_right_at(micros[index], index, cursors, starts, input)
    edit micro = micros[index]
    op = micro.op else {
      index = follow(edit micro, starts) catch _ { break }
      continue
    }

    spec instruction = rules.instruction_at(cursor, memory)
    spec effect = meaning.effect(instruction, cursor.address, now.registers, now.memory)

    // The plain processor's next step is the one at this cursor, and this micro-op performs it.
    prove now.step(rules) == now.perform(cursor, rules)
    prove op == instruction.op and micro.performs(instruction, cursor.address)
    index = step(op, edit micro, index, cursors, starts, edit registers, edit memory) catch event {
      prove now.perform(cursor, rules)
        == event.finish(moved(machine, cursor, registers, memory, history), cursor, rules)

      // The cache is still right, unless the step stored to code.
      prove are_right(micros, cursors, starts, input)
      proof if event != :wrote_code {
        only_code_matters(micros, cursors, starts, input, DecoderInput { memory, rules })
      }

      // The step that ends the loop isn't counted here.
      return Ending { event, index, steps_left, history: proof_only(history) }
    }

    proof step_is_counted(cells, rules.catalog, history, cursor)
    cells[micro.cell] += 1
    steps_left -= 1
    spec history = history + [cursor]

    // The cache is still right, since the step didn't store to code.
    prove is_right_at(micro, at, cursors, starts, input)
    prove are_right(micros, cursors, starts, input)
    proof only_code_matters(micros, cursors, starts, input, DecoderInput { memory, rules })

    // The step had its instruction's effect on the registers, on memory and on the cursor.
    prove values_of(registers) == effect.on_registers(instruction, cursor.address, now.registers)
    prove memory == effect.on_memory(instruction, now.registers, now.memory)
    prove is_at(cursors, starts, index, now.perform(cursor, rules).machine.state)

    // So the loop and the plain processor are in the same state again.
    prove now.perform(cursor, rules)
      == Progress { machine: moved(machine, cursors[index], registers, memory, history) }
  }

  Ending { event: :paused, index, steps_left, history: proof_only(history) }
}

// A machine, with all that the loop changes.
spec fn moved(
  machine: Machine,
  cursor: Cursor,
  registers: Registers,
  memory: [u8],
  history: [Cursor],
) -> Machine {
  Machine {
    ..machine,
    state: State.before(cursor),
    registers: values_of(registers),
    memory,
    history,
  }
}

// The rest of a run, from where the loop ended.
pub spec fn Ending.go_on(self, machine: Machine, cursor: Cursor, rules: Rules) -> Progress {
  steps_left = if @event == :paused { @steps_left } else { @steps_left - 1 }
  @event.finish(machine, cursor, rules).go_on(rules, steps_left)
}

// What the core still has to do for the step that ended the loop.
pub spec fn Event.finish(self, machine: Machine, cursor: Cursor, rules: Rules) -> Progress {
  done = Machine { ..machine, state: rules.after(cursor), history: machine.history + [cursor] }
  match self {
    :paused => Progress { machine }
    :faulted(stop) => machine.fault(stop, cursor)
    :jumped(address) => Progress { machine: Machine { ..done, state: State { address } } }
    :returned => if machine.suspended is some(saved) {
      Progress { machine: done.return_to(saved) }
    } else {
      machine.fault(:iret_outside_handler, cursor)
    }
    :wrote_code => Progress { machine: done }
    :trapped(code) => done.stop(:trap(code), cursor)
    :halted(value) => {
      halt = Outcome { stop: :halted(value), place: cursor.place() }
      Machine { ..done, state: State { address: cursor.address }, halt }.stop(halt.stop, cursor)
    }
  }
}

// Runs one micro-op, and returns the index of the next.
inline fn step(
  op: Op,
  edit micro: Micro,
  index: Size,
  cursors: [Cursor],
  starts: [u32],
  edit r: Registers,
  edit memory: [u8],
) -> Size fails Event {
  spec before = values_of(old r)

  proved require index < cursors.size
  claim micro == Micro { ..old micro, target: micro.target }
  claim micro.target == old micro.target
    or (old micro.target == unknown and is_start(starts, micro.imm, micro.target))
  claim every instruction: Instruction {
    if cursors.get(index)?.address is some(pc)
        and op == instruction.op
        and (old micro).performs(instruction, pc) {
      effect = meaning.effect(instruction, pc, before, old memory)
      values_of(r) == effect.on_registers(instruction, pc, before)
        and memory == effect.on_memory(instruction, before, old memory)
        and match effect {
          :nothing | :sets(_) => succeeds and result == index + 1
          :stores(address) => if start_of(starts, address) is none {
            succeeds and result == index + 1
          } else {
            fails :wrote_code
          }
          :branches(address) | :calls(address) => if op != :jalr and old micro.target != unknown {
            succeeds and result == old micro.target
          } else {
            if succeeds {
              is_start(starts, address, result)
            } else {
              fails :jumped(to) and to == address
            }
          }
          :traps(code) => fails :trapped(given) and given == code
          :halts(value) => fails :halted(given) and given == value
          :returns => fails :returned
          :faults(stop) => fails :faulted(given) and given == stop
        }
    }
  }

  Micro { a, b, c, imm, .. } = micro
  match op {
    :illegal => fail :faulted(:illegal_instruction)
    :nop => {}
    :halt => fail :halted(r[a])
    :trap => fail :trapped(imm)
    :iret => fail :returned

    :add => r[a] = r[b] +% r[c]
    :bitand => r[a] = r[b] & r[c]
    :bitor => r[a] = r[b] | r[c]
    :xor => r[a] = r[b] ^ r[c]
    :sll => r[a] = r[b] <<% (r[c] & 31)
    :srl => r[a] = r[b] >> (r[c] & 31)
    :sra => r[a] = u32.wrap(signed(r[b]) >> (r[c] & 31))
    :slt => r[a] = u32(Int(signed(r[b]) < signed(r[c])))
    :sltu => r[a] = u32(Int(r[b] < r[c]))
    :sub => r[a] = r[b] -% r[c]
    :mul => r[a] = r[b] *% r[c]
    :divu => r[a] = r[b] / divisor(r[c])
    :remu => r[a] = r[b] % divisor(r[c])

    :addi => r[a] = r[b] +% imm
    :bitandi => r[a] = r[b] & imm
    :bitori => r[a] = r[b] | imm
    :xori => r[a] = r[b] ^ imm
    :slli => r[a] = r[b] <<% (imm & 31)
    :srli => r[a] = r[b] >> (imm & 31)
    :srai => r[a] = u32.wrap(signed(r[b]) >> (imm & 31))
    :slti => r[a] = u32(Int(signed(r[b]) < signed(imm)))
    :sltui => r[a] = u32(Int(r[b] < imm))
    :lui => r[a] = imm <<% 16

    :lbu => r[a] = memory[locate(r[b] +% imm, 1, memory.size)]
    :lhu => r[a] = memory.load_le16(locate(r[b] +% imm, 2, memory.size))
    :lw => r[a] = memory.load_le32(locate(r[b] +% imm, 4, memory.size))
    :lb => r[a] = u32.wrap(i8.wrap(memory[locate(r[b] +% imm, 1, memory.size)]))
    :lh => r[a] = u32.wrap(i16.wrap(memory.load_le16(locate(r[b] +% imm, 2, memory.size))))
    :sb => store(r[a], r[b] +% imm, 1, starts, edit memory)
    :sh => store(r[a], r[b] +% imm, 2, starts, edit memory)
    :sw => store(r[a], r[b] +% imm, 4, starts, edit memory)

    :beq => if r[a] == r[b] { return follow(edit micro, starts) }
    :bne => if r[a] != r[b] { return follow(edit micro, starts) }
    :blt => if signed(r[a]) < signed(r[b]) { return follow(edit micro, starts) }
    :bge => if signed(r[a]) >= signed(r[b]) { return follow(edit micro, starts) }
    :bltu => if r[a] < r[b] { return follow(edit micro, starts) }
    :bgeu => if r[a] >= r[b] { return follow(edit micro, starts) }
    :jal => {
      r[a] = cursors[index].address +% word_size
      return follow(edit micro, starts)
    }
    :jalr => {
      address = r[b] +% imm
      r[a] = cursors[index].address +% word_size
      return look_up(address, starts)
    }

    :ckeq => verify(r[a] == r[b], imm)
    :ckne => verify(r[a] != r[b], imm)
    :cklt => verify(signed(r[a]) < signed(r[b]), imm)
    :ckge => verify(signed(r[a]) >= signed(r[b]), imm)
    :ckltu => verify(r[a] < r[b], imm)
    :ckgeu => verify(r[a] >= r[b], imm)
  }

  index + 1
}

inline fn signed(value: u32) -> i32 { i32.wrap(value) }

inline fn divisor(value: u32) -> u32 fails Event {
  if value == 0 { fail :faulted(:divided_by_zero) }
  value
}

inline fn verify(holds: Bool, code: u32) fails Event {
  if not holds { fail :faulted(:check_failed(code)) }
}

// Returns why a fetch, a load or a store of `size` bytes can't be made, if it can't.
pub inline fn access_fault(address: u32, size: u8, memory_size: Size) -> Stop? {
  require size > 0

  if address % size != 0 { return :misaligned(address) }
  if Int(address) + size > memory_size { return :outside_memory(address) }
  none
}

inline fn locate(address: u32, size: u8, memory_size: Size) -> Size fails Event {
  if access_fault(address, size, memory_size) is some(stop) { fail :faulted(stop) }
  address
}

inline fn store(value: u32, address: u32, size: u8, starts: [u32], edit memory: [u8]) fails Event {
  at = locate(address, size, memory.size)
  match size {
    1 => memory[at] = u8.wrap(value)
    2 => memory.store_le16(at, u16.wrap(value))
    else => memory.store_le32(at, value)
  }

  // An aligned store is inside one word.
  if start_of(starts, address) is not none { fail :wrote_code }
}

// Returns the index of a fixed target, which is looked up only once.
inline fn follow(edit micro: Micro, starts: [u32]) -> u32 fails Event {
  if micro.target == unknown { micro.target = look_up(micro.imm, starts) }
  micro.target
}

inline fn look_up(address: u32, starts: [u32]) -> u32 fails Event {
  if address % word_size != 0 { fail :jumped(address) }
  start_of(starts, address) else fail :jumped(address)
}
