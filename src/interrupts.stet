// Interrupts are taken in the order that they arrive, between any two steps, and one at a time.

must only panic explicitly

import ./registers { Registers, slot, slot_count }
import ./state { State }

// All that the interrupted code needs to go on, including its place inside an expansion.
pub data Suspended { state: State, registers: Registers }

pub type Interrupts {
  pub readonly handlers: Deque<u32> = Deque(),
  pub readonly suspended: Suspended? = none,
}

pub fn Interrupts.new() -> Interrupts { Interrupts {} }

pub fn Interrupts.raise(edit self, handler: u32) {
  claim @handlers.items() == (old @handlers).items() + [handler] and @suspended == old @suspended

  @handlers.push_back(handler)
}

pub fn Interrupts.pending(self) -> Size { @handlers.size }

pub fn Interrupts.is_in_handler(self) -> Bool { @suspended is not none }

// Moves to the next waiting handler, unless one is running. Returns whether it did.
pub fn Interrupts.enter(edit self, edit state: State, registers: Registers) -> Bool {
  claim result == (old @suspended is none and old @handlers.size > 0)
  claim if result {
    @suspended == Suspended { state: old state, registers }
      and state.stage == :not_begun
      and [state.address] + @handlers.items() == (old @handlers).items()
  } else {
    identical(self, old self) and state == old state
  }

  if @is_in_handler() { return false }
  address = @handlers.pop_front() else return false
  @suspended = Suspended { state: replace(edit state, State { address }), registers }
  true
}

// Returns the state that was interrupted.
//
// The handler's own instructions may be expanded, so the scratch registers have to be put back
// along with the program's. The p registers aren't, or a counter would lose the handler's share.
pub fn Interrupts.leave(edit self, edit registers: Registers) -> State {
  require @is_in_handler()

  claim @suspended is none and identical(@handlers, old @handlers)
  claim old @suspended is some(saved) and result == saved.state and every i in 0..slot_count {
    registers[i]
      == if slot(:p0) <= i <= slot(:p7) { (old registers)[i] } else { saved.registers[i] }
  }

  var saved = @suspended.take() else never
  saved.registers[slot(:p0)..slot(:t0)].copy_from(registers[slot(:p0)..slot(:t0)])
  registers = saved.registers
  take saved.state
}
