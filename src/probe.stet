// A probe watches a word without replacing it. Its steps run before the word does, and can stop
// the run, but can't change anything that the program sees.

import ./isa { last_address }
import ./pattern { Pattern }
import ./step { Step, Steps, read_steps }
import ./syntax { SyntaxError }

// It covers the program's addresses from `first` to `last`, both included.
pub type Probe {
  pub readonly pattern: Pattern,
  pub readonly first: u32,
  pub readonly last: u32,
  internal readonly steps: Steps,
} where first <= last, every step in steps { objection_to(step) is none }

pub data BadAddresses { first: u32, last: u32 }

BadAddresses is Shown {
  fn text(self) -> Text {
    "a probe's first address, 0x{@first.hex(4)}, is above its last, 0x{@last.hex(4)}"
  }
}

// Assembles a probe's steps, which are written as a rule's are.
pub fn Probe.new(pattern: Pattern, text: Str, first: u32 = 0, last: u32 = last_address) -> Probe
    fails SyntaxError | BadAddresses {
  claim if succeeds {
    result.pattern == pattern and result.first == first and result.last == last
  }

  if first > last { fail BadAddresses { first, last } }
  Probe { pattern, first, last, steps: read_steps(text, :probe, objection_to) }
}

pub fn Probe.watches(self, address: u32, word: u32) -> Bool {
  @first <= address <= @last and @pattern.matches(word)
}

// Why a probe can't have this step, if it can't.
fn objection_to(step: Step) -> Str? {
  op = step.op else return "a probe can't use `original`, since the word runs after its probes"
  if op is :sb | :sh | :sw { return "a probe can't store" }
  if op == :halt {
    return "a probe can't halt, so use `trap` or a check to stop the run"
  }

  if op == :iret { return "a probe can't end a handler" }
  if op == :jalr or (op.has_target() and step.skips_to is none) {
    return "a probe can only branch or jump to its own labels"
  }

  is_hidden = step.a is :named(register) and (register == :r0 or register.is_private())
  if op.writes_a() and not is_hidden {
    return "a probe can only put a result in a p register, a t register or r0"
  }

  none
}
