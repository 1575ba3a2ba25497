// Where a core is, and why it stopped there.

import ./rule_id { RuleId }

// The address is always the program's own. Every step of an expansion has the matched word's.
pub data Place { address: u32, expansion: Expansion? = none }

// The word is the one that was matched, even if memory has changed since. In a probe, `rule` is
// that probe's id. Each rule and each probe counts its own steps from 0.
pub data Expansion { rule: RuleId, word: u32, step: Size, is_probe: Bool = false }

Place is Shown {
  fn text(self) -> Text {
    expansion = @expansion else return "0x{@address.hex(4)}"
    kind = if expansion.is_probe { "probe" } else { "rule" }
    "0x{@address.hex(4)}, step {expansion.step} of {kind} {Int(expansion.rule)}"
  }
}

// After `out_of_steps` or `trap`, the next run goes on with the next step. The cases below `halted`
// are faults: their step had no effect and wasn't counted, and the next run tries it again,
// unless it's a probe's check that the caller waives. If it was the word's own first step, that try
// looks at memory and the table again.
pub type Stop =
  | out_of_steps
  | trap(u32)
  | halted(u32)
  | check_failed(u32)
  | illegal_instruction
  | iret_outside_handler
  | divided_by_zero
  | misaligned(u32)
  | outside_memory(u32)

// The place is that of the step that stopped the run. For `out_of_steps`, it's the next step's.
pub data Outcome { stop: Stop, place: Place }

Outcome is Shown {
  fn text(self) -> Text { "{@stop} at {@place}" }
}
