// Ready-made patterns, rules and probes. A more specific rule replaces one of these rules for the
// words that it matches, so to keep a check whatever else is installed, use a probe.

pub module

import ./rewriter { BadAddresses, Pattern, Probe, Register, Rule, SyntaxError }
import ./src/isa { last_address }

pub const everything: Pattern = Pattern { mask: 0, bits: 0 }
pub const loads: Pattern = Pattern { mask: 0xf000_0000, bits: 0x3000_0000 }
pub const stores: Pattern = Pattern { mask: 0xf000_0000, bits: 0x4000_0000 }
pub const branches: Pattern = Pattern { mask: 0xf000_0000, bits: 0x5000_0000 }

// One of the private registers that keep their values for a whole run.
pub type PRegister = Register where it is :p0 | :p1 | :p2 | :p3 | :p4 | :p5 | :p6 | :p7

// Stops with `check_failed(code)` before a store that has any byte below the address in `low`, or
// at or above the one in `high`. The store's address is then in t0. Going on doesn't repeat a
// check that has passed, so after you move or narrow the range, `jump` to the store's own word.
pub fn check_stores(low: PRegister, high: PRegister, code: u32) -> Rule {
  check_range(stores, low, high, code)
}

// The same, for loads.
pub fn check_loads(low: PRegister, high: PRegister, code: u32) -> Rule {
  check_range(loads, low, high, code)
}

// Adds 1 to a register before each matching instruction, for other rules to read. For a total that
// only the caller needs, a rule of just `original` is counted with no overhead.
pub fn count_in(counter: PRegister, pattern: Pattern) -> Rule {
  assembled(pattern, "addi {counter.name}, {counter.name}, 1\noriginal")
}

// Adds 1 to a register before each matching instruction from `first` to `last`.
pub fn count_probe(
  counter: PRegister,
  pattern: Pattern,
  first: u32 = 0,
  last: u32 = last_address,
) -> Probe fails BadAddresses {
  assembled_probe(pattern, "addi {counter.name}, {counter.name}, 1", first, last)
}

// Stops each matching load or store from `first` to `last` just as `check_stores` would, with its
// address in t0, and lets other instructions by. The word itself still uses its own base register,
// so don't mend the address in t0. If you change that register, or move or narrow the range, `jump`
// to the word to have it checked again.
pub fn range_probe(
  low: PRegister,
  high: PRegister,
  code: u32,
  pattern: Pattern,
  first: u32 = 0,
  last: u32 = last_address,
) -> Probe fails BadAddresses {
  steps = "li t1, $size\nbeq t1, r0, end\n{range_checks(low, high, code)}\nend:"
  assembled_probe(pattern, steps, first, last)
}

// The access goes through t0, so it uses the address that was checked even if the caller changes
// its base register meanwhile.
fn check_range(pattern: Pattern, low: PRegister, high: PRegister, code: u32) -> Rule {
  assembled(pattern, "{range_checks(low, high, code)}\noriginal b=t0, imm=0")
}

// The last check catches an access whose end has wrapped around to 0. The address is checked before
// its end is worked out, so under a rule the caller can mend a stray one in t0.
fn range_checks(low: PRegister, high: PRegister, code: u32) -> Text {
  """
    addi  t0, $b, $imm
    ckgeu t0, {low.name}, {code}
    ckltu t0, {high.name}, {code}
    addi  t1, t0, $size
    ckgeu {high.name}, t1, {code}
    ckgeu t1, t0, {code}
    """
}

fn assembled(pattern: Pattern, replacement: Str) -> Rule {
  Rule.new(pattern, replacement) catch e { panic("a stock rule doesn't assemble: {e}") }
}

fn assembled_probe(pattern: Pattern, steps: Str, first: u32, last: u32) -> Probe
    fails BadAddresses {
  Probe.new(pattern, steps, first, last) catch SyntaxError(e) {
    panic("a stock probe doesn't assemble: {e}")
  }
}
