// An invented 32-bit processor whose decoder expands matching instructions into programmable
// sequences. It adds checks or counters to a running binary without moving any of its bytes.

pub module

import ./src/assembler
import ./src/core
import ./src/counts
import ./src/isa
import ./src/outcome
import ./src/pattern
import ./src/pattern_table
import ./src/probe
import ./src/rule
import ./src/rule_id
import ./src/syntax

pub type Expansion = outcome.Expansion

pub type Core = core.Core
pub type MemorySize = core.MemorySize
pub type OutsideMemory = core.OutsideMemory
pub type NothingToWaive = core.NothingToWaive
pub type Outcome = outcome.Outcome
pub type Stop = outcome.Stop
pub type Place = outcome.Place
pub type Counts = counts.Counts
pub type RuleCounts = counts.RuleCounts
pub type Pattern = pattern.Pattern
pub type BadPattern = pattern.BadPattern
pub type Rule = rule.Rule
pub type Probe = probe.Probe
pub type BadAddresses = probe.BadAddresses
pub type RuleId = rule_id.RuleId
pub type Refusal = pattern_table.Refusal
pub type Register = isa.Register
pub type Op = isa.Op
pub type Form = isa.Form
pub type Program = assembler.Program
pub type SyntaxError = syntax.SyntaxError

// Assembles a program that will be loaded at `origin`.
pub fn assemble(text: Str, origin: u32 = 0) -> Program fails SyntaxError {
  assembler.assemble(text, origin)
}
