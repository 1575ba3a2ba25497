// A rule is a pattern and the steps that replace each word that it matches.

import ./pattern { Pattern }
import ./step { Steps, read_steps }
import ./syntax { SyntaxError }

pub type Rule { pub readonly pattern: Pattern, internal readonly steps: Steps }

// Assembles a replacement, which is written as README.md describes.
pub fn Rule.new(pattern: Pattern, replacement: Str) -> Rule fails SyntaxError {
  Rule { pattern, steps: read_steps(replacement, :rule, objection_to: _ => none) }
}
