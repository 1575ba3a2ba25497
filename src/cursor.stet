// All that a core needs to know to take its next step. Callers only see the `Place` that it gives.

import ./outcome { Expansion, Place }
import ./pattern_table { RuleId }

// The address is always the program's own. Every step of an expansion has the matched word's.
pub data Cursor { address: u32, expansion: Position? = none }

// The word is the one that was matched, even if memory has changed since. Steps count from 0.
pub data Position { rule: RuleId, word: u32, step: Size }

// Until its first step has run, a word isn't tied to a rule, so it sees any change to either.
pub fn Cursor.settled(self) -> Cursor {
  if @expansion?.step == 0 { Cursor { address: @address } } else { self }
}

pub fn Cursor.place(self) -> Place {
  Position { rule, word, step } = @expansion else return Place { address: @address }
  Place { address: @address, expansion: Expansion { rule, word, step } }
}
