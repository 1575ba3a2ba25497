// All that a core needs to know to take its next step. Callers only see the `Place` that it gives.

import ./outcome { Expansion, Place }
import ./rule_id { RuleId }

// The address is always the program's own. Every step of an expansion has the matched word's.
pub data Cursor {
  address: u32,
  // The word's own first step faulted after its probes. The lineup then only says which word they
  // ran for, since the next try looks at memory and the table again.
  must_look_again: Bool = false,
  expansion: Position? = none,
}

// Each probe has a turn, and then the word has the last one. Turns and their steps count from 0.
pub data Position { lineup: Lineup, turn: Size = 0, step: Size = 0 }

// What a word runs under, even if memory or the table has changed since it was matched. With no
// rule, it runs bare. An empty list of probes is left out, so that a rule alone allocates nothing.
pub data Lineup { word: u32, probe_list: Frozen<List<RuleId>>?, rule: RuleId? }

pub fn Lineup.probes(self) -> [RuleId] {
  if @probe_list is some(list) { list.value } else { [] }
}

pub fn Position.is_in_probe(self) -> Bool { @turn < @lineup.probes().size }

pub fn Cursor.is_in_probe(self) -> Bool { @expansion is some(position) and position.is_in_probe() }

pub fn Cursor.is_first_step(self) -> Bool {
  @expansion is some(position) and position.turn == 0 and position.step == 0
}

// Until its first step has run, a word isn't tied to a lineup, so it sees any change to either.
pub fn Cursor.settled(self) -> Cursor {
  if @expansion is none or @is_first_step() { Cursor { address: @address } } else { self }
}

pub fn Cursor.is_just_after_probes(self) -> Bool {
  @expansion is some(Position { lineup, turn, step: 0 }) and 0 < turn == lineup.probes().size
}

// Where a core is left when the step at this cursor faults.
pub fn Cursor.after_fault(self) -> Cursor {
  if @is_just_after_probes() { Cursor { ..self, must_look_again: true } } else { @settled() }
}

pub fn Cursor.place(self) -> Place {
  if @must_look_again { return Place { address: @address } }
  Position { lineup, turn, step } = @expansion else return Place { address: @address }
  word = lineup.word

  // Every pause comes here, so a word with no probes doesn't look for one.
  if lineup.probe_list is some(probes) and probes.value.get(turn) is some(probe) {
    return Place {
      address: @address,
      expansion: Expansion { rule: probe, word, step, is_probe: true },
    }
  }

  rule = lineup.rule else return Place { address: @address }
  Place { address: @address, expansion: Expansion { rule, word, step } }
}
