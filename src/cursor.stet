// A cursor points at one step of one word. The cache keeps one for each step that it has decoded.

import ./outcome { Expansion, Place }
import ./rule_id { RuleId }

// The address is always the program's own. Every step of an expansion has the matched word's, and a
// word with no probe or rule has no expansion.
pub data Cursor { address: u32, expansion: Position? = none }

// Each probe has a turn, and then the word has the last one. Turns and their steps count from 0.
pub data Position { lineup: Lineup, turn: Size = 0, step: Size = 0 }

// What a word runs under, even if memory or the table has changed since it was matched. With no
// rule, it runs bare. An empty list of probes is left out, so that a rule alone allocates nothing.
pub data Lineup { word: u32, probe_list: Frozen<List<RuleId>>?, rule: RuleId? }

pub fn Lineup.probes(self) -> [RuleId] {
  if @probe_list is some(list) { list.value } else { [] }
}

pub fn Position.is_in_probe(self) -> Bool { @turn < @lineup.probes().size }

pub fn Position.is_first_step(self) -> Bool { @turn == 0 and @step == 0 }

pub fn Position.place(self, address: u32) -> Place {
  word = @lineup.word

  // Every pause comes here, so a word with no probes doesn't look for one.
  if @lineup.probe_list is some(probes) and probes.value.get(@turn) is some(probe) {
    return Place {
      address,
      expansion: Expansion { rule: probe, word, step: @step, is_probe: true },
    }
  }

  rule = @lineup.rule else return Place { address }
  Place { address, expansion: Expansion { rule, word, step: @step } }
}

pub fn Cursor.is_in_probe(self) -> Bool { @expansion is some(position) and position.is_in_probe() }

pub fn Cursor.is_first_step(self) -> Bool {
  @expansion is some(position) and position.is_first_step()
}

pub fn Cursor.place(self) -> Place {
  if @expansion is some(position) { position.place(@address) } else { Place { address: @address } }
}
