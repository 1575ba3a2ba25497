// What a run means, for a processor that has no cache. Only proofs use this.

import ./isa { Instruction }
import ./meaning { word_at, wrapped }
import ./outcome { Expansion, Place }
import ./pattern_table { PatternTable }
import ./rule { Rule, Step }

// The table, and every rule that has ever been in it.
pub spec data Rules { patterns: PatternTable, by_id: List<Rule> }

// The first step of the word at an address, which is that of the rule that the table picks.
pub spec fn Rules.first_step(self, address: u32, word: u32) -> Place {
  opaque

  claim result.address == address and result.settled() == Place { address }

  pattern = @patterns.winner(word) else return Place { address }
  Place { address, expansion: Expansion { rule: @patterns.rules[pattern], word, step: 0 } }
}

// The steps of the expansion that a place is in. It has none if it's outside one.
pub spec fn Rules.steps_at(self, place: Place) -> [Step] {
  expansion = place.expansion else return []
  if 0 <= Int(expansion.rule) < @by_id.size { @by_id[Int(expansion.rule)].steps } else { [] }
}

pub spec fn Rules.step_at(self, place: Place) -> Step? {
  @steps_at(place).get(try place.expansion?.step)
}

// A core is only left inside an expansion once a step of that has run.
pub spec fn Rules.can_resume(self, place: Place) -> Bool {
  place.expansion is none or (@step_at(place) is not none and place.expansion?.step != 0)
}

// A step of an expansion comes from its rule, and is never looked up in the table.
pub spec fn Rules.instruction_at(self, place: Place, memory: [u8]) -> Instruction {
  if place.expansion is some(expansion) and @step_at(place) is some(step) {
    step.fill(expansion.word, place.address)
  } else {
    isa.decode(word_at(memory, place.address))
  }
}

// A later step of the same expansion, or the program's next word if there's no such step.
pub spec fn Rules.onward(self, place: Place, step: Int) -> Place {
  if place.expansion is some(expansion) and 0 <= step < @steps_at(place).size {
    Place { ..place, expansion: Expansion { ..expansion, step } }
  } else {
    Place { address: wrapped(place.address + 4) }
  }
}

pub spec fn Rules.after(self, place: Place) -> Place {
  @onward(place, (place.expansion?.step else 0) + 1)
}

// Where the step at a place goes if it's taken, when that's one of its rule's labels.
pub spec fn Rules.skip_from(self, place: Place) -> Place? {
  @onward(place, try @step_at(place)?.skips_to)
}
