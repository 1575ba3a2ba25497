// What a core has done, as its caller sees it. These are the totals of the ledger in ledger.stet.

import ./cursor { Cursor }
import ./outcome { Place }
import ./rule_id { RuleId }

// What a rule or a probe has run. A match is counted when its own first step has.
pub data RuleCounts { matches: Int, steps: Int, is_probe: Bool = false }

// The steps that it added. That's all of a probe's, and all but one in each match of a rule.
pub fn RuleCounts.overhead(self) -> Int {
  if @is_probe { @steps } else { @steps - @matches }
}

// `instructions` counts the program's own words, whether or not they were expanded.
pub data Counts { instructions: Int, steps: Int, interrupts: Int, rules: List<RuleCounts> }

pub fn Counts.overhead(self) -> Int { @steps - @instructions }

// A rule or a probe that hadn't been installed when these counts were taken has run nothing.
pub fn Counts.of_rule(self, id: RuleId) -> RuleCounts {
  claim result.steps == @of(:steps_of(id)) and result.matches == @of(:matches_of(id))
  claim never panics

  @rules.get(Int(id)) else RuleCounts { matches: 0, steps: 0 }
}

// One of the numbers of steps that a Counts holds.
internal spec type Tally = steps | instructions | steps_of(RuleId) | matches_of(RuleId)

// Whether running the step at this place adds one to the tally.
internal spec fn Tally.includes(self, place: Place) -> Bool {
  match self {
    :steps => true
    :instructions =>
      place.expansion is none or (place.expansion?.step == 0 and place.expansion?.is_probe == false)
    :steps_of(id) => place.expansion?.rule == id
    :matches_of(id) => place.expansion?.rule == id and place.expansion?.step == 0
  }
}

internal spec fn Tally.count_in(self, history: [Cursor]) -> Int {
  history.count(cursor => @includes(cursor.place()))
}

internal spec fn Counts.of(self, tally: Tally) -> Int {
  match tally {
    :steps => @steps
    :instructions => @instructions
    :steps_of(id) => @rules.get(Int(id))?.steps else 0
    :matches_of(id) => @rules.get(Int(id))?.matches else 0
  }
}
