// What a core has done. Each step adds 1 to a single tally, and the counts are sums of those.

import ./pattern_table { RuleId }

// A match is counted when the first step of its expansion has run.
pub data RuleCounts { matches: Int, steps: Int }

// The steps that the rule added, beyond one for each word that it replaced.
pub fn RuleCounts.overhead(self) -> Int { @steps - @matches }

// `instructions` counts the program's own words, whether or not they were expanded.
pub data Counts { instructions: Int, steps: Int, rules: List<RuleCounts> }

pub fn Counts.overhead(self) -> Int { @steps - @instructions }

pub fn Counts.of_rule(self, id: RuleId) -> RuleCounts { @rules[Int(id)] }

// The first tally is for words that weren't expanded. Each rule then has one for its first step,
// and one for all the others. A rule only skips forward, so its first step runs once in a match.
pub const plain_tally: u32 = 0

pub fn tally_for(id: RuleId, step: Size) -> u32 {
  u32(2 * Int(id) + if step == 0 { 1 } else { 2 })
}

pub fn tallies_needed(rule_count: Size) -> Size { 2 * rule_count + 1 }

pub fn from_tallies(tallies: [Int], rule_count: Size) -> Counts {
  rules = List.filled_by(rule_count, id => {
    matches = tallies[tally_for(RuleId(id), 0)]
    RuleCounts { matches, steps: matches + tallies[tally_for(RuleId(id), 1)] }
  })

  Counts {
    instructions: tallies[plain_tally] + rules.sum(rule => rule.matches),
    steps: tallies.sum(),
    rules,
  }
}
