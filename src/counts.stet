// What a core has done.

import ./outcome { Place }
import ./pattern_table { RuleId }

// A match is counted when the first step of its expansion has run.
pub data RuleCounts { matches: Int, steps: Int }

// The steps that the rule added, beyond one for each word that it replaced.
pub fn RuleCounts.overhead(self) -> Int { @steps - @matches }

// `instructions` counts the program's own words, whether or not they were expanded.
pub data Counts { instructions: Int, steps: Int, interrupts: Int, rules: List<RuleCounts> }

pub fn Counts.overhead(self) -> Int { @steps - @instructions }

pub fn Counts.of_rule(self, id: RuleId) -> RuleCounts { @rules[Int(id)] }

// Makes sure that the first `rule_count` rules are listed.
internal fn Counts.list_rules(edit self, rule_count: Int) {
  while @rules.size < rule_count { @rules.push(RuleCounts { matches: 0, steps: 0 }) }
}

// Records that the step at a place has run this many times.
internal fn Counts.record(edit self, place: Place, runs: Int) {
  // A rule only skips forward, so its first step runs exactly once in each match.
  words = if (place.expansion?.step else 0) == 0 { runs } else { 0 }
  @instructions += words
  @steps += runs

  id = Int(place.expansion?.rule else return)
  @list_rules(id + 1)
  @rules[id].matches += words
  @rules[id].steps += runs
}
