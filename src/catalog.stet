// A core lists every rule and probe that it has been given, by id. A removed one stays listed,
// since an expansion that has begun may still have to run it.

must only panic explicitly

import ./cursor { Lineup }
import ./pattern_table { RuleId }
import ./probe { Probe }
import ./rule { Rule, Step, bare }

pub type Entry = rule(Rule) | probe(Probe)

pub fn steps_of_turn(lineup: Lineup, turn: Size, entries: [Entry]) -> [Step] {
  id = lineup.probes().get(turn) else lineup.rule else return bare
  match entries[Int(id)] {
    :rule(rule) => rule.steps
    :probe(probe) => probe.steps
  }
}
