// Where a core stands between two steps, and the moves that take it from one stage to another.
//
//   When                                  Move            The stage is then
//   A step has run                        before          under_way, or not_begun at a new word
//   A step faults                         after_fault     at_failed_check, freed, or as it was
//   A failed check is waived              after_waiver    under_way
//   A run starts, and it wasn't waived    without_waiver  as it was before the check failed
//   A freed word is tried again           for_retry       under_way, or not_begun if it has changed
//
// A jump, a halt or an interrupt leaves the core at an address whose word is `not_begun`, and an
// `iret` puts back the state that was interrupted.

must only panic explicitly

import ./cursor { Cursor, Lineup, Position }
import ./outcome { Place, Stop }
import ./rule_id { RuleId }

pub data State { address: u32, stage: Stage = :not_begun }

// How far the word at that address has got.
pub type Stage =
  // None of its steps has run, so it sees any change to memory, the rules or the probes.
  | not_begun
  // A step has run, so it's tied to its lineup. This is its next step.
  | under_way(Position)
  // This check of a probe's stopped the last run, and can be waived. A waiver ties the word to this
  // lineup, even if the check was its first step.
  | at_failed_check(Position)
  // Its own first step faulted after its probes. It has no rule until it's tried again.
  | freed(Probed)

// A word, and the probes that have run for it.
pub data Probed { word: u32, probes: Frozen<List<RuleId>> }

// The state in which this is the next step.
pub fn State.before(cursor: Cursor) -> State {
  if cursor.expansion is some(position) and not position.is_first_step() {
    State { address: cursor.address, stage: :under_way(position) }
  } else {
    State { address: cursor.address }
  }
}

pub fn State.after_fault(cursor: Cursor, stop: Stop) -> State {
  address = cursor.address
  position = cursor.expansion else return State { address }
  if position.is_in_probe() {
    if stop is :check_failed(_) { return State { address, stage: :at_failed_check(position) } }
  } else if position.turn > 0
      and position.step == 0
      and position.lineup.probe_list is some(probes) {
    return State { address, stage: :freed(Probed { word: position.lineup.word, probes }) }
  }

  State.before(cursor)
}

// The rest of the check's probe is passed over.
pub fn State.after_waiver(check: Cursor) -> State {
  proved require check.is_in_probe()

  Position { lineup, turn, .. } = check.expansion else never
  State { address: check.address, stage: :under_way(Position { lineup, turn: turn + 1 }) }
}

// A failed check that isn't waived is tried again.
pub fn State.without_waiver(self) -> State {
  if @failed_check() is some(check) { State.before(check) } else { self }
}

// Takes the word that's in memory now. If that's the one that was freed, it goes on after its
// probes, under the rule that wins now. Any other word starts afresh.
pub fn State.for_retry(self, word: u32, rule_for: pure fn(u32) -> RuleId?) -> State {
  if @stage is :freed(probed) and probed.word == word {
    lineup = Lineup { word, probe_list: probed.probes, rule: rule_for(word) }
    State {
      address: @address,
      stage: :under_way(Position { lineup, turn: probed.probes.value.size }),
    }
  } else {
    State { address: @address }
  }
}

// This is just an assignment. But copying a whole stage that has only just been built stalls the
// processor, which made stops and newly decoded words 4 to 9% slower than this.
pub inline fn State.replace_with(edit self, take next: State) {
  claim self == next

  @address = next.address
  match take next.stage {
    :not_begun => @stage = :not_begun
    :under_way(position) => @stage = :under_way(position)
    :at_failed_check(position) => @stage = :at_failed_check(position)
    :freed(probed) => @stage = :freed(probed)
  }
}

// The step that can be waived, if there is one.
pub fn State.failed_check(self) -> Cursor? {
  :at_failed_check(position) = @stage else return none
  Cursor { address: @address, expansion: position }
}

// What a caller sees. It names a rule or a probe only while the word is tied to those.
pub fn State.place(self) -> Place {
  claim result
    == if @without_waiver().stage is :under_way(next) {
      Cursor { address: @address, expansion: next }.place()
    } else {
      Place { address: @address }
    }

  match @stage {
    :under_way(position) => position.place(@address)
    :at_failed_check(position) if not position.is_first_step() => position.place(@address)
    :not_begun | :at_failed_check(_) | :freed(_) => Place { address: @address }
  }
}

// Whether a step can be tried from here, with no other move first.
pub spec fn State.is_ready(self) -> Bool { @stage is :not_begun | :under_way(_) }
