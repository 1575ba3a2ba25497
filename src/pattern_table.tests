import /stock { stores }

const from_r15 = Pattern { mask: 0x000f_0000, bits: 0x000f_0000 }
const stores_from_r15 = Pattern { mask: 0xf00f_0000, bits: 0x400f_0000 }

test "a partial overlap is refused until a rule settles it, and that rule then has to stay" {
  var patterns = PatternTable.new()
  patterns.add(stores, RuleId(0))
  expect patterns.add(stores, RuleId(1)) fails :duplicate(_)
  patterns.add(from_r15, RuleId(1)) catch e { expect e == :ambiguous(RuleId(0), stores_from_r15) }
  expect patterns.rules.size == 1

  patterns.add(stores_from_r15, RuleId(1))
  patterns.add(from_r15, RuleId(2))
  expect patterns.winner(0x421f_0000) == stores_from_r15
  expect patterns.winner(0x421e_0000) == stores
  expect patterns.winner(0x321f_0000) == from_r15
  expect patterns.winner(0x321e_0000) is none

  expect patterns.remove(stores_from_r15) fails :settles_overlap(_, _)
  patterns.remove(stores)
  patterns.remove(stores_from_r15)
  expect patterns.remove(stores) fails :not_installed
  expect patterns.winner(0x421f_0000) == from_r15
}

test "fixing more bits doesn't settle a partial overlap" {
  var patterns = PatternTable.new()
  patterns.add(Pattern.parse("1"), RuleId(0))
  expect patterns.add(Pattern.parse("x111 1111"), RuleId(1)) fails :ambiguous(_, _)
}

// The patterns here only look at three bits, so a model can list the words that each one matches.
type Small = u8 where it < 8
type Change = add(Small, Small) | remove(Small, Small)

fn words_of(pattern: Pattern) -> List<u32> {
  List.filled_by(8, word => u32(word)).filter(word => (word & pattern.mask) == pattern.bits)
}

fn is_unambiguous(patterns: [Pattern]) -> Bool {
  patterns.all(p => patterns.all(q => {
    common = words_of(p).filter(word => words_of(q).has(word))
    common.is_empty() or patterns.count(each => words_of(each) == common) == 1
  }))
}

test "it agrees with a model that compares lists of words" (changes: List<Change>) {
  var patterns = PatternTable.new(), model = List<Pattern>()
  for change in changes {
    var wanted = copy model, is_accepted = true
    match change {
      :add(mask, word) => {
        pattern = Pattern { mask, bits: word & mask }
        wanted.push(pattern)
        patterns.add(pattern, RuleId(0)) catch _ { is_accepted = false }
      }
      :remove(mask, word) => {
        pattern = Pattern { mask, bits: word & mask }
        wanted.retain(other => other != pattern)
        patterns.remove(pattern) catch _ { is_accepted = false }
      }
    }

    expect is_accepted == (wanted != model and is_unambiguous(wanted))
    if is_accepted { model = wanted }
    for word in u32(0)..8 {
      matching = model.filter(pattern => words_of(pattern).has(word))
      expect patterns.winner(word) == matching.min_by(pattern => words_of(pattern).size)
    }
  }
}
