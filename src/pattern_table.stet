// The table that picks a rule for a word. It never holds two overlapping patterns without holding
// their overlap too, though that may be one of the two. So of the patterns that match a word, one
// is always within all the others.

must not panic

import ./pattern { Pattern, laws_of_overlap, overlap_means_shared_words }
import ./rule_id { RuleId }

pub type PatternTable {
  pub readonly rules: Map<Pattern, RuleId> = Map(),
  // A word can only match one pattern for each mask, and even a large table has few masks.
  masks: Set<u32> = Set(),
}
  claim every p, _ in @rules { @masks.has(p.mask) }
  claim every p, _ in @rules {
    every q, _ in @rules {
      if p.overlaps(q) { @rules.has(p.overlap(q)) }
    }
  }

pub type Refusal =
  // That rule already has this pattern.
  | duplicate(RuleId)
  // That rule shares these words with the new one, and neither is more specific.
  | ambiguous(RuleId, Pattern)
  // The rule to be removed is what settles the overlap of these two.
  | settles_overlap(RuleId, RuleId)
  | not_installed

Refusal is Shown {
  fn text(self) -> Text {
    match self {
      :duplicate(other) => "rule {Int(other)} already has this pattern"
      :ambiguous(other, overlap) =>
        "it's ambiguous with rule {Int(other)}, so first install a rule for {overlap}"
      :settles_overlap(a, b) => "without it, rules {Int(a)} and {Int(b)} would be ambiguous"
      :not_installed => "that rule isn't installed"
    }
  }
}

pub fn PatternTable.new() -> PatternTable {
  claim result.rules.is_empty()

  PatternTable {}
}

// Returns the most specific pattern that matches the word.
pub fn PatternTable.winner(self, word: u32) -> Pattern? {
  claim if result is some(best) { @rules.has(best) and best.matches(word) }
  claim every other, _ in @rules {
    if other.matches(word) { result is some(best) and best.is_within(other) }
  }

  var best: Pattern? = none
  for mask in @masks {
    invariant if best is some(found) { @rules.has(found) and found.matches(word) }
    invariant every other, _ in @rules {
      if not _rest.has(other.mask) and other.matches(word) {
        best is some(found) and found.is_within(other)
      }
    }

    pattern = Pattern { mask, bits: word & mask }
    spec earlier = best else pattern
    proof overlap_means_shared_words(pattern, earlier, word)
    proof laws_of_overlap(pattern, earlier)
    prove pattern.matches(word)
    prove every other, _ in @rules {
      if other.mask == mask and other.matches(word) { other == pattern }
    }

    if @rules.has(pattern) { best = pattern.overlap(best else pattern) }
  }

  best
}

pub fn PatternTable.add(edit self, pattern: Pattern, id: RuleId) fails Refusal {
  spec before = old @rules

  claim succeeds == can_add(pattern, before)
  claim if fails refusal { is_reason_not_to_add(refusal, pattern, before) }
  claim if succeeds { @rules.get(pattern) == id } else { identical(self, old self) }
  claim every other: Pattern { other == pattern or @rules.get(other) == before.get(other) }

  if @rules.get(pattern) is some(other_id) { fail :duplicate(other_id) }
  for other, other_id in @rules {
    invariant every done, _ in @rules {
      _rest.has(done)
        or not pattern.overlaps(done)
        or pattern.overlap(done) == pattern
        or @rules.has(pattern.overlap(done))
    }

    overlap = pattern.overlap(other)
    if pattern.overlaps(other) and overlap != pattern and not @rules.has(overlap) {
      prove is_ambiguous(pattern, other, before) by { laws_of_overlap(pattern, other) }
      fail :ambiguous(other_id, overlap)
    }
  }

  prove every other, _ in @rules { not is_ambiguous(pattern, other, before) } by {
    laws_of_overlap(pattern, other)
  }

  @rules[pattern] = id
  @masks.add(pattern.mask)
  prove every p, _ in @rules {
    every q, _ in @rules {
      if p.overlaps(q) { @rules.has(p.overlap(q)) }
    }
  } by {
    laws_of_overlap(p, q)
  }
}

pub spec fn can_add(pattern: Pattern, rules: Map<Pattern, RuleId>) -> Bool {
  not rules.has(pattern) and every other, _ in rules { not is_ambiguous(pattern, other, rules) }
}

pub spec fn is_reason_not_to_add(
  refusal: Refusal,
  pattern: Pattern,
  rules: Map<Pattern, RuleId>,
) -> Bool {
  match refusal {
    :duplicate(id) => rules.get(pattern) == id
    :ambiguous(id, overlap) => any other, other_id in rules {
      other_id == id and is_ambiguous(pattern, other, rules) and overlap == pattern.overlap(other)
    }
    else => false
  }
}

spec fn is_ambiguous(p: Pattern, q: Pattern, rules: Map<Pattern, RuleId>) -> Bool {
  p.overlaps(q) and not p.is_within(q) and not q.is_within(p) and not rules.has(p.overlap(q))
}

pub fn PatternTable.remove(edit self, pattern: Pattern) fails Refusal {
  spec before = old @rules

  claim succeeds == (before.has(pattern) and not is_needed(pattern, before))
  claim if fails refusal {
    if before.has(pattern) {
      is_reason_to_keep(refusal, pattern, before)
    } else {
      refusal == :not_installed
    }
  }

  claim if succeeds { not @rules.has(pattern) } else { identical(self, old self) }
  claim every other: Pattern { other == pattern or @rules.get(other) == before.get(other) }

  if not @rules.has(pattern) { fail :not_installed }
  for p, p_id in @rules {
    invariant every done, _ in @rules {
      _rest.has(done) or every q, _ in @rules { not settles(pattern, done, q) }
    }

    prove every q, _ in @rules {
      if settles(pattern, p, q) { pattern.is_within(p) }
    } by {
      laws_of_overlap(p, q)
    }

    if p == pattern or not pattern.is_within(p) { continue }
    for q, q_id in @rules {
      invariant every done, _ in @rules { _rest.has(done) or not settles(pattern, p, done) }

      if q != pattern and p.overlaps(q) and p.overlap(q) == pattern {
        prove settles(pattern, p, q)
        fail :settles_overlap(p_id, q_id)
      }
    }
  }

  @rules.swap_remove(pattern)
  if not @rules.any((other, _) => other.mask == pattern.mask) { @masks.swap_remove(pattern.mask) }
}

pub spec fn is_needed(pattern: Pattern, rules: Map<Pattern, RuleId>) -> Bool {
  any p, _ in rules {
    any q, _ in rules { settles(pattern, p, q) }
  }
}

pub spec fn is_reason_to_keep(
  refusal: Refusal,
  pattern: Pattern,
  rules: Map<Pattern, RuleId>,
) -> Bool {
  refusal is :settles_overlap(first, second) and any p, p_id in rules {
    any q, q_id in rules { p_id == first and q_id == second and settles(pattern, p, q) }
  }
}

spec fn settles(pattern: Pattern, p: Pattern, q: Pattern) -> Bool {
  p != pattern and q != pattern and p.overlaps(q) and p.overlap(q) == pattern
}
