// A pattern stands for the set of words that it matches, and patterns are compared as those sets.

must not panic

import ./isa { Op }

// A word matches if it has `bits` in the positions that `mask` selects.
pub data Pattern { mask: u32, bits: u32 } where (bits & ~mask) == 0

pub data BadPattern { text: Text }

BadPattern is Shown {
  fn text(self) -> Text {
    if not looks_like_hex(@text) { return "`{@text}` isn't a pattern of up to 32 of 0, 1 and x" }
    "`{@text}` looks like hex, but patterns are bits and not hex. "
      + "For an op's pattern, use `Pattern.for_op`"
  }
}

// Reads bits from the highest down, as in "0100 xxxx xxxx 1111". An x matches either bit, and so
// does each bit that's left off the end. Spaces are ignored. Text such as "0x10" is refused, since
// it may be meant as an op's code, and its bits would silently match other ops.
pub fn Pattern.parse(text: Str) -> Pattern fails BadPattern {
  if looks_like_hex(text) { fail BadPattern { text } }
  var mask = u32(0), bits = u32(0), bit = u32(1) << 31
  for symbol in text.bytes {
    if symbol == ' ' { continue }
    if bit == 0 or symbol is not '0' | '1' | 'x' { fail BadPattern { text } }
    if symbol != 'x' { mask |= bit }
    if symbol == '1' { bits |= bit }
    bit >>= 1
  }

  Pattern { mask, bits }
}

fn looks_like_hex(text: Str) -> Bool {
  digits = text.trim_chars(" ").strip_prefix("0x") else return false
  not digits.is_empty() and digits.bytes.all(digit => digit.to_digit(16) is not none)
}

pub fn Pattern.for_op(op: Op) -> Pattern { Pattern { mask: 0xff00_0000, bits: u32(op.code) << 24 } }

Pattern is Shown {
  fn text(self) -> Text {
    var text = ""
    for position in reverse 0..32 {
      bit = u32(1) << position
      text.push(if (@mask & bit) == 0 { 'x' } else if (@bits & bit) == 0 { '0' } else { '1' })
      if position % 4 == 0 and position > 0 { text.push(' ') }
    }

    text
  }
}

pub fn Pattern.matches(self, word: u32) -> Bool { (word & @mask) == @bits }

// Whether this pattern is at least as specific as the other.
pub fn Pattern.is_within(self, other: Pattern) -> Bool {
  (other.mask & ~@mask) == 0 and other.matches(@bits)
}

pub fn Pattern.overlaps(self, other: Pattern) -> Bool {
  ((@bits ^ other.bits) & @mask & other.mask) == 0
}

// The pattern for the words that both match, if there are any.
pub fn Pattern.overlap(self, other: Pattern) -> Pattern {
  Pattern { mask: @mask | other.mask, bits: @bits | other.bits }
}

// The bit tricks above mean what their names say, for every word.
pub proof fn within_means_fewer_words(inner: Pattern, outer: Pattern, word: u32) {
  // If it isn't within, one of these two words shows it.
  claim inner.matches(inner.bits) and inner.matches(inner.bits | ~inner.mask)
  claim inner.is_within(outer)
    == (outer.matches(inner.bits) and outer.matches(inner.bits | ~inner.mask))

  claim if inner.is_within(outer) and inner.matches(word) { outer.matches(word) }
  claim if inner.is_within(outer) and outer.is_within(inner) { inner == outer }
}

pub proof fn overlap_means_shared_words(p: Pattern, q: Pattern, word: u32) {
  claim (p.matches(word) and q.matches(word)) == (p.overlaps(q) and p.overlap(q).matches(word))
  claim p.overlap(q).matches(p.overlap(q).bits)
}

pub proof fn laws_of_overlap(p: Pattern, q: Pattern) {
  claim if p.overlaps(q) { p.overlap(q).is_within(p) and p.overlap(q).is_within(q) }
  claim if p.is_within(q) { p.overlap(q) == p }
  claim if q.is_within(p) { p.overlap(q) == q }
  claim p.overlaps(q) == q.overlaps(p) and p.overlap(q) == q.overlap(p) and p.overlap(p) == p
}
