test "a pattern is read from its highest bit" {
  expect Pattern.parse("") == Pattern { mask: 0, bits: 0 }
  expect Pattern.parse("0100 xxxx xxxx 1111") == Pattern { mask: 0xf00f_0000, bits: 0x400f_0000 }
  expect Pattern.parse("0100 0010") == Pattern.for_op(:sw)
  expect "{Pattern.for_op(:sw)}" == "0100 0010 xxxx xxxx xxxx xxxx xxxx xxxx"
}

test "other symbols, and a 33rd bit, are refused" {
  expect Pattern.parse("012") fails BadPattern { text: "012" }
  expect Pattern.parse("x".repeat(33)) fails BadPattern { .. }
}

test "a printed pattern reads back the same" (mask: u32, word: u32) {
  pattern = Pattern { mask, bits: word & mask }
  expect Pattern.parse("{pattern}") == pattern
}

fn refusal_of(text: Str) -> Text? {
  _ = Pattern.parse(text) catch e { return "{e}" }
  none
}

fn is_refused_as_hex(text: Str) -> Bool {
  refusal_of(text) is some(message)
    and message.contains("patterns are bits and not hex")
    and message.contains("Pattern.for_op")
}

test "a number in hex is refused, and the refusal says what to write" {
  expect is_refused_as_hex(each("0x10", "0x01", "0x1", "0x10000000", "0x42", " 0x11 "))
}

test "text that only begins like hex is still bits" {
  for text in ["0x10 xxxx", "0 x10", "0x10x"] {
    expect Pattern.parse(text) == Pattern { mask: 0xb000_0000, bits: 0x2000_0000 }
  }

  expect Pattern.parse("0x") == Pattern { mask: 0x8000_0000, bits: 0 }
  expect Pattern.parse("0001 0000") == Pattern.for_op(:add)
}

test "no number in hex is taken for a pattern, however it's padded" (number: u32, width: u8) {
  margin = each("", " ", "   ")

  // With only 0s and 1s, each digit could also be a bit.
  for value in [number, number & 0x1111_1111] {
    digits = value.hex(1 + width % 40)
    expect is_refused_as_hex("{margin}0x{digits}")
    expect is_refused_as_hex("0x{digits.upper_ascii()}{margin}")
  }
}

test "no op's code in hex is taken for a pattern" {
  for op in Op.all { expect is_refused_as_hex("0x{op.code.hex(2)}") }
}

test "short text is read as its bits, unless it could be a number in hex" {
  var texts: List<Text> = [""]
  for _ in 0..6 {
    texts = texts.flat_map(text => [" ", "0", "1", "x"].map(last => text + last))
  }

  for text in texts {
    words = text.words().list()
    if words is [word] and word.strip_prefix("0x")?.parse_digits(16) is not none {
      expect is_refused_as_hex(text)
    } else {
      expect "{Pattern.parse(text)}".replace(" ", "") == text.replace(" ", "").pad_end(32, 'x')
    }
  }
}
