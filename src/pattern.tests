test "a pattern is read from its highest bit" {
  expect Pattern.parse("") == Pattern { mask: 0, bits: 0 }
  expect Pattern.parse("0100 xxxx xxxx 1111") == Pattern { mask: 0xf00f_0000, bits: 0x400f_0000 }
  expect Pattern.parse("0100 0010") == Pattern.for_op(:sw)
  expect "{Pattern.for_op(:sw)}" == "0100 0010 xxxx xxxx xxxx xxxx xxxx xxxx"
}

test "other symbols, and a 33rd bit, are refused" {
  expect Pattern.parse("012") fails BadPattern { text: "012" }
  expect Pattern.parse("x".repeat(33)) fails BadPattern { .. }
}

test "a printed pattern reads back the same" (mask: u32, word: u32) {
  pattern = Pattern { mask, bits: word & mask }
  expect Pattern.parse("{pattern}") == pattern
}

fn refusal_of(text: Str) -> Text? {
  _ = Pattern.parse(text) catch e { return "{e}" }
  none
}

fn is_refused_as_hex(text: Str) -> Bool {
  refusal_of(text) is some(message)
    and message.contains("patterns are bits and not hex")
    and message.contains("Pattern.for_op")
}

test "a number in hex is refused, and the refusal says what to write" {
  expect is_refused_as_hex(each("0x10", "0x01", "0x1", "0x10000000", "0x42", " 0x11 "))
}

test "text that only begins like hex is still bits" {
  for text in ["0x10 xxxx", "0 x10", "0x10x"] {
    expect Pattern.parse(text) == Pattern { mask: 0xb000_0000, bits: 0x2000_0000 }
  }

  expect Pattern.parse("0x") == Pattern { mask: 0x8000_0000, bits: 0 }
  expect Pattern.parse("0001 0000") == Pattern.for_op(:add)
}
