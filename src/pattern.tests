test "a pattern is read from its highest bit" {
  expect Pattern.parse("") == Pattern { mask: 0, bits: 0 }
  expect Pattern.parse("0100 xxxx xxxx 1111") == Pattern { mask: 0xf00f_0000, bits: 0x400f_0000 }
  expect Pattern.parse("0100 0010") == Pattern.for_op(:sw)
  expect "{Pattern.for_op(:sw)}" == "0100 0010 xxxx xxxx xxxx xxxx xxxx xxxx"
}

test "other symbols, and a 33rd bit, are refused" {
  expect Pattern.parse("012") fails BadPattern { text: "012" }
  expect Pattern.parse("x".repeat(33)) fails BadPattern { .. }
}

test "a printed pattern reads back the same" (mask: u32, word: u32) {
  pattern = Pattern { mask, bits: word & mask }
  expect Pattern.parse("{pattern}") == pattern
}
