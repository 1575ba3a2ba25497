import /stock { everything }

// This fills in a step for `sh r1, r2, -13` at address 64.
fn filled(text: Str) -> Instruction { Rule.new(everything, text).steps[0].fill(0x4112_fff3, 64) }

test "a step's blanks are filled from the matched word" {
  expect filled("original") == isa.decode(0x4112_fff3)
  expect filled("original b=t0, imm=0") == Instruction { op: :sh, a: :r1, b: :t0, c: :r3 }
  expect filled("original a = $b, c = p1")
    == Instruction { op: :sh, a: :r2, b: :r2, c: :p1, imm: 0xffff_fff3 }
  expect filled("add $c, $a, $b") == Instruction { op: :add, a: :r3, b: :r1, c: :r2 }
  expect filled("addi t0, $b, $imm") == Instruction { op: :addi, a: :t0, b: :r2, imm: 0xffff_fff3 }
  expect filled("li p7, 0x12345678") == Instruction { op: :addi, a: :p7, imm: 0x1234_5678 }
  expect filled("trap $pc") == Instruction { op: :trap, imm: 64 }
  expect filled("trap $word") == Instruction { op: :trap, imm: 0x4112_fff3 }
  expect filled("trap $size") == Instruction { op: :trap, imm: 2 }
}

test "a label is a step of the rule, and a number is a distance in the program" {
  rule = Rule.new(everything, "beq $a, r0, last\njal r0, end\nlast: bne $a, $b, 2\nend:")
  expect rule.steps.map(step => step.skips_to) == [some(2), some(3), none]
}

fn complaint(text: Str) -> Text {
  _ = Rule.new(everything, text) catch e { return "{e}" }
  "none"
}

test complaint {
  "; nothing"                 => "line 1: a rule needs a step, so use `nop` to drop an instruction"
  "nop\nagain: jal r0, again" => "line 2: a rule can only skip forward"
  "jal r0, nowhere"           => "line 1: `nowhere` isn't a 32-bit number"
  "addi t0, $imm, 1"          => "line 1: `$imm` isn't a register"
  "original op=add"           => "line 1: `op=add` doesn't set a, b, c or imm"
  "original a=t0, a=t1"       => "line 1: a is set twice"
}
