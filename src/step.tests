import /stock { everything }
import ./rule { Rule }

// This fills in a step for `sh r1, r2, -13` at address 64.
fn filled(text: Str) -> Instruction { Rule.new(everything, text).steps[0].fill(0x4112_fff3, 64) }

test "a step's blanks are filled from the matched word" {
  expect filled("original") == isa.decode(0x4112_fff3)
  expect filled("original b=t0, imm=0") == Instruction { op: :sh, a: :r1, b: :t0, c: :r3 }
  expect filled("original a = $b, c = p1")
    == Instruction { op: :sh, a: :r2, b: :r2, c: :p1, imm: 0xffff_fff3 }
  expect filled("add $c, $a, $b") == Instruction { op: :add, a: :r3, b: :r1, c: :r2 }
  expect filled("addi t0, $b, $imm") == Instruction { op: :addi, a: :t0, b: :r2, imm: 0xffff_fff3 }
  expect filled("li p7, 0x12345678") == Instruction { op: :addi, a: :p7, imm: 0x1234_5678 }
  expect filled("trap $pc") == Instruction { op: :trap, imm: 64 }
  expect filled("trap $word") == Instruction { op: :trap, imm: 0x4112_fff3 }
  expect filled("trap $size") == Instruction { op: :trap, imm: 2 }
}

test "a label is a step of the rule, and a number is a distance in the program" {
  rule = Rule.new(everything, "beq $a, r0, last\njal r0, end\nlast: bne $a, $b, 2\nend:")
  expect rule.steps.map(step => step.skips_to) == [some(2), some(3), none]
}
