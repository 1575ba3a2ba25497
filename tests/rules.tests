// Which rule a word runs under, what its steps do, and which rules are refused.

import rewriter { BadPattern, Core, OutsideMemory, Pattern, Place, Refusal, Rule, RuleId, assemble }
import ./helpers { boot, rule_for }

// Runs a program under one rule.
fn finish(text: Str, bits: Str, replacement: Str) -> Text {
  var core = boot(text)
  core.install(rule_for(bits, replacement))
  "{core.run(1000)}"
}

test "the most specific rule wins, in either order of installing" {
  var core = boot("sw r1, r0, 64\nsb r1, r0, 64\nsb r1, r0, 65\nhalt r0")
  rules = [rule_for("0100", "addi p0, p0, 1"), rule_for("0100 0000", "addi p1, p1, 1")]
  first = each(0, 1)
  core.install(rules[first])
  core.install(rules[1 - first])
  expect core.run(9).stop == :halted(0)
  expect core.register(:p0) == 1 and core.register(:p1) == 2
}

test "a replacement isn't expanded again, by its own rule or another" {
  var core = boot("addi r1, r1, 1\nhalt r1")
  core.install(rule_for("0010", "original\naddi r1, r1, 10\nadd r1, r1, r1"))
  core.install(rule_for("0001", "trap 1"))
  expect core.run(9).stop == :halted(22)
}

test "an expanded call returns to the program's own next address" {
  text = "jal r15, callee\nhalt r15\ncallee: jalr r0, r15, 0"
  expect finish(text, "0110", "nop\nnop\noriginal") == "halted(4) at 0x0004"
}

test "$pc and a linked address keep their high bits" {
  text = "jal r1, 1\njalr r2, r1, 4\nhalt r0"
  var core = Core.new([], 0x12_0010)
  core.write(0x12_0000, assemble(text).bytes)
  core.install(rule_for(each("0110", "0110 0001"), "li p0, $pc\noriginal"))
  core.jump(0x12_0000)
  expect "{core.run(9)}" == "halted(0) at 0x120008"
  expect core.register(:r1) == 0x12_0004 and core.register(:r2) == 0x12_0008
  expect core.register(:p0) == 0x12_0004
}

test "a taken jump leaves the expansion, and a skip stays in it" {
  expect finish("beq r0, r0, 2\nnop\nhalt r0", "0101", "original\ntrap 1") == "halted(0) at 0x0008"
  expect finish("bne r0, r0, 2", "0101", "original\ntrap 1")
    == "trap(1) at 0x0000, step 1 of rule 0"
  expect finish("nop\nhalt r0", "0000 0001", "jal r0, last\ntrap 1\nlast: trap 2")
    == "trap(2) at 0x0000, step 2 of rule 0"
  expect finish("nop\nhalt r0", "0000 0001", "jal r0, end\ntrap 1\nend:") == "halted(0) at 0x0004"
}

test "a rule can give a meaning to an illegal word" {
  expect finish(".word 0xf0100007\nhalt r1", "1111", "li $a, $imm\nmul $a, $a, $a")
    == "halted(49) at 0x0004"
}

test "the pattern of illegal matches op 0x00, and no unassigned op" {
  var core = boot(".word 0, 0x05000000")
  id = core.install(Rule.new(Pattern.for_op(:illegal), "nop"))
  expect "{core.run(9)}" == "illegal_instruction at 0x0004"
  expect core.counts().of_rule(id).matches == 1
}

test "a rule applies to code that has already run, until it's removed" {
  var core = boot("top: addi r1, r1, 1\njal r0, top")
  _ = core.run(4)
  id = core.install(rule_for("0010", "original imm=100"))
  _ = core.run(4)
  core.remove(id)
  _ = core.run(4)
  expect core.register(:r1) == 204

  // The old id doesn't remove a later rule that has the same pattern.
  core.install(rule_for("0010", "original"))
  expect core.remove(id) fails :not_installed
  expect core.remove(RuleId(-1)) fails :not_installed
}

test "a refused rule never runs" {
  var core = boot("sw r1, r0, 64\nhalt r0")
  core.install(rule_for("0100", "original"))
  expect core.install(rule_for("xxxx xxxx 0001", "trap 1")) fails :ambiguous(_, _)
  expect core.run(9).stop == :halted(0)
}

test "a refusal names the rules that are in the way" {
  var core = boot("halt r0")
  core.install(rule_for("0011 xxxx 0000", "original"))
  stores = core.install(rule_for("0100", "original"))
  from_r15 = rule_for("xxxx xxxx 0001 1111", "original")
  overlap = Pattern.parse("0100 xxxx 0001 1111")
  expect core.install(rule_for("0100", "nop")) fails :duplicate(id) and id == stores
  expect core.install(from_r15) fails :ambiguous(id, words) and id == stores and words == overlap

  settling = core.install(Rule.new(overlap, "original"))
  other = core.install(from_r15)
  expect core.remove(settling) fails :settles_overlap(a, b) and [a, b] == [stores, other]
}

test "a refusal or a bad argument says what's wrong" {
  expect "{Refusal.duplicate(RuleId(3))}" == "rule 3 already has this pattern"
  expect "{Refusal.settles_overlap(RuleId(1), RuleId(2))}"
    == "without it, rules 1 and 2 would be ambiguous"
  expect "{Refusal.not_installed}" == "that rule isn't installed"
  expect "{OutsideMemory { address: 0x40, size: 2 }}" == "memory doesn't have 2 bytes at 0x0040"
  expect "{BadPattern { text: "012" }}" == "`012` isn't a pattern of up to 32 of 0, 1 and x"
}

test "a thousand rules can be installed, run and removed" {
  var image = List<u8>()
  for imm in u32(0)..1000 { image.put_le32(0xf000_0000 | imm) }
  var core = Core.new(image, image.size)
  ids = List.filled_by(1000, imm => {
    core.install(Rule.new(Pattern { mask: 0xffff, bits: u32(imm) }, "trap {imm + 1}"))
  })

  for imm in u32(0)..1000 { expect core.run(1).stop == :trap(imm + 1) }
  for id in ids { core.remove(id) }
  core.jump(0)
  expect core.run(1).stop == :illegal_instruction
}

test "an expansion that has begun finishes as it was, though its rule and its word change" {
  var core = boot("top: addi r1, r1, 5\njal r0, top")
  id = core.install(rule_for("0010", "original\noriginal\noriginal"))
  _ = core.run(1)
  core.remove(id)
  core.install(rule_for("0010", "original imm=100"))
  core.write(0, assemble("addi r2, r2, 7").bytes)
  expect core.run(2).place == Place { address: 4 }
  _ = core.run(2)
  expect core.register(:r1) == 15 and core.register(:r2) == 100
}

test "a store that overwrites its own word still finishes its expansion" {
  expect finish("sw r0, r0, 0", "0100", "original\ntrap $word")
    == "trap({0x4200_0000}) at 0x0000, step 1 of rule 0"
}
