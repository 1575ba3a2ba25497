fn words_of(text: Str) -> List<u32> { assemble(text).bytes.load_le32s(word => word) }

test words_of {
  ""                        => []
  "nop"                     => [0x0100_0000]
  "halt r3"                 => [0x0230_0000]
  "trap 7"                  => [0x0300_0007]
  "and r1, r2, r3"          => [0x1112_0003]
  "\tori\tr1,r2,0x7f  ; a comment: with, marks" => [0x2212_007f]
  "sw r1, r2, -4"           => [0x4212_fffc]
  "lui r1, -1"              => [0x2910_ffff]
  "li r1, 0x12348000"       => [0x2910_1235, 0x2011_8000]
  "beq r1, r2, -3"          => [0x5012_fffd]
  ".word 1, -1, 0xffffffff" => [1, 0xffff_ffff, 0xffff_ffff]
}

test "a label is a distance in a branch, and an address anywhere else" {
  text = """
    top:  li r1, cell
          bne r1, r0, top
          jal r15, end
    cell: .word end
    end:
    """
  program = assemble(text, origin: 0x100)
  expect program.labels == Map.of_pairs([("top", 0x100), ("cell", 0x110), ("end", 0x114)])
  expect program.bytes.load_le32s(word => word)
    == [0x2910_0000, 0x2011_0110, 0x5110_fffe, 0x60f0_0002, 0x114]
}

fn complaint(text: Str) -> Text {
  _ = assemble(text) catch e { return "{e}" }
  "none"
}

test complaint {
  "nop\nfly r1"        => "line 2: `fly` isn't an instruction"
  "add r1, r2"         => "line 1: `add` takes three registers"
  "nop r1"             => "line 1: `nop` takes no operands"
  "halt"               => "line 1: `halt` takes a register"
  "trap"               => "line 1: `trap` takes a number"
  "li r1"              => "line 1: `li` takes a register and a number"
  "jal top"            => "line 1: `jal` takes a register and a label"
  "sw r1 r2 4"         => "line 1: `sw` takes two registers and a number"
  "beq r1, top"        => "line 1: `beq` takes two registers and a label"
  "add r1, r2, r16"    => "line 1: `r16` isn't a register"
  "add r1, p0, r2"     => "line 1: only a rule can use p0"
  "addi r1, r2, 32768" => "line 1: 32768 isn't from -32768 to 32767"
  "jal r0, nowhere"    => "line 1: `nowhere` isn't a label"
  "li r1, 0x100000000" => "line 1: `0x100000000` isn't a 32-bit number"
  ".word -2147483649"  => "line 1: `-2147483649` isn't a 32-bit number"
  "x:\nx:"             => "line 2: `x` is already a label"
  "9 lives: nop"       => "line 1: `9 lives` can't be a label"
}

test "a program can fill the last word of the address space" {
  expect assemble("nop", origin: 0xffff_fffc).bytes == [0, 0, 0, 1]
}

test "a program assembles wherever its bytes fit, and only its labels' addresses change" {
  text = "top: beq r0, r0, end\nli r1, 5\njal r0, top\n.word end\nend:"
  origin = u32.wrap(each(0, 1 << 31) + each(-24..=4))
  if Int(origin) + 20 > 1 << 32 {
    expect assemble(text, origin) fails SyntaxError { .. }
    return
  }

  program = assemble(text, origin)
  end = origin +% 20
  expect program.labels == Map.of_pairs([("top", origin), ("end", end)])
  expect program.bytes.load_le32s(word => word)
    == [0x5000_0005, 0x2910_0000, 0x2011_0005, 0x6000_fffd, end]
}

test "a program can't run past the last address" {
  expect assemble("nop\nnop\nnop", origin: 0xffff_fff8) fails SyntaxError { line: 3, .. }
}
