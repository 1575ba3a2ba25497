import ./isa { Op, Register }
import /stock { everything }

fn complaint(text: Str) -> Text {
  _ = Probe.new(everything, "{text}\nend:") catch e { return "{e}" }
  "none"
}

const bad_jump = "line 1: a probe can only branch or jump to its own labels"
const bad_result = "line 1: a probe can only put a result in a p register, a t register or r0"

test complaint {
  "; nothing"                   => "line 1: a probe needs a step"
  "original"                    => "line 1: a probe can't use `original`, since the word runs after its probes"
  "original a=t0"               => "line 1: a probe can't use `original`, since the word runs after its probes"
  "sw p0, r0, 0"                => "line 1: a probe can't store"
  "addi r1, r1, 1"              => bad_result
  "lw $a, r0, 0"                => bad_result
  "li $c, 1"                    => bad_result
  "jal r15, end"                => bad_result
  "beq r0, r0, 2"               => bad_jump
  "jal r0, $imm"                => bad_jump
  "jalr r0, t0, 0"              => bad_jump
  "halt r0"                     => "line 1: a probe can't halt, so use `trap` or a check to stop the run"
  "iret"                        => "line 1: a probe can't end a handler"
  "nop\n\nagain: jal r0, again" => "line 3: a probe can only skip forward"
  "nop\nsb r0, r0, 0\nfly"      => "line 2: a probe can't store"
  "fly"                         => "line 1: `fly` isn't an instruction"
  "lw t0, $b, $imm"             => "none"
  "ckne $a, r0, 1"              => "none"
  "jal r0, end"                 => "none"
  "jal t0, end"                 => "none"
  "beq $a, r1, end"             => "none"
  "trap $pc"                    => "none"
}

test "a probe takes every op that can't disturb the program, with every register" {
  op = each(Op.all)
  sets_a = op is :lbu | :lhu | :lw | :lb | :lh | :jal or 0x10 <= op.code < 0x30
  is_banned = op is :sb | :sh | :sw | :halt | :iret | :jalr
  for a in Register.all.map(register => "{register.name}") + ["$a", "$b", "$c"] {
    operands = match op.form {
      :bare => ""
      :a => a
      :imm => "1"
      :a_imm => "{a}, 1"
      :a_target => "{a}, end"
      :a_b_c => "{a}, r1, $c"
      :a_b_imm => "{a}, r1, 1"
      :a_b_target => "{a}, r1, end"
    }

    is_visible = a != "r0" and not a.starts_with("p") and not a.starts_with("t")
    is_refused = complaint("{op.name.trim_prefix("bit")} {operands}") != "none"
    expect is_refused == (is_banned or (sets_a and is_visible))
  }
}

test "a probe's first address can't be above its last" {
  expect Probe.new(everything, "nop", first: 12, last: 8) fails BadAddresses { first: 12, last: 8 }
  expect "{BadAddresses { first: 12, last: 8 }}"
    == "a probe's first address, 0x000c, is above its last, 0x0008"
  expect Probe.new(everything, "nop", first: 8, last: 8).last == 8
  expect Probe.new(everything, "nop", first: 0, last: 0xffff_ffff) == Probe.new(everything, "nop")
}
