// What each instruction does, in cases that were worked by hand.

import rewriter { Stop }
import ./helpers { boot }

fn stop_of(text: Str) -> Stop {
  var core = boot(text)
  core.run(1000).stop
}

fn computed(op: Str, left: Int, right: Int) -> Int {
  :halted(value) =
    stop_of("li r1, {left}\nli r2, {right}\n{op} r3, r1, r2\nhalt r3") else panic("it halts")
  i32.wrap(value)
}

test computed {
  "add", 0x7fff_ffff, 1 => -0x8000_0000
  "sub", 3, 5           => -2
  "and", 12, 10         => 8
  "or", 12, 10          => 14
  "xor", 12, 10         => 6
  "sll", 3, 33          => 6
  "srl", -8, 28         => 15
  "sra", -8, 1          => -4
  "slt", -1, 0          => 1
  "sltu", -1, 0         => 0
  "mul", -3, 5          => -15
  "divu", -1, 2         => 0x7fff_ffff
  "remu", 17, 5         => 2
}

test stop_of {
  "addi r0, r0, 5\nhalt r0"             => :halted(0)
  "li r1, 0x180\nsh r1, r0, 64\nlb r2, r0, 64\nhalt r2" => :halted(0xffff_ff80)
  "jal r1, over\ntrap 1\nover: halt r1" => :halted(4)
  "addi r1, r0, 12\njalr r1, r1, 0\ntrap 1\nhalt r1" => :halted(8)
  "top: jal r0, top"                    => :out_of_steps
  "trap 9"                              => :trap(9)
  "ckne r0, r0, 7"                      => :check_failed(7)
  "nop"                                 => :illegal_instruction
  "iret"                                => :iret_outside_handler
  "remu r1, r1, r0"                     => :divided_by_zero
  "lw r1, r0, 2"                        => :misaligned(2)
  "jalr r0, r0, 2"                      => :misaligned(2)
  "sb r1, r0, 1024"                     => :outside_memory(1024)
  "jal r0, -1"                          => :outside_memory(0xffff_fffc)
}

test "li loads any number, however it's written" (high: u16, low: u16) {
  value = (u32(high) << 16) | u32(low)
  for text in ["{value}", "{i32.wrap(value)}", "0x{value.hex(8)}"] {
    expect stop_of("li r1, {text}\nhalt r1") == :halted(value)
  }
}
