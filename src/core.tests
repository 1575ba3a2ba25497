import ./assembler { assemble }

fn boot(text: Str) -> Core { Core.new(assemble(text).bytes, 1024) }

fn stop_of(text: Str) -> Stop {
  var core = boot(text)
  core.run(1000).stop
}

fn computed(op: Str, left: Int, right: Int) -> Int {
  :halted(value) =
    stop_of("li r1, {left}\nli r2, {right}\n{op} r3, r1, r2\nhalt r3") else panic("it halts")
  i32.wrap(value)
}

test computed {
  "add", 0x7fff_ffff, 1 => -0x8000_0000
  "sub", 3, 5           => -2
  "and", 12, 10         => 8
  "or", 12, 10          => 14
  "xor", 12, 10         => 6
  "sll", 3, 33          => 6
  "srl", -8, 28         => 15
  "sra", -8, 1          => -4
  "slt", -1, 0          => 1
  "sltu", -1, 0         => 0
  "mul", -3, 5          => -15
  "divu", -1, 2         => 0x7fff_ffff
  "remu", 17, 5         => 2
}

test stop_of {
  "addi r0, r0, 5\nhalt r0"             => :halted(0)
  "li r1, 0x180\nsh r1, r0, 64\nlb r2, r0, 64\nhalt r2" => :halted(0xffff_ff80)
  "jal r1, over\ntrap 1\nover: halt r1" => :halted(4)
  "addi r1, r0, 12\njalr r1, r1, 0\ntrap 1\nhalt r1" => :halted(8)
  "top: jal r0, top"                    => :out_of_steps
  "trap 9"                              => :trap(9)
  "ckne r0, r0, 7"                      => :check_failed(7)
  "nop"                                 => :illegal_instruction
  "iret"                                => :iret_outside_handler
  "remu r1, r1, r0"                     => :divided_by_zero
  "lw r1, r0, 2"                        => :misaligned(2)
  "jalr r0, r0, 2"                      => :misaligned(2)
  "sb r1, r0, 1024"                     => :outside_memory(1024)
  "jal r0, -1"                          => :outside_memory(0xffff_fffc)
}

test "a run can be cut into pieces of any size" {
  var core = boot("addi r1, r0, 10\ntop: add r2, r2, r1\naddi r1, r1, -1\nbne r1, r0, top\nhalt r2")
  piece = each(1..40)
  while core.run(piece).stop == :out_of_steps {}
  expect core.run(piece) == Outcome { stop: :halted(55), place: Place { address: 16 } }
  expect core.counts().steps == 32
}

test "a run goes on after a trap, and tries a fault again" {
  var core = boot("trap 1\ndivu r2, r1, r1\nhalt r2")
  expect "{core.run(9)}" == "trap(1) at 0x0000"
  expect "{core.run(9)}" == "divided_by_zero at 0x0004"
  expect "{core.run(9)}" == "divided_by_zero at 0x0004"
  core.set_register(:r1, 6)
  expect "{core.run(9)}" == "halted(1) at 0x0008"
  expect core.counts().steps == 3
}

test "code that has run is decoded again when the program or the caller changes it" {
  var core = boot("top: addi r1, r1, 1\ntrap 0\naddi r2, r0, 100\nsb r2, r0, 0\njal r0, top")
  _ = core.run(9)
  _ = core.run(9)
  expect core.register(:r1) == 101
  core.write(3, [0x23])
  _ = core.run(9)
  expect core.register(:r1) == 101 ^ 100
}

test "bytes that don't fit in memory are refused" {
  expect Core.new([1, 2, 3], 2) fails OutsideMemory { address: 0, size: 3 }
  var core = Core.new([], 2)
  expect core.write(1, [7, 7]) fails OutsideMemory { address: 1, size: 2 }
  expect core.memory == [0, 0]
}
