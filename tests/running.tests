// Running a program that has no rules or probes, and changing its memory.

import rewriter { Core, Outcome, OutsideMemory, Place, assemble }
import ./helpers { boot }

test "a run can be cut into pieces of any size" {
  var core = boot("addi r1, r0, 10\ntop: add r2, r2, r1\naddi r1, r1, -1\nbne r1, r0, top\nhalt r2")
  piece = each(1..40)
  while core.run(piece).stop == :out_of_steps {}
  expect core.run(piece) == Outcome { stop: :halted(55), place: Place { address: 16 } }
  expect core.counts().steps == 32
}

test "a run goes on after a trap, and tries a fault again" {
  var core = boot("trap 1\ndivu r2, r1, r1\nhalt r2")
  expect "{core.run(9)}" == "trap(1) at 0x0000"
  expect "{core.run(9)}" == "divided_by_zero at 0x0004"
  expect "{core.run(9)}" == "divided_by_zero at 0x0004"
  core.set_register(:r1, 6)
  expect "{core.run(9)}" == "halted(1) at 0x0008"
  expect core.counts().steps == 3
}

test "code that has run is decoded again when the program or the caller changes it" {
  var core = boot("top: addi r1, r1, 1\ntrap 0\naddi r2, r0, 100\nsb r2, r0, 0\njal r0, top")
  _ = core.run(9)
  _ = core.run(9)
  expect core.register(:r1) == 101
  core.write(3, [0x23])
  _ = core.run(9)
  expect core.register(:r1) == 101 ^ 100
}

test "a write replaces code that has run, whichever of its bytes reaches that code" {
  // Only the word at 8 has run, so no other word can be what empties the cache.
  (address, size) = (each(0..16), each(0..12))
  var core = Core.new([], 32)
  core.write(8, assemble("trap 1").bytes)
  core.jump(8)
  expect core.run(1).stop == :trap(1)

  // In any of that word's bytes but the third, this changes how the run stops.
  core.write(u32(address), List.filled(size, u8(2)))
  var fresh = Core.new(core.memory, 32)
  core.jump(8)
  fresh.jump(8)
  expect core.run(1) == fresh.run(1)
}

test "every byte of a fetch, a load or a store has to be in memory" {
  (op, size) =
    each(("lb", 1), ("lbu", 1), ("lh", 2), ("lhu", 2), ("lw", 4), ("sb", 1), ("sh", 2), ("sw", 4))
  spare = each(0..=4)
  var core = Core.new(assemble("{op} r1, r0, 8\nhalt r0").bytes, 8 + spare)
  expect core.run(9).stop == if size <= spare { :halted(0) } else { :outside_memory(8) }
  core.jump(8)
  expect core.run(9).stop == if spare == 4 { :illegal_instruction } else { :outside_memory(8) }
}

test "bytes that don't fit in memory are refused" {
  expect Core.new([1, 2, 3], 2) fails OutsideMemory { address: 0, size: 3 }
  var core = Core.new([], 2)
  expect core.write(1, [7, 7]) fails OutsideMemory { address: 1, size: 2 }
  expect core.memory == [0, 0]
}
