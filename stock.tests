import ./rewriter { Core, assemble }

fn guarded(text: Str, low: u32, high: u32) -> Core {
  var core = Core.new(assemble(text).bytes, 128)
  core.set_register(:p0, low)
  core.set_register(:p1, high)
  core.install(check_stores(:p0, :p1, code: 1))
  core.install(check_loads(:p0, :p1, code: 2))
  core
}

test "a store goes through exactly when all of its bytes are in the range" {
  (op, size) = each(("sb", 1), ("sh", 2), ("sw", 4))
  for low in 63..=69 {
    for high in 63..=73 {
      for address in 60..76 by size {
        text = "addi r1, r0, -1\naddi r2, r0, 100\n{op} r1, r2, {address - 100}\nhalt r0"
        var core = guarded(text, u32(low), u32(high))
        is_inside = low <= address and address + size <= high
        expect core.run(99).stop == if is_inside { :halted(0) } else { :check_failed(1) }
        expect core.memory[16..].count(byte => byte != 0) == if is_inside { size } else { 0 }
        expect core.register(:t0) == address
      }
    }
  }
}

test "a store whose end wraps around is caught" {
  var core = guarded("sw r1, r0, -4", 64, 128)
  expect core.run(99).stop == :check_failed(1)
}

test "a store goes to the address that was checked" {
  var core = guarded("addi r1, r0, 64\nsb r1, r1, 0\nhalt r0", 64, 65)
  _ = core.run(each(2..7))
  core.set_register(:r1, 100)
  expect core.run(99).stop == :halted(0) and core.memory[64] == 100 and core.memory[100] == 0
}

test "loads are checked too" {
  var core = guarded("lw r1, r0, 64\nlw r1, r0, 68", 64, 71)
  expect "{core.run(99)}" == "check_failed(2) at 0x0004, step 4 of rule 1"
}

test "a counter sees taken branches as well as the others" {
  var core = Core.new(assemble("beq r0, r0, 1\nbne r0, r0, 1\nhalt r0").bytes, 12)
  core.install(count_in(:p2, everything))
  core.install(count_in(:p3, branches))
  expect core.run(99).stop == :halted(0) and core.register(:p2) == 1 and core.register(:p3) == 2
}

// The program sums its own bytes, by calling a function, and stores the total.
const checksum = """
  top:   jal r15, next
         bltu r1, r3, top
         sw r2, r0, 64
         halt r2
  next:  lbu r4, r1, 0
         add r2, r2, r4
         add r2, r2, r15
         addi r1, r1, 1
         addi r3, r0, end
         jalr r0, r15, 0
  end:
  """

test "a program that passes its checks can't tell that they're there" {
  var bare = Core.new(assemble(checksum).bytes, 128), checked = guarded(checksum, 0, 68)
  checked.install(count_in(:p2, everything))
  expect checked.run(9999).stop == bare.run(9999).stop
  expect checked.memory == bare.memory
  expect Register.all[..16].all(register => checked.register(register) == bare.register(register))
  expect checked.counts().instructions == bare.counts().steps
}
