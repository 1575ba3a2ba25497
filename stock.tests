import ./rewriter { Core, Op, assemble }

fn guarded(text: Str, low: u32, high: u32) -> Core {
  var core = Core.new(assemble(text).bytes, 128)
  core.set_register(:p0, low)
  core.set_register(:p1, high)
  core.install(check_stores(:p0, :p1, code: 1))
  core.install(check_loads(:p0, :p1, code: 2))
  core
}

test "a store goes through exactly when all of its bytes are in the range" {
  (op, size) = each(("sb", 1), ("sh", 2), ("sw", 4))
  for low in 63..=69 {
    for high in 63..=73 {
      for address in 60..76 by size {
        text = "addi r1, r0, -1\naddi r2, r0, 100\n{op} r1, r2, {address - 100}\nhalt r0"
        var core = guarded(text, u32(low), u32(high))
        is_inside = low <= address and address + size <= high
        expect core.run(99).stop == if is_inside { :halted(0) } else { :check_failed(1) }
        expect core.memory[16..].count(byte => byte != 0) == if is_inside { size } else { 0 }
        expect core.register(:t0) == address
      }
    }
  }
}

test "a store whose end wraps around is caught" {
  var core = guarded("sw r1, r0, -4", 64, 128)
  expect core.run(99).stop == :check_failed(1)
}

test "an access to the last word is caught when the range ends inside that word" {
  (op, code) = each(("sw", u32(1)), ("lw", u32(2)))
  var core = guarded("{op} r1, r0, -4", 64, 0xffff_fffd)
  expect core.run(99).stop == :check_failed(code)
}

// The addresses within four bytes of where unsigned or signed numbers wrap.
fn near_an_edge() -> List<u32> {
  [0, 1 << 31].flat_map(edge => List.filled_by(9, i => u32.wrap(edge + i - 4)))
}

test "wherever the range and the access are, the check fails exactly if a byte is outside" {
  (op, size, code) =
    each(("sb", 1, 1), ("sh", 2, 1), ("sw", 4, 1), ("lb", 1, 2), ("lh", 2, 2), ("lw", 4, 2))
  addresses = near_an_edge()
  ready = guarded("{op} r1, r2, -3", 0, 0)
  for low in addresses {
    for high in addresses {
      for address in addresses {
        var core = copy ready
        core.set_register(:p0, low)
        core.set_register(:p1, high)
        core.set_register(:r2, address +% 3)

        // An access that passes the check may still be misaligned, or outside this small memory.
        is_inside = low <= address and Int(address) + size <= high
        expect (core.run(99).stop == :check_failed(u32(code))) == not is_inside
      }
    }
  }
}

test "a store goes to the address that was checked" {
  var core = guarded("addi r1, r0, 64\nsb r1, r1, 0\nhalt r0", 64, 65)
  _ = core.run(each(2..7))
  core.set_register(:r1, 100)
  expect core.run(99).stop == :halted(0) and core.memory[64] == 100 and core.memory[100] == 0
}

test "a store that starts outside the range goes on once the caller mends its address in t0" {
  var core = guarded("addi r1, r0, 7\nsw r1, r0, {each(60, 72)}\nhalt r0", 64, 72)
  expect core.run(99).stop == :check_failed(1)
  core.set_register(:t0, 68)
  expect core.run(99).stop == :halted(0) and core.memory.le32(68) == 7
}

test "jumping back to a store checks it against the whole of a range that has moved" {
  var core = guarded("addi r1, r0, 7\nsw r1, r0, 80\nhalt r0", 64, 72)
  expect core.run(99).stop == :check_failed(1)
  core.set_register(:p0, 96)
  core.set_register(:p1, 128)
  core.jump(core.place.address)
  expect core.run(99).stop == :check_failed(1) and core.memory[80] == 0
}

test "loads are checked too" {
  var core = guarded("lw r1, r0, 64\nlw r1, r0, 68", 64, 71)
  expect "{core.run(99)}" == "check_failed(2) at 0x0004, step 4 of rule 1"
}

test "a load goes through exactly when all of its bytes are in the range" {
  (op, size) = each(("lbu", 1), ("lhu", 2), ("lw", 4))
  for low in 63..=69 {
    for high in 63..=73 {
      for address in 60..76 by size {
        text = "addi r2, r0, 100\n{op} r1, r2, {address - 100}\nhalt r1"
        var core = guarded(text, u32(low), u32(high))
        core.write(u32(address), [7])
        is_inside = low <= address and address + size <= high
        expect core.run(99).stop == if is_inside { :halted(7) } else { :check_failed(2) }
        expect core.register(:r1) == if is_inside { 7 } else { 0 }
      }
    }
  }
}

const p_registers: List<PRegister> = [:p0, :p1, :p2, :p3, :p4, :p5, :p6, :p7]

test "a range check reads the two registers that it's given, and no others" {
  (low, high) = (each(p_registers), each(p_registers))
  if low == high { return }
  for (op, rule) in [
    ("sw", check_stores(low, high, 70_000)),
    ("lw", check_loads(low, high, 70_000)),
  ] {
    // A check that read another register would go wrong with one of these in it.
    for others in [u32(0), 128] {
      for address in 60..76 by 4 {
        var core = Core.new(assemble("{op} r1, r0, {address}\nhalt r0").bytes, 128)
        for register in p_registers { core.set_register(register, others) }
        core.set_register(low, 64)
        core.set_register(high, 70)
        core.install(rule)
        expect core.run(99).stop == if address == 64 { :halted(0) } else { :check_failed(70_000) }
      }
    }
  }
}

test "each stock pattern matches exactly the ops of its kind" {
  fields: u32 = each(0, 0xff_ffff)
  for op in Op.all {
    word = (u32(op.code) << 24) | fields
    expect everything.matches(word)
    expect loads.matches(word) == (op is :lb | :lbu | :lh | :lhu | :lw)
    expect stores.matches(word) == (op is :sb | :sh | :sw)
    expect branches.matches(word) == (op is :beq | :bne | :blt | :bge | :bltu | :bgeu)
  }
}

test "a counter adds to the register that it's given, and no other" {
  counter = each(p_registers)
  var core = Core.new(assemble("nop\nnop\nhalt r0").bytes, 12)
  core.install(count_in(counter, everything))
  expect core.run(99).stop == :halted(0)
  expect Register.all.all(other => core.register(other) == if other == counter { 3 } else { 0 })
}

test "a counter sees taken branches as well as the others" {
  var core = Core.new(assemble("beq r0, r0, 1\nbne r0, r0, 1\nhalt r0").bytes, 12)
  core.install(count_in(:p2, everything))
  core.install(count_in(:p3, branches))
  expect core.run(99).stop == :halted(0) and core.register(:p2) == 1 and core.register(:p3) == 2
}

// The program sums its own bytes, by calling a function, and stores the total.
const checksum = """
  top:   jal r15, next
         bltu r1, r3, top
         sw r2, r0, 64
         halt r2
  next:  lbu r4, r1, 0
         add r2, r2, r4
         add r2, r2, r15
         addi r1, r1, 1
         addi r3, r0, end
         jalr r0, r15, 0
  end:
  """

test "a program that passes its checks can't tell that they're there" {
  var bare = Core.new(assemble(checksum).bytes, 128), checked = guarded(checksum, 0, 68)
  checked.install(count_in(:p2, everything))
  expect checked.run(9999).stop == bare.run(9999).stop
  expect checked.memory == bare.memory
  expect Register.all[..16].all(register => checked.register(register) == bare.register(register))
  expect checked.counts().instructions == bare.counts().steps
}
