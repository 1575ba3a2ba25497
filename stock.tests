import ./rewriter { Core, Op, Stop, assemble }
import ./tests/helpers { with_range }

fn guarded(text: Str, low: u32, high: u32) -> Core {
  var core = Core.new(assemble(text).bytes, 128)
  core.set_register(:p0, low)
  core.set_register(:p1, high)
  core.install(check_stores(:p0, :p1, code: 1))
  core.install(check_loads(:p0, :p1, code: 2))
  core
}

test "a store goes through exactly when all of its bytes are in the range" {
  (op, size) = each(("sb", 1), ("sh", 2), ("sw", 4))
  for low in 63..=69 {
    for high in 63..=73 {
      for address in 60..76 by size {
        text = "addi r1, r0, -1\naddi r2, r0, 100\n{op} r1, r2, {address - 100}\nhalt r0"
        var core = guarded(text, u32(low), u32(high))
        is_inside = low <= address and address + size <= high
        expect core.run(99).stop == if is_inside { :halted(0) } else { :check_failed(1) }
        expect core.memory[16..].count(byte => byte != 0) == if is_inside { size } else { 0 }
        expect core.register(:t0) == address
      }
    }
  }
}

test "a store whose end wraps around is caught" {
  var core = guarded("sw r1, r0, -4", 64, 128)
  expect core.run(99).stop == :check_failed(1)
}

test "an access to the last word is caught when the range ends inside that word" {
  (op, code) = each(("sw", u32(1)), ("lw", u32(2)))
  var core = guarded("{op} r1, r0, -4", 64, 0xffff_fffd)
  expect core.run(99).stop == :check_failed(code)
}

// The addresses within four bytes of where unsigned or signed numbers wrap.
fn near_an_edge() -> List<u32> {
  [0, 1 << 31].flat_map(edge => List.filled_by(9, i => u32.wrap(edge + i - 4)))
}

test "wherever the range and the access are, the check fails exactly if a byte is outside" {
  (op, size, code) =
    each(("sb", 1, 1), ("sh", 2, 1), ("sw", 4, 1), ("lb", 1, 2), ("lh", 2, 2), ("lw", 4, 2))
  addresses = near_an_edge()
  ready = guarded("{op} r1, r2, -3", 0, 0)
  for low in addresses {
    for high in addresses {
      for address in addresses {
        var core = copy ready
        core.set_register(:p0, low)
        core.set_register(:p1, high)
        core.set_register(:r2, address +% 3)

        // An access that passes the check may still be misaligned, or outside this small memory.
        is_inside = low <= address and Int(address) + size <= high
        expect (core.run(99).stop == :check_failed(u32(code))) == not is_inside
      }
    }
  }
}

test "a store goes to the address that was checked" {
  var core = guarded("addi r1, r0, 64\nsb r1, r1, 0\nhalt r0", 64, 65)
  _ = core.run(each(2..7))
  core.set_register(:r1, 100)
  expect core.run(99).stop == :halted(0) and core.memory[64] == 100 and core.memory[100] == 0
}

test "a store that starts outside the range goes on once the caller mends its address in t0" {
  var core = guarded("addi r1, r0, 7\nsw r1, r0, {each(60, 72)}\nhalt r0", 64, 72)
  expect core.run(99).stop == :check_failed(1)
  core.set_register(:t0, 68)
  expect core.run(99).stop == :halted(0) and core.memory.le32(68) == 7
}

test "jumping back to a store checks it against the whole of a range that has moved" {
  var core = guarded("addi r1, r0, 7\nsw r1, r0, 80\nhalt r0", 64, 72)
  expect core.run(99).stop == :check_failed(1)
  core.set_register(:p0, 96)
  core.set_register(:p1, 128)
  core.jump(core.place.address)
  expect core.run(99).stop == :check_failed(1) and core.memory[80] == 0
}

test "loads are checked too" {
  var core = guarded("lw r1, r0, 64\nlw r1, r0, 68", 64, 71)
  expect "{core.run(99)}" == "check_failed(2) at 0x0004, step 4 of rule 1"
}

test "a load goes through exactly when all of its bytes are in the range" {
  (op, size) = each(("lbu", 1), ("lhu", 2), ("lw", 4))
  for low in 63..=69 {
    for high in 63..=73 {
      for address in 60..76 by size {
        text = "addi r2, r0, 100\n{op} r1, r2, {address - 100}\nhalt r1"
        var core = guarded(text, u32(low), u32(high))
        core.write(u32(address), [7])
        is_inside = low <= address and address + size <= high
        expect core.run(99).stop == if is_inside { :halted(7) } else { :check_failed(2) }
        expect core.register(:r1) == if is_inside { 7 } else { 0 }
      }
    }
  }
}

const p_registers: List<PRegister> = [:p0, :p1, :p2, :p3, :p4, :p5, :p6, :p7]

test "a range check reads the two registers that it's given, and no others" {
  (low, high) = (each(p_registers), each(p_registers))
  if low == high { return }
  for (op, rule) in [
    ("sw", check_stores(low, high, 70_000)),
    ("lw", check_loads(low, high, 70_000)),
  ] {
    // A check that read another register would go wrong with one of these in it.
    for others in [u32(0), 128] {
      for address in 60..76 by 4 {
        var core = Core.new(assemble("{op} r1, r0, {address}\nhalt r0").bytes, 128)
        for register in p_registers { core.set_register(register, others) }
        core.set_register(low, 64)
        core.set_register(high, 70)
        core.install(rule)
        expect core.run(99).stop == if address == 64 { :halted(0) } else { :check_failed(70_000) }
      }
    }
  }
}

test "each stock pattern matches exactly the ops of its kind" {
  fields: u32 = each(0, 0xff_ffff)
  for op in Op.all {
    word = (u32(op.code) << 24) | fields
    expect everything.matches(word)
    expect loads.matches(word) == (op is :lb | :lbu | :lh | :lhu | :lw)
    expect stores.matches(word) == (op is :sb | :sh | :sw)
    expect branches.matches(word) == (op is :beq | :bne | :blt | :bge | :bltu | :bgeu)
  }
}

test "a counter adds to the register that it's given, and no other" {
  counter = each(p_registers)
  var core = Core.new(assemble("nop\nnop\nhalt r0").bytes, 12)
  core.install(count_in(counter, everything))
  expect core.run(99).stop == :halted(0)
  expect Register.all.all(other => core.register(other) == if other == counter { 3 } else { 0 })
}

test "a counter sees taken branches as well as the others" {
  var core = Core.new(assemble("beq r0, r0, 1\nbne r0, r0, 1\nhalt r0").bytes, 12)
  core.install(count_in(:p2, everything))
  core.install(count_in(:p3, branches))
  expect core.run(99).stop == :halted(0) and core.register(:p2) == 1 and core.register(:p3) == 2
}

// The program sums its own bytes, by calling a function, and stores the total.
const checksum = """
  top:   jal r15, next
         bltu r1, r3, top
         sw r2, r0, 64
         halt r2
  next:  lbu r4, r1, 0
         add r2, r2, r4
         add r2, r2, r15
         addi r1, r1, 1
         addi r3, r0, end
         jalr r0, r15, 0
  end:
  """

test "a program that passes its checks can't tell that they're there" {
  var bare = Core.new(assemble(checksum).bytes, 128), checked = guarded(checksum, 0, 68)
  checked.install(count_in(:p2, everything))
  expect checked.run(9999).stop == bare.run(9999).stop
  expect checked.memory == bare.memory
  expect Register.all[..16].all(register => checked.register(register) == bare.register(register))
  expect checked.counts().instructions == bare.counts().steps
}

test "a range probe checks just one routine, and a narrower rule doesn't turn it off" {
  var core = with_range()
  check = core.install_probe(range_probe(:p0, :p1, 7, stores, first: 8, last: 8))
  core.install(count_in(:p5, Pattern.for_op(:sw)))
  expect "{core.run(99)}" == "check_failed(7) at 0x0008, step 4 of probe 0"
  expect core.counts().instructions == 8 and core.memory.le32(264) == 0
  expect core.register(:t0) == 264 and core.register(:p5) == 2

  core.set_register(:p1, 268)
  expect core.run(99).stop == :halted(268) and core.memory.le32(512) == 268
  expect core.register(:p5) == 4 and core.counts().of_rule(check).matches == 3
}

test "a range probe stops a load or a store exactly when the stock rules do" {
  op = each("sb", "sh", "sw", "lb", "lbu", "lh", "lhu", "lw")
  var with_rules = Core.new(assemble("{op} r1, r2, -3\nhalt r1").bytes, 128)
  var with_probe = copy with_rules
  with_rules.install(check_stores(:p6, :p3, code: 70_000))
  with_rules.install(check_loads(:p6, :p3, code: 70_000))
  with_probe.install_probe(range_probe(:p6, :p3, 70_000, everything))

  addresses = near_an_edge() + [64, 65, 66, 67, 68]
  for low in addresses {
    for high in addresses {
      for address in addresses {
        expect ending(with_probe, low, high, address) == ending(with_rules, low, high, address)
      }
    }
  }
}

fn ending(take core: Core, low: u32, high: u32, address: u32) -> (Stop, u32, List<u8>) {
  core.set_register(:p6, low)
  core.set_register(:p3, high)
  core.set_register(:r1, 0x0102_0304)
  core.set_register(:r2, address +% 3)
  (core.run(99).stop, core.register(:t0), core.memory)
}

test "a range probe lets by every word that isn't a load or a store" {
  code = each(0..256)
  is_access = 0x30 <= code <= 0x34 or 0x40 <= code <= 0x42
  var bare = Core.new(assemble(".word {(code << 24) + 0x11_0040}").bytes, 128), probed = copy bare
  probed.install_probe(range_probe(:p0, :p1, 1, everything, last: 0))
  stop = probed.run(9)
  expect if is_access { stop.stop == :check_failed(1) } else { stop == bare.run(9) }
}

test "a counter probe adds to the register that it's given, at the addresses that it's given" {
  counter = each(p_registers)
  var core = Core.new(assemble("nop\nnop\nadd r0, r0, r0\nnop\nnop\nhalt r0").bytes, 24)
  core.install_probe(count_probe(counter, Pattern.for_op(:nop), first: 4, last: 12))
  core.install_probe(count_probe(counter, everything))
  expect core.run(99).stop == :halted(0)
  expect Register.all.all(other => core.register(other) == if other == counter { 8 } else { 0 })
}

test "a stock probe's first address can't be above its last" {
  expect count_probe(:p0, stores, 12, 8) fails BadAddresses { first: 12, last: 8 }
  expect range_probe(:p0, :p1, 1, stores, 12, 8) fails BadAddresses { first: 12, last: 8 }
}

test "a program that passes its probes can't tell that they're there" {
  var bare = Core.new(assemble(checksum).bytes, 128), probed = copy bare
  probed.set_register(:p1, 68)
  probed.install_probe(range_probe(:p0, :p1, 1, everything))
  probed.install_probe(count_probe(:p2, everything))
  expect probed.run(9999) == bare.run(9999) and probed.memory == bare.memory
  expect Register.all[..16].all(register => probed.register(register) == bare.register(register))
  expect probed.counts().instructions == bare.counts().steps
  expect probed.register(:p2) == bare.counts().steps
}
