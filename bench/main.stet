// Times the core on a hot loop, and then on the cases that its cache helps least.
import rewriter { Core, Pattern, assemble }
import rewriter/stock

const memory_size = 1 << 24

// It rewrites a megabyte of memory for ever. One instruction in seven is a store.
const hot_loop = """
  top:   li   r1, 0x100000
         li   r2, 0x200000
  next:  lw   r3, r1, 0
         add  r4, r4, r3
         xori r4, r4, 77
         slli r5, r4, 3
         sw   r5, r1, 0
         addi r1, r1, 4
         bltu r1, r2, next
         jal  r0, top
  handler: iret
  """

// It overwrites its own first word on every pass, which empties the cache.
const self_modifying = "top: lw r1, r0, 0\nsw r1, r0, 0\njal r0, top"

fn time(title: Str, edit core: Core, work: fn(edit Core)) {
  before = core.counts().steps
  start = Clock.monotonic()
  work(edit core)
  seconds = (Clock.monotonic() - start).float_seconds()
  steps = core.counts().steps - before
  each_step = (seconds * 1e9 / F64(steps)).to_fixed(1)
  Console.print("{title.pad_end(44)}{steps.with_commas().pad_start(13)} steps, {each_step} ns each")
}

fn time_hot_code() {
  program = assemble(hot_loop)
  var core = Core.new(program.bytes, memory_size)
  time("No rules", edit core, (edit timed) => { _ = timed.run(1_000_000_000) })

  core.set_register(:p1, memory_size)
  core.install(stock.check_stores(:p0, :p1, code: 1))
  time("Every store checked", edit core, (edit timed) => { _ = timed.run(1_000_000_000) })

  handler = program.labels["handler"]
  time("The same, interrupted at every step", edit core, (edit timed) => {
    for _ in 0..10_000_000 {
      timed.interrupt(handler)
      _ = timed.run(2)
    }
  })

  core.install_probe(stock.range_probe(:p0, :p1, code: 2, pattern: stock.loads))
  core.install_probe(stock.count_probe(:p2, stock.everything))
  time("The same checks, and two probes", edit core, (edit timed) => {
    _ = timed.run(1_000_000_000)
  })
}

// Each word runs once, so all the time goes on matching and decoding.
fn time_cold_code(rule_count: Size, probe_count: Size) {
  var image = List<u8>()
  for index in 0..1_000_000 { image.put_le32(0x2011_0000 | u32(u16.wrap(index))) }
  var core = Core.new(image, memory_size)
  for imm in 0..rule_count {
    core.install(stock.count_in(:p0, Pattern { mask: 0xffff, bits: u32(imm) }))
  }

  for imm in 0..probe_count {
    core.install_probe(stock.count_probe(:p0, Pattern { mask: 0xffff, bits: u32(imm) }))
  }

  time("Code that runs once, {rule_count} rules, {probe_count} probes", edit core, (edit timed) => {
    _ = timed.run(10_000_000)
  })
}

fn main() {
  time_hot_code()
  for rule_count in [0, 10, 10_000] { time_cold_code(rule_count, probe_count: 0) }
  for probe_count in [10, 1000] { time_cold_code(rule_count: 0, probe_count) }
  var core = Core.new(assemble(self_modifying).bytes, memory_size)
  time("Code that overwrites itself", edit core, (edit timed) => { _ = timed.run(10_000_000) })
}
