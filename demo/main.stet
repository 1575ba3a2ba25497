// A support engineer has a binary that pays the wrong amount, and can't rebuild it. One rule finds
// the bad store, and another works around it.
import rewriter { Core, Pattern, Rule, assemble }
import rewriter/stock

// The loop should fill the eight words from 0x100, but it fills nine. The ninth is the payment.
const binary = """
         addi r1, r0, 250
         sw   r1, r0, 0x120
         addi r2, r0, 0x100
         addi r3, r0, 0x120
  fill:  sw   r0, r2, 0
         addi r2, r2, 4
         bgeu r3, r2, fill
         lw   r1, r0, 0x120
         halt r1

  tick:  lw   r2, r0, 0x200   ; The timer's interrupt handler
         addi r2, r2, 1
         sw   r2, r0, 0x200
         iret
  """

// These are the stores whose base is r0, which the program uses for its variables.
const to_variables = "0100 xxxx xxxx 0000"

fn find_the_bug(image: [u8]) {
  var core = Core.new(image, memory_size: 1024)
  core.set_register(:p0, 0x100)
  core.set_register(:p1, 0x120)
  core.install(stock.check_stores(low: :p0, high: :p1, code: 1))
  core.install(Rule.new(Pattern.parse(to_variables), "original"))
  Console.print("With stores checked: {core.run(1000)}")
  Console.print("  The store was to 0x{core.register(:t0).hex(4)}.")

  core.install(stock.count_in(:p2, Pattern.parse("xxxx xxxx 0001"))) catch refusal {
    Console.print("A counter for every use of r1 as field a is refused:\n  {refusal}")
  }
}

fn work_around_it(image: [u8], tick: u32) {
  var core = Core.new(image, memory_size: 1024)
  replacement = """
          addi t0, $b, $imm
          bgeu t0, p1, end    ; Drop a store that's past the buffer
          original
    end:
    """
  core.set_register(:p1, 0x120)
  guard = core.install(Rule.new(stock.stores, replacement))
  core.install(Rule.new(Pattern.parse(to_variables), "original"))

  var outcome = core.run(12)
  while outcome.stop == :out_of_steps {
    Console.print("  Timer interrupt at {outcome.place}")
    core.interrupt(tick)
    outcome = core.run(4 + 12)
  }

  counts = core.counts()
  guarded = counts.of_rule(guard)
  Console.print("With the bad store dropped: {outcome}")
  Console.print("  {counts.instructions} instructions took {counts.steps} steps.")
  Console.print("  The rule matched {guarded.matches} times, and added {guarded.overhead()} steps.")
  Console.print("  The binary's bytes are unchanged: {core.memory.starts_with(image)}")
}

fn main() {
  program = assemble(binary)
  var core = Core.new(program.bytes, memory_size: 1024)
  Console.print("As shipped, it should pay 250: {core.run(1000)}")
  find_the_bug(program.bytes)
  work_around_it(program.bytes, program.labels["tick"])
}
