// The processor: its memory, its registers and its place in the program.

must only panic explicitly

import ./cache { Cache, DecoderInput, is_at, only_code_matters, start_of, unknown }
import ./catalog { Catalog, Entry }
import ./counts { Counts, Tally }
import ./cursor { Cursor, Lineup }
import ./execute { Event }
import ./interrupts { Interrupts }
import ./isa { Register, word_size }
import ./ledger { Ledger, are_exact, cell_for, new_entry_has_run_nothing }
import ./meaning
import ./model { Machine, Progress, Rules, Saved }
import ./outcome { Outcome, Place, Stop }
import ./pattern { Pattern }
import ./pattern_table {
  PatternTable, Refusal, can_add, is_needed, is_reason_not_to_add, is_reason_to_keep,
}
import ./probe { Probe }
import ./registers { Registers, slot, slot_count, values_of }
import ./rule { Rule }
import ./rule_id { RuleId }
import ./state { State }

// Addresses have 32 bits.
pub type MemorySize = Int where 0 <= it <= 1 << 32

pub data OutsideMemory { address: u32, size: Size }

OutsideMemory is Shown {
  fn text(self) -> Text { "memory doesn't have {@size} bytes at 0x{@address.hex(4)}" }
}

pub data NothingToWaive {}

NothingToWaive is Shown {
  fn text(self) -> Text { "there's no probe's failed check to waive" }
}

pub type Core {
  pub readonly memory: List<u8>,
  // Where the next step is. It names a rule or a probe only while the word is tied to those.
  pub readonly place: Place = Place { address: 0 },
  // Every change goes through `move_to`, except that an interrupt swaps this out to save a copy.
  state: State = State { address: 0 },
  registers: Registers = [0; slot_count],
  halt: Outcome? = none,
  interrupts: Interrupts = Interrupts.new(),
  interrupts_taken: Int = 0,
  patterns: PatternTable = PatternTable.new(),
  catalog: Catalog = Catalog.new(),
  cache: Cache,
  ledger: Ledger = Ledger {},
}
  // The table leads from each pattern to a rule that has that pattern.
  claim every pattern, id in @patterns.rules { @catalog.rule(id)?.pattern == pattern }
  claim @memory.size <= 1 << 32
  // The cache is never stale.
  claim @cache.is_right(@decoder_input())
  // No step is missing from the counts, or in them twice.
  claim are_exact(@ledger.cells, @catalog.entries, @ledger.history)
  // The place that a caller sees is never stale.
  claim @place == @state.place()
  // An expansion that has begun can always go on.
  claim @decoder_input().can_resume(@state)
  claim if @interrupts.suspended is some(saved) {
    @decoder_input().can_resume(saved.state) and saved.state.failed_check() is none
  }

  // Only the step that the core is stopped at can be waived.
  claim @waivable() is none or @halt is none
  claim every pub method except [run, jump, waive] { @waivable() == (old self).waivable() }
  claim every pub method except [install, install_probe, remove] {
    identical(@rule_set(), (old self).rule_set())
  }

// Makes a core that will start at address 0, with the image there. All else is zero.
pub fn Core.new(image: [u8], memory_size: MemorySize) -> Core fails OutsideMemory {
  claim succeeds == (image.size <= memory_size)
  claim if succeeds {
    result.machine() == Machine.loaded(image + repeated_byte(0, memory_size - image.size))
      and result.patterns.rules.is_empty()
      and result.catalog.probes.is_empty()
      and result.catalog.entries.is_empty()
      and result.waivable() is none
  }

  var core = Core { memory: List.filled(memory_size, u8(0)), cache: Cache.new(memory_size) }
  core.write(0, image)
  core
}

pub fn Core.register(self, register: Register) -> u32 {
  claim result == @machine().registers[Int(register)]

  @registers[slot(register)]
}

// As for an instruction, a write to r0 does nothing.
pub fn Core.set_register(edit self, register: Register, value: u32) {
  spec before = (old self).machine()

  claim @machine()
    == Machine { ..before, registers: meaning.with_register(before.registers, register, value) }

  if register != :r0 { @registers[slot(register)] = value }
}

pub fn Core.write(edit self, address: u32, bytes: [u8]) fails OutsideMemory {
  claim succeeds == (address + bytes.size <= old @memory.size)
  claim if fails { identical(self, old self) }
  claim if succeeds {
    memory = (old @memory)[..address] + bytes + (old @memory)[address + bytes.size..]
    @machine() == Machine { ..(old self).machine(), memory }
  }

  end = Int(address) + bytes.size
  if end > @memory.size { fail OutsideMemory { address, size: bytes.size } }
  spec before = @decoder_input()
  @memory[address..end].copy_from(bytes)
  for at in Int(address.round_down(word_size))..end by word_size {
    invariant @cache.is_right(before) and at % 4 == 0
    invariant every word in address / 4..min(at / 4, @cache.starts.size) {
      @cache.starts[word] == unknown
    }

    @cache.forget(u32(at))
  }

  proof only_code_matters(@cache.micros, @cache.cursors, @cache.starts, before, @decoder_input())
}

// The rule applies to each word that hasn't begun, and to the next try of one whose own first step
// has faulted. Any other expansion that has begun finishes as it was.
pub fn Core.install(edit self, take rule: Rule) -> ignorable RuleId fails Refusal {
  spec pattern = (old rule).pattern
  spec before = old @patterns.rules

  claim @machine() == (old self).machine() and @catalog.probes == old @catalog.probes
  claim succeeds == can_add(pattern, before)
  claim if fails refusal {
    is_reason_not_to_add(refusal, pattern, before) and identical(self, old self)
  }

  claim if succeeds {
    Int(result) == old @catalog.entries.size
      and @catalog.entries == old @catalog.entries + [Entry.rule(old rule)]
      and @patterns.rules.get(pattern) == result
  }

  claim every other: Pattern {
    other == pattern or @patterns.rules.get(other) == before.get(other)
  }

  @patterns.add(rule.pattern, @catalog.next_id())
  add_entry(:rule(rule), edit @catalog, edit @ledger, edit @cache)
}

// The probe applies to each word that hasn't begun, after all that are installed already.
pub fn Core.install_probe(edit self, take probe: Probe) -> ignorable RuleId {
  claim @machine() == (old self).machine() and identical(@patterns, old @patterns)
  claim Int(result) == old @catalog.entries.size
    and @catalog.entries == old @catalog.entries + [Entry.probe(old probe)]
  claim @catalog.probes == old @catalog.probes + [result]

  add_entry(:probe(probe), edit @catalog, edit @ledger, edit @cache)
}

// Gives a rule or a probe its id and its rows in the ledger, and drops what was decoded without it.
// This isn't a method, since a core's claims don't hold while its table is ahead of its catalog.
fn add_entry(
  take entry: Entry,
  edit catalog: Catalog,
  edit ledger: Ledger,
  edit cache: Cache,
) -> RuleId {
  proved require are_exact(ledger.cells, catalog.entries, ledger.history) and cache.can_be_cleared()
  claim are_exact(ledger.cells, catalog.entries, ledger.history)

  id = catalog.next_id()
  catalog.add(entry)
  ledger.add_rows(catalog.entries.size)
  proof new_entry_has_run_nothing(
    old ledger.cells,
    ledger.cells,
    old catalog.entries,
    catalog.entries,
  )
  cache.clear()
  id
}

// Removes a rule or a probe. An expansion that has already begun still runs all that it had.
pub fn Core.remove(edit self, id: RuleId) fails Refusal {
  spec before = old @patterns.rules

  claim @machine() == (old self).machine() and identical(@catalog.entries, old @catalog.entries)
  claim if fails { identical(self, old self) }
  claim every other: RuleId {
    @catalog.probes.has(other) == ((old @catalog.probes).has(other) and other != id)
  }

  claim if not any _, each in before { each == id } {
    if (old @catalog.probes).has(id) { succeeds } else { fails :not_installed }
  }

  claim every pattern, each in before {
    if each == id {
      succeeds == not is_needed(pattern, before)
        and if fails refusal { is_reason_to_keep(refusal, pattern, before) }
    }
  }

  claim if succeeds {
    every pattern: Pattern {
      @patterns.rules.get(pattern)
        == if before.get(pattern) == id { none } else { before.get(pattern) }
    }
  }

  if not @catalog.remove_probe(id) {
    some(:rule(rule)) = @catalog.entries.get(Int(id)) else fail :not_installed
    if @patterns.rules.get(rule.pattern) != id { fail :not_installed }
    @patterns.remove(rule.pattern)
  }

  @cache.clear()
}

// The totals for all runs so far. A removed rule or probe keeps its counts.
pub fn Core.counts(self) -> Counts {
  claim every tally: Tally { result.of(tally) == tally.count_in(@machine().history) }
  claim result.interrupts == @machine().interrupts_taken
    and result.rules.size >= @catalog.entries.size
  claim every id, entry in @catalog.entries { result.rules[id].is_probe == (entry is :probe(_)) }

  @ledger.add_up(@catalog.entries, @interrupts_taken)
}

// Has the code at this address run before the next step, even in the middle of an expansion. Its
// `iret` puts back the place and the r and t registers. If a handler is running, this one waits.
pub fn Core.interrupt(edit self, handler: u32) {
  spec before = (old self).machine()

  claim @machine() == Machine { ..before, waiting: before.waiting + [handler] }

  @interrupts.raise(handler)
}

pub fn Core.pending_interrupts(self) -> Size {
  claim result == @machine().waiting.size

  @interrupts.pending()
}

pub fn Core.is_in_handler(self) -> Bool {
  claim result == (@machine().suspended is not none)

  @interrupts.is_in_handler()
}

// Makes the next run start at this address, even if the core has halted. It abandons an expansion
// that has begun, but doesn't end a handler.
pub fn Core.jump(edit self, address: u32) {
  claim @machine() == Machine { ..(old self).machine(), state: State { address }, halt: none }
  claim @waivable() is none

  @move_to(State { address })
  @halt = none
}

// Counts the probe's failed check that stopped the last run as a step, and passes over the rest of
// that probe, this once. The next run goes on with the word's later probes and then the word, all
// as they were when it stopped.
pub fn Core.waive(edit self) fails NothingToWaive {
  claim if (old self).waivable() is some(waived) {
    succeeds and @machine() == (old self).machine().waive(waived, @rule_set())
  } else {
    fails and identical(self, old self)
  }

  // There's no second waiver, and the first leaves the core at the same word with the same data.
  claim @waivable() is none
  claim @state.address == old @state.address
    and @memory == old @memory
    and @registers == old @registers

  check = @state.failed_check() else fail NothingToWaive {}
  @ledger.record(cell_for(check.place()), check, proof_only(@catalog))
  @move_to(State.after_waiver(check))
}

// Runs until the program stops, or for `max_steps` steps. A halted core stays halted.
pub fn Core.run(edit self, max_steps: Size) -> Outcome {
  spec plain = (old self).machine().run((old self).rule_set(), max_steps)

  // It does just what the plain processor in model.stet would.
  claim @machine() == plain.machine and result == plain.outcome()
  claim @waivable() == plain.waivable
  claim terminates

  if @halt is some(outcome) { return outcome }
  if @state.stage is :at_failed_check(_) { @move_to(@state.without_waiver()) }
  var steps_left: Int = max_steps
  while steps_left > 0 {
    invariant plain == Progress { machine: @machine() }.go_on(@rule_set(), steps_left)
    invariant @waivable() is none

    spec before = @machine()
    if @interrupts.enter(edit @state, @registers) {
      @interrupts_taken += 1
      @place = Place { address: @state.address }
    }

    prove @machine() == before.take_interrupt()
    if @state.stage is :freed(_) { @look_again() }
    prove @machine() == before.take_interrupt().look_again(@rule_set())
    if @advance(edit steps_left) is some(outcome) { return outcome }
  }

  Outcome { stop: :out_of_steps, place: @place }
}

inline fn Core.move_to(edit self, take state: State) {
  proved require @decoder_input().can_resume(state)
    and (state.failed_check() is none or @halt is none)

  @place = state.place()
  @state.replace_with(state)
}

// Readies another try of a word that was freed.
fn Core.look_again(edit self) {
  proved require @state.stage is :freed(_)
  claim identical(self, Core { ..old self, state: @state, place: @place }) and @state.is_ready()
  claim @machine() == (old self).machine().look_again(@rule_set())

  @move_to(@state.for_retry(@memory.load_le32(@state.address), word => @rule_for(word)))
}

// Runs the inner loop once, and deals with what ended it. Returns an outcome if that ends the run.
fn Core.advance(edit self, edit steps_left: Int) -> Outcome? {
  proved require steps_left > 0 and @halt is none and not @machine().has_interrupt_to_take()
  proved require @state.is_ready()
  claim identical(@rule_set(), (old self).rule_set()) and (result is not none or @halt is none)
  claim result is not none or (steps_left < old steps_left and @waivable() is none)
  claim Progress { machine: (old self).machine() }.go_on(@rule_set(), old steps_left)
    == Progress { machine: @machine(), stopped: result, waivable: @waivable() }.go_on(
      @rule_set(),
      steps_left,
    )

  first = @find_next_step() catch stop { return Outcome { stop, place: @place } }
  ending = execute.run(
    edit @cache.micros,
    @cache.cursors,
    @cache.starts,
    edit @registers,
    edit @memory,
    edit @ledger.cells,
    first,
    steps_left,
    proof_only(@rule_set()),
    proof_only(@machine()),
  )

  (index, cursor) = (ending.index, @cache.cursors[ending.index])
  steps_left = ending.steps_left
  @ledger.history = ending.history
  is_stray = ending.event == :returned and not @interrupts.is_in_handler()
  event = if is_stray { Event.faulted(:iret_outside_handler) } else { ending.event }
  if event is not :paused | :faulted(_) {
    @ledger.record(@cache.micros[index].cell, cursor, proof_only(@catalog))
    steps_left -= 1
  }

  match event {
    :paused => @move_to(State.before(cursor))
    :faulted(stop) => {
      outcome = Outcome { stop, place: cursor.place() }
      @move_to(State.after_fault(cursor, stop))
      return outcome
    }
    :jumped(address) => @move_to(State { address })
    :returned => @move_to(@interrupts.leave(edit @registers))
    :wrote_code => {
      next = State.before(@cache.cursors[index + 1])
      @cache.clear()
      @move_to(next)
    }
    :trapped(code) => {
      outcome = Outcome { stop: :trap(code), place: cursor.place() }
      @move_to(State.before(@cache.cursors[index + 1]))
      return outcome
    }
    :halted(value) => {
      @halt = Outcome { stop: :halted(value), place: cursor.place() }
      @move_to(State { address: cursor.address })
      return @halt
    }
  }

  none
}

// Returns the index of the next step's micro-op. A pattern is only tried here and in `look_again`,
// and only on a word that was fetched from memory.
fn Core.find_next_step(edit self) -> Size fails Stop {
  proved require @state.is_ready()
  claim identical(self, Core { ..old self, cache: @cache })
  claim if succeeds {
    is_at(@cache.cursors, @cache.starts, result, @state) and @cache.micros[result].op is not none
  }

  claim if fails stop {
    @state.stage == :not_begun and meaning.bad_access(@state.address, 4, @memory) == stop
  }

  address = @state.address
  if @state.stage is :under_way(position) {
    return @cache.resume(address, position, @catalog, proof_only(@decoder_input()))
  }

  if execute.access_fault(address, word_size, @memory.size) is some(stop) { fail stop }
  if start_of(@cache.starts, address) is some(start) { return start }
  word = @memory.load_le32(address)
  lineup = @line_up(address, word)
    else return @cache.add_plain(address, word, proof_only(@decoder_input()))
  @cache.add_expanded(address, lineup, @catalog, proof_only(@decoder_input()))
}

// Returns the probes and the rule for a fetched word, unless it has none of either.
fn Core.line_up(self, address: u32, word: u32) -> Lineup? {
  claim result == @rule_set().first_step(address, word).expansion?.lineup
  claim if result is some(lineup) { @catalog.has(lineup) }

  rule = @rule_for(word)
  probes = @catalog.watchers(address, word)
  if not probes.is_empty() { return Lineup { word, probe_list: Frozen.of(probes), rule } }
  if rule is none { none } else { Lineup { word, probe_list: none, rule } }
}

fn Core.rule_for(self, word: u32) -> RuleId? {
  claim result == @rule_set().rule_for(word)
  claim if result is some(id) { @catalog.rule(id) is not none }

  @patterns.winner(word).map(pattern => @patterns.rules[pattern])
}

// The core as model.stet sees it.
spec fn Core.machine(self) -> Machine {
  Machine {
    memory: @memory,
    registers: values_of(@registers),
    state: @state.without_waiver(),
    waiting: @interrupts.handlers.items(),
    suspended: if @interrupts.suspended is some(saved) {
      some(Saved { state: saved.state, registers: values_of(saved.registers) })
    } else {
      none
    },
    halt: @halt,
    history: @ledger.history,
    interrupts_taken: @interrupts_taken,
  }
}

spec fn Core.waivable(self) -> Cursor? { @state.failed_check() }

spec fn Core.rule_set(self) -> Rules { Rules { patterns: @patterns, catalog: @catalog } }

spec fn Core.decoder_input(self) -> DecoderInput {
  DecoderInput { memory: @memory, rules: @rule_set() }
}
