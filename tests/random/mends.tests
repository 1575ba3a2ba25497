// Tries the same random mends on a core that has counter probes and on one that has none.

import random { Rng }
import rewriter { Core, Pattern, Register, Rule, RuleId, assemble }
import rewriter/stock
import ./programs {
  program_words, random_address, random_mask, random_pattern, random_program, random_rule_steps,
  random_word,
}

test "probes that only count never change how a run stops, however it's mended" (seed: u64) {
  var rng = random.new(seed)
  var counted = Core.new(random_program(edit rng), 128)
  counters = List.filled_by(1 + rng.below(3), _ => {
    counted.install_probe(stock.count_probe(:p3, random_pattern(edit rng)))
  })

  var alone = copy counted
  for id in counters { alone.remove(id) }
  for _ in 0..100 {
    // A pause would find the two at different words, so a run that doesn't stop isn't made.
    var trial = copy alone
    if trial.run(50).stop != :out_of_steps {
      expect counted.run(1000) == alone.run(50)
      expect counted.place == alone.place and counted.memory == alone.memory
      expect Register.all.all(name => name == :p3 or counted.register(name) == alone.register(name))
      expect counted.counts().instructions == alone.counts().instructions
    }

    var same = copy rng
    mend(edit same, edit counted, alone.place.address)
    mend(edit rng, edit alone, alone.place.address)
  }
}

// One of the things that a caller might try at a stop. What it is depends only on `rng`.
fn mend(edit rng: Rng, edit core: Core, address: u32) {
  match rng.below(8) {
    0 | 1 => core.write(address, random_word(edit rng).le_bytes()) catch _ {}
    2 | 3 => {
      mask = random_mask(edit rng)
      size = 1 + rng.below(3)
      (_, steps) = random_rule_steps(edit rng, size)
      pattern = Pattern { mask, bits: (core.memory.le32(address) else 0) & mask }
      rule = Rule.new(pattern, steps)
      _ = core.install(rule) catch _ {}
    }
    4 => core.remove(RuleId(core.counts().rules.size - 1 - rng.below(3))) catch _ {}
    5 => core.set_register(Register.all[rng.below(4)], random_address(edit rng))
    6 if not core.is_in_handler() => {
      // A handler that overwrites the word.
      handler = "li r9, {random_word(edit rng)}\nli r10, {address}\nsw r9, r10, 0\niret"
      core.write(4 * program_words, assemble(handler).bytes)
      core.interrupt(4 * program_words)
    }
    else => core.jump(random_address(edit rng))
  }
}
