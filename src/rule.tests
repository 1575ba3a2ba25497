import /stock { everything }

fn complaint(text: Str) -> Text {
  _ = Rule.new(everything, text) catch e { return "{e}" }
  "none"
}

test complaint {
  "; nothing"                 => "line 1: a rule needs a step, so use `nop` to drop an instruction"
  "nop\nagain: jal r0, again" => "line 2: a rule can only skip forward"
  "jal r0, nowhere"           => "line 1: `nowhere` isn't a 32-bit number"
  "addi t0, $imm, 1"          => "line 1: `$imm` isn't a register"
  "original op=add"           => "line 1: `op=add` doesn't set a, b, c or imm"
  "original a=t0, a=t1"       => "line 1: a is set twice"
}
