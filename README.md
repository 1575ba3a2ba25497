# rewriter

An invented 32-bit processor whose decoder expands matching instructions into sequences that you program. SPEC.md describes it.
