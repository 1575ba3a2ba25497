import system { FakeLog, FakeStdout }

test "the demo finds the bad store and works around it" {
  var stdout = FakeStdout.new()
  code = with Console = edit stdout, Log = FakeLog.new() { main() }
  expect code == 0
  expected = """
    As shipped, it should pay 250: halted(0) at 0x0020
    With stores checked: check_failed(1) at 0x0010, step 2 of rule 0
      The store was to 0x0120.
    A counter for every use of r1 as field a is refused:
      it's ambiguous with rule 0, so first install a rule for 0100 xxxx 0001 xxxx xxxx xxxx xxxx xxxx
      Timer interrupt at 0x0014
      Timer interrupt at 0x0010
      Timer interrupt at 0x0010, step 2 of rule 0
      Timer interrupt at 0x001c
    With the bad store dropped: halted(250) at 0x0020
      49 instructions took 66 steps.
      The rule matched 9 times, and added 17 steps.
      The binary's bytes are unchanged: true
    """
  expect stdout.out.utf8_lossy() == "{expected}\n"
}
