import system { FakeLog, FakeStdout }

test "the demo ranks, checks, disassembles and assembles" {
  var stdout = FakeStdout.new()
  code = with Console = edit stdout, Log = FakeLog.new() { main() }
  expect code == 0
  expect stdout.out.utf8_lossy().lines() == [
    "Ranking: nop, mv, li, addi, bne",
    "Overlap: li and mv both match 00000f93",
    "00500513 is li i=5 d=10",
    "fff50513 is addi i=-1 s=10 d=10",
    "fe051ee3 is bne i=-4 t=0 s=10",
    "00000013 is nop",
    "00000093 is li or mv?",
    "00000000 is unknown",
    "A branch by -4 is fe051ee3",
    "Refused: 3 needs a bit that field i doesn't store",
    "Refused: 5000 doesn't fit field i, which holds -4096 to 4094",
  ]
}
