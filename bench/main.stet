// Times the package on tables that are shaped like an instruction set with a catch-all row.

import bitpattern { Table, parse }

const calls = 100_000

fn instruction(opcode: Int) -> Text {
  "{opcode.to_radix(2, 14)} ddddd iiii sssss iiii; i = signed [4:1|8:5]"
}

// Spreads the calls over the opcodes and the operands.
fn word_for(call: Int, opcodes: Int) -> u64 { u64((call * 7919 % opcodes) << 18 | call) }

// The answer is printed so that the work can't be optimized away.
fn time<E>(label: Str, work: fn() -> Int fails E) fails E {
  start = Clock.monotonic()
  answer = work()
  Console.print("  {label}: {Clock.monotonic() - start} ({answer})")
}

fn main() {
  for size in [50, 1000, 16_000] {
    Console.print("{size} rows")
    words = List.filled_by(calls, call => word_for(call, size))
    texts = List.filled_by(size, instruction) + ["x".repeat(32)]
    patterns = texts.map(text => parse(text))
    decoder = Table.new(patterns)
    offset = patterns[0].field('i') else panic("every instruction has the field")

    time("parse", () => texts.sum(text => parse(text).fields.size))
    time("make the table", () => Table.new(patterns).ranking.size)
    time("find overlaps", () => decoder.overlaps().size)
    time("{calls} lookups", () => words.count(word => decoder.lookup(word) != size))
    time("{calls} field reads", () => words.count(word => offset.get(word) < 0))
    time(
      "{calls} unpacks",
      () => words.count(word => patterns[Int(word >> 18)].unpack(word)?.size == 3),
    )
  }
}
