// Times the package on tables that are shaped like an instruction set with a catch-all row.

import bitpattern { Table, parse }
import /tests/rows { small_fields, table_of }

const calls = 100_000

fn instruction(opcode: Int) -> Text {
  "{opcode.to_radix(2, 14)} ddddd iiii sssss iiii; i = signed [4:1|8:5]"
}

// Spreads the calls over the opcodes and the operands.
fn word_for(call: Int, opcodes: Int) -> u64 { u64((call * 7919 % opcodes) << 18 | call) }

// The answer is printed so that the work can't be optimized away.
fn time<E>(label: Str, work: fn() -> Int fails E) fails E {
  start = Clock.monotonic()
  answer = work()
  Console.print("  {label}: {Clock.monotonic() - start} ({answer})")
}

// Two rows cross, and it takes a special case for each opcode to resolve that.
fn time_lists() {
  Console.print("1026 rows with 13 lists each")
  starts = List.filled_by(1024, opcode => "11" + opcode.to_radix(2, 10))
    + ["1x".pad_end(12, 'x'), "x1".pad_end(12, 'x')]
  digits = small_fields([4; 13], List.filled(13, "10:15"))
  decoder = table_of(starts.map(start => start + digits))
  words = List.filled_by(calls, call => u64(0xC00 + call % 1024) << 52 | u64(call))
  time("find overlaps", () => decoder.overlaps().size)
  time("{calls} lookups", () => words.count(word => decoder.lookup(word) is not none))
}

fn main() {
  for size in [50, 1000, 16_000] {
    Console.print("{size} rows")
    words = List.filled_by(calls, call => word_for(call, size))
    texts = List.filled_by(size, instruction) + ["x".repeat(32)]
    patterns = texts.map(text => parse(text))
    decoder = Table.new(patterns)
    offset = patterns[0].field('i') else panic("every instruction has the field")

    time("parse", () => texts.sum(text => parse(text).fields.size))
    time("make the table", () => Table.new(patterns).ranking.size)
    time("find overlaps", () => decoder.overlaps().size)
    time("{calls} lookups", () => words.count(word => decoder.lookup(word) != size))
    time("{calls} field reads", () => words.count(word => offset.get(word) < 0))
    time(
      "{calls} unpacks",
      () => words.count(word => patterns[Int(word >> 18)].unpack(word)?.size == 3),
    )
  }

  time_lists()
}
