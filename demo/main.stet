// Uses one table of patterns to check, assemble and disassemble a few RISC-V instructions.

import bitpattern { FieldValues, Table, parse }

// li and mv are special cases of addi, and cross each other where both s and i are 0.
table Instruction | layout: Str {
  addi            | "iiiiiiiiiiii sssss 000 ddddd 0010011; i = signed"
  li              | "iiiiiiiiiiii 00000 000 ddddd 0010011; i = signed"
  mv              | "000000000000 sssss 000 ddddd 0010011"
  nop             | "000000000000 00000 000 00000 0010011"
  bne             | "iiiiiii ttttt sssss 001 iiiii 1100011; i = signed [12|10:5|4:1|11]"
}

fn name_of(row: Size) -> Str { Instruction.all[row].name }

fn disassemble(decoder: Table, word: u64) -> Text {
  found = decoder.lookup(word) catch tie { return "{name_of(tie.first)} or {name_of(tie.second)}?" }
  row = found else return "unknown"
  var line: Text = name_of(row)
  for field in decoder.patterns[row].fields { line.add(" {field.name}={field.get(word)}") }
  line
}

fn main() {
  decoder = Table.new(Instruction.all.map(instruction => parse(instruction.layout)))
  Console.print("Ranking: {decoder.ranking.map(row => name_of(row)).join(", ")}")
  for overlap in decoder.overlaps() {
    names = "{name_of(overlap.first)} and {name_of(overlap.second)}"
    Console.print("Overlap: {names} both match {overlap.word.hex(8)}")
  }

  for word in [u64(0x0050_0513), 0xfff5_0513, 0xfe05_1ee3, 0x13, 0x93, 0] {
    Console.print("{word.hex(8)} is {disassemble(decoder, word)}")
  }

  branch = decoder.patterns[Int(Instruction.bne)]
  for offset in [-4, 3, 5000] {
    word = branch.pack(FieldValues.of_pairs([('s', 10), ('t', 0), ('i', offset)])) catch problem {
      Console.print("Refused: {problem}")
      continue
    }

    Console.print("A branch by {offset} is {word.hex(8)}")
  }
}
