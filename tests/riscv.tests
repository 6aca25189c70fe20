// Real instructions, whose words came from LLVM's assembler and not from this package.

import bitpattern { DoesNotFit, FieldValues, Value, parse }

const addi = "iiiiiiiiiiii sssss 000 ddddd 0010011; i = signed"
const sw = "iiiiiii ttttt sssss 010 iiiii 0100011; i = signed"
const beq = "iiiiiii ttttt sssss 000 iiiii 1100011; i = signed [12|10:5|4:1|11]"
const jal = "iiiiiiiiiiiiiiiiiiii ddddd 1101111; i = signed [20|10:1|11|19:12]"
const lui = "iiiiiiiiiiiiiiiiiiii ddddd 0110111; i = [31:12]"

fn check(text: Str, values: [(Char, Value)], word: u64) {
  expect parse(text).pack(FieldValues.of_pairs(values)) == word
  expect parse(text).unpack(word) == FieldValues.of_pairs(values)
}

test "RISC-V instructions are packed and unpacked as its assembler has them" {
  check(addi, [('d', 5), ('s', 6), ('i', -2048)], 0x8003_0293)
  check(addi, [('d', 5), ('s', 6), ('i', 2047)], 0x7ff3_0293)
  check(sw, [('t', 7), ('s', 2), ('i', -1234)], 0xb271_2723)
  check(beq, [('s', 1), ('t', 2), ('i', -4096)], 0x8020_8063)
  check(beq, [('s', 1), ('t', 2), ('i', 4094)], 0x7e20_8fe3)
  check(beq, [('s', 10), ('t', 11), ('i', 2730)], 0x2ab5_05e3)
  check(jal, [('d', 1), ('i', -349_526)], 0xaaba_a0ef)
  check(jal, [('d', 1), ('i', 2048)], 0x0010_00ef)
  check(lui, [('d', 3), ('i', 0xfedc_b000)], 0xfedc_b1b7)
}

test "a branch that's too far, or to an odd address, is refused" {
  values = FieldValues.of_pairs([('s', 1), ('t', 2), ('i', each(4096, -4098, 3))])
  expect parse(beq).pack(values) fails DoesNotFit { field: 'i', min: -4096, max: 4094, .. }
}
