import ./notation { parse }

const sample = "01dd d0ss ssxx"

test "values are packed between the digits, and ignored bits are left as 0" {
  expect parse(sample).pack(Map.of_pairs([('s', 9), ('d', 5)])) == 0b0110_1010_0100
}

test "a word is unpacked whatever its ignored bits are" {
  expect parse(sample).unpack(0b0110_1010_0100 | u64(each(0..4)))
    == FieldValues.of_pairs([('d', 5), ('s', 9)])
}

test "a word that doesn't match has no values" {
  expect parse(sample).unpack(each(0b1110_1010_0100, 0b1_0110_1010_0100)) is none
}

test "a value that's too large or too small is refused" {
  expect parse(sample).pack(Map.of_pairs([('d', each(8, -1)), ('s', 0)])) fails DoesNotFit {
    field: 'd',
    ..,
  }
}

test "each field needs a value, and each value a field" {
  expect parse(sample).pack(Map.of_pairs([('d', 1)])) fails NameError.missing('s')
  expect parse(sample).pack(Map.of_pairs([('d', 1), ('s', 1), ('x', 0)])) fails NameError.unknown(
    'x'
  )
}

test "pack names an unknown letter first, and otherwise the leftmost field that's at fault" {
  pattern = parse("aabbcc")
  expect pattern.pack(Map.of_pairs([('a', 4), ('B', 0), ('C', 0)])) fails NameError.unknown('B')
  expect pattern.pack(Map.of_pairs([('c', 4), ('a', 0)])) fails NameError.missing('b')
  expect pattern.pack(Map.of_pairs([('c', 4), ('b', 5), ('a', 0)])) fails DoesNotFit {
    field: 'b',
    value: 5,
    ..,
  }

  expect pattern.pack(Map.of_pairs([('a', 4)])) fails DoesNotFit { field: 'a', .. }
}

test "a pattern may be all digits, or all one field" {
  expect parse("101").pack(FieldValues()) == 5 and parse("101").unpack(5) == FieldValues()
  expect parse("a".repeat(64)).pack(Map.of_pairs([('a', u64.max_value())])) == u64.max_value()
}

expect "{NameError.missing('s')}" == "field s has no value"
expect "{NameError.unknown('q')}" == "the pattern has no field q"

test "a pattern wins only if it has all the same digits and more" {
  expect parse("110x").wins_over(parse(each("1a0a", "11xx", "xxxx")))
  expect not parse("110x").wins_over(parse(each("110a", "1101", "0xxx", "xxx1", "xxxxx")))
}

test "a move from register 0 is neither packed nor matched, though its field can be read" {
  move = parse("100 0 ddddd sssss 10; s != 0")
  expect move.pack(Map.of_pairs([('d', 5), ('s', 1)])) == 0x8286
  expect move.pack(Map.of_pairs([('d', 5), ('s', 0)])) fails RuledOut { field: 's', value: 0 }
  expect move.pack(Map.of_pairs([('d', 5), ('s', 32)])) fails DoesNotFit {
    field: 's',
    value: 32,
    ..,
  }

  expect not move.matches(0x8282) and move.unpack(0x8282) is none
  source = try move.field('s')
  expect source.get(0x8282) == 0 and source.min() == 1 and source.max() == 31
}

test "the leftmost fault is named, whether it's ruled out or doesn't fit" {
  lui = parse("011 i ddddd iiiii 01; d != 0, 2; i != 0; i = signed [17:12]")
  values = FieldValues.of_pairs([('i', -4096), ('d', 1)])
  expect lui.pack(values) == 0x70FD and lui.unpack(0x70FD) == values
  expect (try lui.field('d')).set(0x70FD, 2) fails RuledOut { field: 'd', value: 2 }
  expect lui.pack(Map.of_pairs([('i', 0), ('d', 32)])) fails RuledOut { field: 'i', value: 0 }
  expect lui.pack(Map.of_pairs([('i', 1), ('d', 2)])) fails DoesNotFit { field: 'i', value: 1, .. }
  expect lui.pack(Map.of_pairs([('i', 0)])) fails RuledOut { field: 'i', .. }
  expect lui.pack(Map.of_pairs([('d', 2)])) fails NameError.missing('i')
  expect lui.pack(Map.of_pairs([('i', 0), ('q', 0)])) fails NameError.unknown('q')
}

test "a list is of values, after the sign and order are applied" {
  even = parse("aaaa; a = signed [4:1]; a != -2:-16, 0xE")
  for word in 0..16 { expect even.matches(u64(word)) == (word <= 6) }
  field = even.fields[0]
  expect field.min() == 0 and field.max() == 12
  expect field.ruled_out().map(range => (Int(range.low), Int(range.high))) == [(-16, -2), (14, 14)]
  expect field.set(0, -4) fails RuledOut { field: 'a', value: -4 }
  expect field.set(0, -3) fails DoesNotFit { field: 'a', value: -3, min: 0, max: 12 }
}

test "a list may rule out the lowest Int, in a field of just the two highest bits" {
  top = parse("aa; a = signed [63:62]; a != -0x8000000000000000")
  expect top.fields[0].min() == -(1 << 62) and top.fields[0].max() == 1 << 62
  expect top.unpack(0b11) == FieldValues.of_pairs([('a', -(1 << 62))])
  expect top.unpack(0b01) == FieldValues.of_pairs([('a', 1 << 62)])
  expect not top.matches(0b10)
}

test "setting a field leaves the bits above the width alone, even if the word doesn't match" {
  field = try parse("01dd").field('d')
  expect field.set(0xF0, 3) == 0xF3
  expect field.set(0xFFFF_FFFF_FFFF_FFFF, 1) == 0xFFFF_FFFF_FFFF_FFFD
}

test "a list fixes no bits, even if it leaves one value" {
  single = parse("1aa; a != 0:2")
  expect single.mask == 0b100 and single.bits == 0b100
  expect not single.wins_over(parse("1aa")) and parse("100").wins_over(single)
}

test "a control register is packed from just the fields that are on" {
  control = parse("e i x r pppp mm xx cccc")
  expect control.pack_partial(Map.of_pairs([('e', 1), ('p', 3)])) == 0x8300
  expect control.unpack(0x8300)
    == FieldValues.of_pairs([('e', 1), ('i', 0), ('r', 0), ('p', 3), ('m', 0), ('c', 0)])
  expect control.pack_partial(FieldValues()) == 0
}

const signed_sample = "01dd d0ss ssxx; s = signed"

test "any of the fields may be given, or all or none, and the digits are kept" {
  move = parse(signed_sample)
  expect move.pack_partial(Map.of_pairs([('s', -7)])) == 0x424
  expect move.pack_partial(Map.of_pairs([('d', 5)])) == 0x680
  expect move.pack_partial(FieldValues()) == 0x400
  both = FieldValues.of_pairs([('d', 5), ('s', -7)])
  expect move.pack_partial(both) == 0x6A4 and move.pack(both) == 0x6A4
}

test "pack_partial names the first unknown letter, and otherwise the leftmost field at fault" {
  move = parse(signed_sample)
  expect move.pack_partial(Map.of_pairs([('s', 8)])) fails DoesNotFit {
    field: 's',
    value: 8,
    min: -8,
    max: 7,
  }

  expect move.pack_partial(Map.of_pairs([('D', 5)])) fails NameError.unknown('D')
  expect move.pack_partial(Map.of_pairs([('d', 8), ('q', 1)])) fails NameError.unknown('q')
  expect move.pack_partial(Map.of_pairs([('x', 0), ('q', 0)])) fails NameError.unknown('x')
  expect move.pack_partial(Map.of_pairs([('s', 8), ('d', 8)])) fails DoesNotFit { field: 'd', .. }
}

test "pack still refuses a field that's left out" {
  expect parse(signed_sample).pack(Map.of_pairs([('s', -7)])) fails NameError.missing('d')
}

test "a value that's given alone is written in its field's order" {
  bne = parse("iiiiiii ttttt sssss 001 iiiii 1100011; i = signed [12|10:5|4:1|11]")
  expect bne.pack_partial(Map.of_pairs([('s', 10), ('i', -4)])) == 0xFE05_1EE3
  expect bne.pack_partial(Map.of_pairs([('i', 3)])) fails DoesNotFit { field: 'i', value: 3, .. }
}

test "pack_partial fills half of a full word, and packs a pattern that has no fields" {
  halves = parse("a".repeat(32) + "b".repeat(32))
  expect halves.pack_partial(Map.of_pairs([('a', 0xFFFF_FFFF)])) == 0xFFFF_FFFF_0000_0000
  expect parse("10x1").pack_partial(FieldValues()) == 0b1001
}

test "a field can't be left out if its list rules out 0" {
  move = parse("100 0 ddddd sssss 10; s != 0; d != 2")
  expect move.pack_partial(Map.of_pairs([('s', 1)])) == 0x8006
  expect move.pack_partial(Map.of_pairs([('d', 5)])) fails RuledOut { field: 's', value: 0 }
  expect move.pack_partial(FieldValues()) fails RuledOut { field: 's', value: 0 }
  expect parse("aaa; a = signed; a != -1:1").pack_partial(FieldValues()) fails RuledOut {
    field: 'a',
    value: 0,
  }
}

test "a pattern's only field has to be given if its list rules out 0" {
  copy_from = parse("10 ssss; s != 0")
  expect copy_from.pack_partial(FieldValues()) fails RuledOut { field: 's', value: 0 }
  expect copy_from.pack_partial(Map.of_pairs([('s', 1)])) == 0x21
}

test "a field that can't be left out takes its turn among the faults" {
  pattern = parse("aabbcc; b != 0; a != 2")
  expect pattern.pack_partial(Map.of_pairs([('c', 4)])) fails RuledOut { field: 'b', value: 0 }
  expect pattern.pack_partial(Map.of_pairs([('a', 4)])) fails DoesNotFit { field: 'a', .. }
  expect pattern.pack_partial(Map.of_pairs([('a', 2)])) fails RuledOut { field: 'a', value: 2 }
  expect pattern.pack_partial(Map.of_pairs([('B', 1)])) fails NameError.unknown('B')
}
