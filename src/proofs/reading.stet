// What the parser knows partway through a text, and why its masks have the letters' positions.

part of notation

// A Scanner's comment syntax is private, so this compares it with a plain one once both are at the
// end of the text.
spec fn has_no_comments(input: Scanner) -> Bool {
  var finished = input, plain = scan.new(input.text)
  _ = finished.eat(input.rest)
  _ = plain.eat(input.text)
  identical(finished, plain)
}

spec fn Declaration.says(self, declared: grammar.Declared) -> Bool {
  @is_signed == declared.is_signed
    and @order == declared.order
    and ranges_of(@items) == declared.ranges
}

spec fn stands_for(found: Map<Subject, Declaration>, all: [grammar.Declared]) -> Bool {
  (every declared in all {
    found.get(declared.subject()) is some(each) and each.says(declared)
  })
    and every subject, _ in found {
      any declared in all { declared.subject() == subject }
    }
}

// What can be checked of the declarations before their fields are made.
spec fn are_plausible(all: [grammar.Declared], symbols: [Char]) -> Bool {
  every j, declared in all {
    grammar.names_a_field(declared.name)
      and symbols.has(declared.name)
      and (declared.order?.size else 0) <= 64
      and every i in 0..j { all[i].subject() != declared.subject() }
  }
}

proof fn declarations_start_with(text: [u8], start: [u8]) {
  require grammar.after(";", text) is some(more) and more.trim_start() == start, start.size > 0
  claim if grammar.declaration(start) is some((first, rest))
      and grammar.declarations(rest) is some(others) {
    grammar.declarations(text) == [first] + others and first.name == Char(start[0])
  } else {
    grammar.declarations(text) is none
  }
}

proof fn mask_has_positions(mask: u64, symbols: [Char], name: Char) {
  require symbols.size <= 64
  require every k in 0..64 { has_bit(mask, k) == grammar.is_written_as(symbols, k, name) }
  decreases symbols.size
  claim positions_of(mask) == grammar.positions(symbols, name)
  claim mask.count_ones() == grammar.positions(symbols, name).size

  if symbols.size == 0 {
    empty_mask_is_zero(mask)
  } else {
    top = symbols.size - 1
    lower = mask & ~(u64(1) <<% top)
    top_bit_comes_off(mask, top)
    mask_has_positions(lower, symbols[1..], name)
  }
}

proof fn top_bit_comes_off(mask: u64, top: BitNumber) {
  require every k in 0..64 { k <= top or not has_bit(mask, k) }

  spec lower = mask & ~(u64(1) <<% top)
  claim every k in 0..64 { has_bit(lower, k) == (k != top and has_bit(mask, k)) } by bits
  claim if has_bit(mask, top) {
    mask.bit_width() == top + 1 and mask.count_ones() == lower.count_ones() + 1
  } else {
    mask == lower
  } by bits
}

proof fn empty_mask_is_zero(mask: u64) {
  require every k in 0..64 { not has_bit(mask, k) }
  claim mask == 0 by bits
}

spec fn ranges_of(items: [Item]) -> [ValueRange] { items.map(item => item.range()) }

// The field can hold each end of the ranges, and some value that's in none of them.
spec fn suits(ranges: [ValueRange], field: Field) -> Bool {
  (every range in ranges { field.can_hold(range.low) and field.can_hold(range.high) })
    and any word: u64 { not is_listed(field.get(word), ranges) }
}

proof fn suiting_agrees(
  ranges: [ValueRange],
  field: Field,
  layout: grammar.Declared,
  symbols: [Char],
) {
  require not ranges.is_empty()
  require every word: u64 { field.get(word) == grammar.value_in(word, layout, symbols) }
  claim suits(ranges, field) == grammar.suits(ranges, layout, symbols)
}

spec fn are_digits(written: [u8], radix: Int) -> Bool {
  every digit in written { digit_of(digit) < radix }
}
