// What the parser knows partway through a text, and why its masks have the letters' positions.

part of notation

// A Scanner's comment syntax is private, so this compares it with a plain one once both are at the
// end of the text.
spec fn has_no_comments(input: Scanner) -> Bool {
  var finished = input, plain = scan.new(input.text)
  _ = finished.eat(input.rest)
  _ = plain.eat(input.text)
  identical(finished, plain)
}

spec fn Layout.meaning(self, name: Char) -> grammar.Declared {
  grammar.Declared { name, is_signed: @is_signed, order: @order }
}

spec fn WrittenList.meaning(self, name: Char) -> grammar.Declared {
  grammar.Declared { name, ranges: ranges_of(@items) }
}

// The two Maps hold just the grammar's declarations, each by its kind and its letter.
spec fn stand_for(
  layouts: Map<Char, Layout>,
  lists: Map<Char, WrittenList>,
  all: [grammar.Declared],
) -> Bool {
  (every declared in all {
    if declared.ranges.is_empty() {
      layouts.get(declared.name) is some(layout) and layout.meaning(declared.name) == declared
    } else {
      lists.get(declared.name) is some(list) and list.meaning(declared.name) == declared
    }
  })
    and (every name, _ in layouts {
      any declared in all { declared.name == name and declared.ranges.is_empty() }
    })
    and every name, _ in lists {
      any declared in all { declared.name == name and not declared.ranges.is_empty() }
    }
}

// What can be checked of the declarations before their fields are made.
spec fn are_plausible(all: [grammar.Declared], symbols: [Char]) -> Bool {
  every j, declared in all { may_follow(declared, all[..j], symbols) }
}

spec fn may_follow(
  declared: grammar.Declared,
  earlier: [grammar.Declared],
  symbols: [Char],
) -> Bool {
  grammar.names_a_field(declared.name)
    and symbols.has(declared.name)
    and (declared.order?.size else 0) <= 64
    and every each in earlier { each.subject() != declared.subject() }
}

// The declarations in a text that starts with one, and not with its semicolon.
spec fn declarations_from(start: [u8]) -> [grammar.Declared]? {
  (first, rest) = try grammar.declaration(start)
  [first] + try grammar.declarations(rest)
}

// What's been read, and then what's left, make up all that the grammar finds.
spec fn add_up_to(
  all: [grammar.Declared]?,
  done: [grammar.Declared],
  left: [grammar.Declared]?,
) -> Bool {
  if left is some(others) { all == done + others } else { all is none }
}

// If the letter names a field, its layout fits its bits, and its list suits that layout.
spec fn is_well_declared(name: Char, symbols: [Char], all: [grammar.Declared]) -> Bool {
  every each in all {
    if each.name == name and grammar.names_a_field(name) {
      grammar.fits(each, symbols)
        and grammar.suits(each.ranges, grammar.declared_for(name, all), symbols)
    }
  }
}

spec fn is_field_of(field: Field, symbols: [Char], all: [grammar.Declared]) -> Bool {
  symbols.size <= 64
    and is_field_name(field.name)
    and field.mask == mask_of(symbols, field.name)
    and grammar.is_as_declared(field, symbols, all)
}

// There's one field for each letter in done, which is the part of symbols that's been gone through.
spec fn are_fields_of(
  fields: [Field],
  done: [Char],
  symbols: [Char],
  all: [grammar.Declared],
) -> Bool {
  fields.map(each => each.name) == grammar.field_names(done)
    and (every each in fields { is_field_of(each, symbols, all) })
    and every i, a in fields {
      every j, b in fields { i == j or a.name != b.name }
    }
}

// The Maps give a field the same layout and list as the grammar does.
proof fn lookups_agree(declarations: Declarations, name: Char, symbols: [Char]) {
  require grammar.names_a_field(name), symbols.has(name)

  spec all = declarations.meant
  spec layout = grammar.declared_for(name, all)
  spec ranges = grammar.list_for(name, all)
  claim layout == (declarations.layouts.get(name) else Layout {}).meaning(name)
  claim match declarations.lists.get(name) {
    some(list) => ranges == ranges_of(list.items) and ranges.size > 0
    none => ranges == []
  }

  claim is_well_declared(name, symbols, all)
    == (grammar.fits(layout, symbols) and grammar.suits(ranges, layout, symbols))
}

// Each bit has just one symbol, so the masks are apart, as Pattern.new requires.
proof fn masks_are_apart(symbols: [Char]) {
  require 1 <= symbols.size <= 64
  claim every a: Char {
    every b: Char {
      mask_of(symbols, a) & bits_above(symbols.size) == 0
        and (a == b or mask_of(symbols, a) & mask_of(symbols, b) == 0)
    }
  }
}

proof fn mask_has_positions(mask: u64, symbols: [Char], name: Char) {
  require symbols.size <= 64
  require every k in 0..64 { has_bit(mask, k) == grammar.is_written_as(symbols, k, name) }
  decreases symbols.size
  claim positions_of(mask) == grammar.positions(symbols, name)
  claim mask.count_ones() == grammar.positions(symbols, name).size

  if symbols.size == 0 {
    empty_mask_is_zero(mask)
  } else {
    top = symbols.size - 1
    lower = mask & ~(u64(1) <<% top)
    top_bit_comes_off(mask, top)
    mask_has_positions(lower, symbols[1..], name)
  }
}

proof fn top_bit_comes_off(mask: u64, top: BitNumber) {
  require every k in 0..64 { k <= top or not has_bit(mask, k) }

  spec lower = mask & ~(u64(1) <<% top)
  claim every k in 0..64 { has_bit(lower, k) == (k != top and has_bit(mask, k)) } by bits
  claim if has_bit(mask, top) {
    mask.bit_width() == top + 1 and mask.count_ones() == lower.count_ones() + 1
  } else {
    mask == lower
  } by bits
}

proof fn empty_mask_is_zero(mask: u64) {
  require every k in 0..64 { not has_bit(mask, k) }
  claim mask == 0 by bits
}

spec fn ranges_of(items: [Item]) -> [ValueRange] { items.map(item => item.range()) }

// The field can hold each end of the ranges, and some value that's in none of them.
spec fn suits(ranges: [ValueRange], field: Field) -> Bool {
  (every range in ranges { field.can_hold(range.low) and field.can_hold(range.high) })
    and any word: u64 { not is_listed(field.get(word), ranges) }
}

proof fn suiting_agrees(
  ranges: [ValueRange],
  field: Field,
  layout: grammar.Declared,
  symbols: [Char],
) {
  require not ranges.is_empty()
  require every word: u64 { field.get(word) == grammar.value_in(word, layout, symbols) }
  claim suits(ranges, field) == grammar.suits(ranges, layout, symbols)
}

spec fn are_digits(written: [u8], radix: Int) -> Bool {
  every digit in written { digit_of(digit) < radix }
}
