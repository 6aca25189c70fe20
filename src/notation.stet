// Reads the text of a pattern. README.md describes the notation.

part proofs/reading

import scan { ParseError, Scanner }
import ./exclusions { ValueRange, is_listed }
import ./field { BitNumber, DoesNotFit, Field, Value, positions_of }
import ./fixed { Fixed }
import ./grammar
import ./pattern { Pattern, Width, bits_above, max_width }

const digits = ascii_set("0123456789")
const binary_digits = ascii_set("01")
const hex_digits = ascii_set("0123456789ABCDEFabcdef")

// A field's sign and order, as in "i = signed [4:1|5]". The offset is where it starts in the text.
// The defaults describe a field that has no such declaration.
data Layout { offset: Size = 0, is_signed: Bool = false, order: List<BitNumber>? = none }

// The values that a field rules out, as in "i != 0, 8:11".
data WrittenList { offset: Size, items: List<Item> }

// What follows the bits, by the letter of the field that it's about.
type Declarations {
  layouts: Map<Char, Layout> = Map(),
  lists: Map<Char, WrittenList> = Map(),
  // The same declarations as the grammar reads them.
  meant: ProofOnly<List<grammar.Declared>> = proof_only([]),
}
  claim stand_for(@layouts, @lists, @meant)

// A range in a list, with its ends as they're written. A number that stands alone is both ends.
data Item { first: Number, last: Number }
data Number { offset: Size, value: Value }

fn Item.range(self) -> ValueRange {
  ValueRange { low: min(@first.value, @last.value), high: max(@first.value, @last.value) }
}

pub fn parse(text: Str) -> Pattern fails ParseError {
  claim succeeds == grammar.is_pattern(grammar.spelling(text))
  claim if succeeds { grammar.describes(grammar.spelling(text), result) }

  // So the pattern only depends on the text's spelling.
  claim if succeeds {
    read_pattern(to_ascii(text)) returns plain and plain == result
  }

  read_pattern(to_ascii(text)) catch problem {
    // Each byte that was read stands for one of the text's characters.
    var input = scan.new(text)
    for _ in 0..problem.offset { _ = input.next() }
    fail input.error(problem.message)
  }
}

// This alone decides what's white space, so the bits and the declarations can't disagree. Any other
// character outside ASCII is refused wherever it stands, as a question mark is.
fn to_ascii(text: Str) -> Text {
  claim result.bytes == grammar.spelling(text)

  var plain = ""
  plain.reserve(text.size)
  for symbol in text.chars {
    code = Int(symbol)
    plain.push(if symbol.is_space() { ' ' } else if code < 128 { u8(code) } else { '?' })
  }

  plain
}

// The text is ASCII, and its only white space is the plain space.
fn read_pattern(text: Str) -> Pattern fails ParseError {
  claim succeeds == grammar.is_pattern(text)
  claim if succeeds { grammar.describes(text, result) }

  var input = scan.new(text)
  symbols = read_symbols(input.eat_until(';'))
  prove input.rest == grammar.after_bits(text) and symbols == grammar.symbols_of(text)
  declarations = read_declarations(edit input, symbols)
  fields = make_fields(symbols, declarations, input)
  ones = mask_of(symbols, '1')
  proof masks_are_apart(symbols)
  Pattern.new(symbols.size, Fixed { mask: mask_of(symbols, '0') | ones, bits: ones }, fields)
}

// Makes a field for each letter, where it first appears. The input is only for placing a failure.
fn make_fields(symbols: [Char], declarations: Declarations, input: Scanner) -> List<Field>
    fails ParseError {
  require symbols.size <= max_width
  spec all = declarations.meant
  claim succeeds == every name in symbols { is_well_declared(name, symbols, all) }
  claim if succeeds { are_fields_of(result, symbols, symbols, all) }

  var fields = List<Field>()
  for at, name in symbols {
    invariant every earlier in symbols[..at] { is_well_declared(earlier, symbols, all) }
    invariant are_fields_of(fields, symbols[..at], symbols, all)

    if is_field_name(name) and not fields.any(each => each.name == name) {
      fields.push(make_field(name, symbols, declarations, input))
    }
  }

  fields
}

fn make_field(name: Char, symbols: [Char], declarations: Declarations, input: Scanner) -> Field
    fails ParseError {
  require symbols.size <= max_width
  proved require is_field_name(name) and symbols.has(name)
  spec all = declarations.meant
  claim succeeds == is_well_declared(name, symbols, all)
  claim if succeeds { result.name == name and is_field_of(result, symbols, all) }

  proof lookups_agree(declarations, name, symbols)
  layout = declarations.layouts.get(name) else Layout {}
  field = with_layout(name, symbols, layout, input)
  list = declarations.lists.get(name) else return field
  proof suiting_agrees(ranges_of(list.items), field, grammar.declared_for(name, all), symbols)
  with_list(field, list, input)
}

// Makes the field with no list. Without brackets, it's read from left to right.
fn with_layout(name: Char, symbols: [Char], layout: Layout, input: Scanner) -> Field
    fails ParseError {
  require symbols.size <= max_width
  proved require is_field_name(name) and symbols.has(name)
  spec meant = layout.meaning(name)
  claim succeeds == grammar.fits(meant, symbols)
  claim if succeeds {
    result.name == name and is_field_of(result, symbols, [meant])
  }

  mask = mask_of(symbols, name)
  proof mask_has_positions(mask, symbols, name)
  order = layout.order else bit_range(mask.count_ones() - 1, 0)
  prove order == grammar.order_of(meant, symbols)
  Field.new(name, mask, order, layout.is_signed) catch problem {
    fail input.error_at(layout.offset, "the declaration of {name} {problem}")
  }
}

// A list may come before the field's sign and order, so it's only checked once they're known.
fn with_list(field: Field, list: WrittenList, input: Scanner) -> Field fails ParseError {
  spec ranges = ranges_of(list.items)
  claim succeeds == suits(ranges, field)
  claim if succeeds { result.ruled_out() == ranges and result.reads_like(field) }

  for item in list.items {
    check_fit(field, item.first, input)
    check_fit(field, item.last, input)
  }

  field.ruling_out(list.items.map(item => item.range()))
    else fail input.error_at(list.offset, "the list leaves field {field.name} no value")
}

fn check_fit(field: Field, number: Number, input: Scanner) fails ParseError {
  claim succeeds == field.can_hold(number.value)

  if field.can_hold(number.value) { return }
  misfit = DoesNotFit { field: field.name, value: number.value, min: field.min(), max: field.max() }
  fail input.error_at(number.offset, "{misfit}")
}

// Returns the digit or letter for each bit, from the highest down. bits is where the text starts,
// so a position in one is the same in the other.
fn read_symbols(bits: Str) -> List<Char> fails ParseError {
  spec written = grammar.without_grouping(bits)
  claim if succeeds { 1 <= result.size <= max_width }
  claim if succeeds { result == written }
  claim succeeds == grammar.are_bits(written)

  input = scan.new(bits)
  var symbols = List<Char>()
  symbols.reserve(max_width)
  for at, byte in bits.bytes {
    invariant written == symbols + grammar.without_grouping(bits.bytes[at..])
    invariant symbols.is_empty() or grammar.are_bits(symbols)

    symbol = Char(byte)
    if symbol is '0' | '1' | 'x' or is_field_name(symbol) {
      if symbols.size >= max_width {
        fail input.error_at(at, "a pattern has at most {max_width} bits")
      }

      symbols.push(symbol)
    } else if symbol is not ' ' | '_' {
      fail input.error_at(at, "expected 0, 1 or a letter from a to z or A to Z")
    }
  }

  if symbols.is_empty() {
    fail input.error_at(bits.size, "a pattern needs at least one bit")
  }

  symbols
}

fn read_declarations(edit input: Scanner, symbols: [Char]) -> Declarations fails ParseError {
  proved require has_no_comments(input)
  spec expected = grammar.declarations(old input.rest)
  claim succeeds == (expected is some(all) and are_plausible(all, symbols))
  claim if succeeds { expected == result.meant }

  var declarations = Declarations {}
  while skip_to_declaration(edit input) is some(letter) {
    invariant has_no_comments(input) and are_plausible(declarations.meant, symbols)
    invariant add_up_to(expected, declarations.meant, grammar.declarations(input.rest))

    declarations.read_next(edit input, Char(letter), symbols)
  }

  read_end(edit input)
  declarations
}

// Reads a semicolon, and returns the symbol that follows it without reading that. It returns none
// if either is missing, as after a last semicolon.
fn skip_to_declaration(edit input: Scanner) -> u8? {
  proved require has_no_comments(input)
  spec expected = grammar.declarations(old input.rest)
  claim if result is not none { input.remaining() < (old input).remaining() }
  claim has_no_comments(input)
  claim if result is some(letter) {
    input.rest.bytes.first() == letter and expected == declarations_from(input.rest)
  } else if input.rest.trim_start().is_empty() {
    expected == []
  } else {
    expected is none
  }

  if not input.eat_token(";") { return none }
  spec more = input.rest.bytes
  prove grammar.after(";", old input.rest) == more
  letter = input.skip_to_token()
  prove input.rest == more.trim_start()
  letter
}

// This is only here for its claim, since expect_end's own doesn't say when it fails.
fn read_end(edit input: Scanner) fails ParseError {
  proved require has_no_comments(input)
  claim succeeds == (old input).rest.trim_start().is_empty()

  input.expect_end()
}

// Reads a declaration of either kind, and adds it. The input is at name, which is its first symbol.
fn Declarations.read_next(edit self, edit input: Scanner, name: Char, symbols: [Char])
    fails ParseError {
  proved require has_no_comments(input) and 0 < input.rest.size and name == Char(input.rest[0])
  spec expected = grammar.declaration(old input.rest)
  claim input.remaining() <= (old input).remaining()
  claim has_no_comments(input)
  claim succeeds == (expected is some((declared, _)) and may_follow(declared, old @meant, symbols))
  claim if succeeds {
    expected is some((declared, rest)) and @meant == old @meant + [declared] and input.rest == rest
  }

  if not (is_field_name(name) and symbols.has(name)) {
    fail input.error("expected the letter of one of the pattern's fields")
  }

  offset = input.offset()
  _ = input.next()
  prove input.rest == (old input.rest)[1..]
  if input.eat_token("!=") {
    if @lists.has(name) { fail input.error_at(offset, "field {name} has two lists") }
    @lists[name] = WrittenList { offset, items: read_items(edit input) }
    @meant = proof_only(@meant + [@lists[name].meaning(name)])
  } else {
    if @layouts.has(name) {
      fail input.error_at(offset, "field {name} is declared twice")
    }

    prove grammar.layout(input.rest) == grammar.layout((old input.rest)[1..])
    @layouts[name] = read_layout(edit input, offset)
    @meant = proof_only(@meant + [@layouts[name].meaning(name)])
  }
}

// Reads what follows the letter in "i = signed [4:1|5]". The offset is that letter's.
fn read_layout(edit input: Scanner, offset: Size) -> Layout fails ParseError {
  proved require has_no_comments(input)
  spec expected = grammar.layout(old input.rest)
  claim input.remaining() <= (old input).remaining()
  claim has_no_comments(input)
  claim succeeds == (expected is some((_, order, _)) and (order?.size else 0) <= 64)
  claim if succeeds {
    expected is some((is_signed, order, rest))
      and result.is_signed == is_signed
      and result.order == order
      and input.rest == rest
  }

  input.expect_token("=")
  spec value = input.rest
  prove grammar.after("=", old input.rest) == value
  is_signed = input.eat_token("signed")
  spec unsigned = grammar.after("signed", value) else value
  prove is_signed == (grammar.after("signed", value) is not none)
  prove input.rest.trim_start() == unsigned.trim_start()
  if input.eat_token("[") {
    prove grammar.after("[", unsigned) == input.rest
    return Layout { offset, is_signed, order: read_order(edit input) }
  }

  prove grammar.after("[", unsigned) is none and input.rest == unsigned.trim_start()
  if not is_signed {
    fail input.error("expected signed, or a list of bits such as [3:0|7:4]")
  }

  Layout { offset, is_signed }
}

// Reads what follows the opening bracket of a list such as "[12|10:5]".
fn read_order(edit input: Scanner) -> List<BitNumber> fails ParseError {
  proved require has_no_comments(input)
  spec expected = grammar.bit_list(old input.rest)
  claim input.remaining() <= (old input).remaining()
  claim has_no_comments(input)
  claim succeeds == (expected is some((numbers, _)) and numbers.size <= 64)
  claim if succeeds {
    expected is some((numbers, rest)) and result == numbers and input.rest == rest
  }

  var order = List<BitNumber>()
  loop {
    invariant has_no_comments(input)

    // What's been read, and then what's left, make up the grammar's list.
    invariant match grammar.bit_list(input.rest) {
      some((numbers, rest)) =>
        expected is some(whole) and whole.0 == order + numbers and whole.1 == rest
      none => expected is none
    }

    first = read_bit_number(edit input)
    last = if input.eat_token(":") { read_bit_number(edit input) } else { first }
    order.append(bit_range(first, last))

    // No field could use such a list, so a long text isn't left to fill memory with it.
    if order.size > max_width { fail input.error("a field has at most {max_width} bits") }
    if not input.eat_token("|") { break }
  }

  input.expect_token("]")
  order
}

fn read_bit_number(edit input: Scanner) -> BitNumber fails ParseError {
  proved require has_no_comments(input)
  spec expected = grammar.bit_number(old input.rest)
  claim input.remaining() <= (old input).remaining()
  claim has_no_comments(input)
  claim succeeds == (expected is not none)
  claim if succeeds { expected == (result, input.rest) }

  _ = input.skip_to_token()
  start = input.offset()
  spec text = input.rest.bytes
  prove text == (old input.rest).trim_start()
  spec end = text.skip(0, digits)
  written = input.eat_while(digits)
  prove written == text[..end] and input.rest == text[end..]
  if written.to_int() is some(number) and 0 <= number < max_width { return number }
  fail input.error_at(start, "expected a bit number from 0 to {max_width - 1}")
}

// Reads what follows the != of a list such as "d != 0, 8:11".
fn read_items(edit input: Scanner) -> List<Item> fails ParseError {
  proved require has_no_comments(input)
  spec expected = grammar.value_list(old input.rest)
  claim input.remaining() <= (old input).remaining()
  claim has_no_comments(input)
  claim succeeds == (expected is not none)
  claim if succeeds {
    expected is some((ranges, rest)) and ranges_of(result) == ranges and input.rest == rest
  }

  var items = List<Item>()
  loop {
    invariant has_no_comments(input)

    // What's been read, and then what's left, make up the grammar's list.
    invariant match grammar.value_list(input.rest) {
      some((ranges, rest)) =>
        expected is some(whole) and whole.0 == ranges_of(items) + ranges and whole.1 == rest
      none => expected is none
    }

    first = read_number(edit input)
    last = if input.eat_token(":") { read_number(edit input) } else { first }
    items.push(Item { first, last })
    if not input.eat_token(",") { return items }
  }
}

fn read_number(edit input: Scanner) -> Number fails ParseError {
  proved require has_no_comments(input)
  spec expected = grammar.number(old input.rest)
  claim input.remaining() <= (old input).remaining()
  claim has_no_comments(input)
  claim succeeds == (expected is not none)
  claim if succeeds { expected == (result.value, input.rest) }

  _ = input.skip_to_token()
  offset = input.offset()
  spec start = input.rest.bytes
  prove start == (old input.rest).trim_start()
  is_negative = input.eat("-")
  spec unsigned = input.rest.bytes
  prove unsigned == (start.strip_prefix("-") else start)
  prove is_negative == (start.strip_prefix("-") is not none)
  (radix, numerals) = if input.eat("0b") {
    (2, binary_digits)
  } else if input.eat("0x") {
    (16, hex_digits)
  } else {
    (10, digits)
  }

  spec text = input.rest.bytes
  prove grammar.magnitude(unsigned) == grammar.numeral(text, radix, numerals)
  spec end = text.skip(0, numerals)
  written = input.eat_while(numerals)
  prove written == text[..end] and input.rest == text[end..]
  if written.is_empty() {
    fail input.error_at(offset, "expected a number such as 9, -0b11 or 0x1F")
  }

  size = to_u64(written, radix) else fail input.error_at(offset, "no field can hold this number")
  Number { offset, value: if is_negative { -Value(size) } else { size } }
}

// std only reads a binary or hexadecimal number that fits in an Int.
fn to_u64(written: [u8], radix: Int) -> u64? {
  proved require radix == 2 or radix == 10 or radix == 16
  proved require are_digits(written, radix)
  claim (result is not none) == (value_of_digits(written, radix) < 1 << 64)
  claim if result is some(number) { number == value_of_digits(written, radix) }

  var number: u64 = 0
  for at, digit in written {
    invariant number == value_of_digits(written[..at], radix)

    proof valued_on(written, radix, at + 1)
    number = try u64.of(Value(number) * radix + try digit.to_digit(radix))
  }

  number
}

// Counts up or down from first to last, and includes both.
fn bit_range(first: BitNumber, last: BitNumber) -> List<BitNumber> {
  claim result == grammar.counting(first, last)

  var numbers = List<BitNumber>()
  for number in min(first, last)..=max(first, last) { numbers.push(number) }
  if first > last { numbers.reverse() }
  numbers
}

fn is_field_name(symbol: Char) -> Bool { symbol is 'a'..='z' | 'A'..='Z' and symbol != 'x' }

// The bits that are written as symbol.
fn mask_of(symbols: [Char], symbol: Char) -> u64 {
  require symbols.size <= max_width
  claim every k in 0..64 {
    has_bit(result, k) == (k < symbols.size and symbols[symbols.size - 1 - k] == symbol)
  }

  var mask: u64 = 0
  for at, each in symbols {
    invariant every k in 0..64 {
      has_bit(mask, k)
        == (symbols.size - at <= k < symbols.size and symbols[symbols.size - 1 - k] == symbol)
    }

    if each == symbol { mask |= u64(1) << (symbols.size - 1 - at) }
  }

  mask
}
