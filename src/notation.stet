// Reads the text of a pattern. README.md describes the notation.

import scan { ParseError, Scanner }
import ./field { BitNumber, Field }
import ./fixed { Fixed }
import ./grammar
import ./pattern { Pattern, Width, bits_above, max_width }

const digits = ascii_set("0123456789")

// What follows a semicolon, as in "i = signed [4:1|5]". The defaults describe a field that has no
// declaration. The offset is where it starts in the text.
data Declaration { offset: Size = 0, is_signed: Bool = false, order: List<BitNumber>? = none }

pub fn parse(text: Str) -> Pattern fails ParseError {
  spec written = grammar.symbols_of(text)
  claim if succeeds { grammar.are_bits(written) and has_bits(result, written) }

  var input = scan.new(text)
  symbols = read_symbols(input.eat_until(';'))
  declarations = read_declarations(edit input, symbols)

  var fields = List<Field>()
  for at, name in symbols {
    invariant fields.map(each => each.name) == grammar.field_names(symbols[..at])
    invariant every each in fields {
      is_field_name(each.name) and each.mask == mask_of(symbols, each.name)
    }

    invariant every i, a in fields {
      every j, b in fields { i == j or a.name != b.name }
    }

    if not is_field_name(name) or fields.any(each => each.name == name) { continue }
    declared = declarations.get(name) else Declaration {}
    mask = mask_of(symbols, name)
    order = declared.order else bit_range(mask.count_ones() - 1, 0)
    fields.push(Field.new(name, mask, order, declared.is_signed) catch problem {
      fail input.error_at(declared.offset, "the declaration of {name} {problem}")
    })
  }

  // Each bit has just one symbol, so the masks are apart, as Pattern.new requires.
  prove every a: Char {
    every b: Char {
      mask_of(symbols, a) & bits_above(symbols.size) == 0
        and (a == b or mask_of(symbols, a) & mask_of(symbols, b) == 0)
    }
  }

  ones = mask_of(symbols, '1')
  Pattern.new(symbols.size, Fixed { mask: mask_of(symbols, '0') | ones, bits: ones }, fields)
}

// Returns the digit or letter for each bit, from the highest down. bits is where the text starts,
// so a position in one is the same in the other.
fn read_symbols(bits: Str) -> List<Char> fails ParseError {
  spec written = grammar.without_grouping(bits.chars.remaining())
  claim if succeeds { 1 <= result.size <= max_width }
  claim if succeeds { result == written }
  claim succeeds == grammar.are_bits(written)

  var input = scan.new(bits), symbols = List<Char>()
  while input.peek() is some(symbol) {
    invariant written == symbols + grammar.without_grouping(input.rest.chars.remaining())
    invariant symbols.is_empty() or grammar.are_bits(symbols)

    if symbol is '0' | '1' | 'x' or is_field_name(symbol) {
      if symbols.size >= max_width { fail input.error("a pattern has at most {max_width} bits") }
      symbols.push(symbol)
    } else if not (symbol.is_space() or symbol == '_') {
      fail input.error("expected 0, 1 or a letter from a to z or A to Z")
    }

    _ = input.next()
  }

  if symbols.is_empty() { fail input.error("a pattern needs at least one bit") }
  symbols
}

fn read_declarations(edit input: Scanner, symbols: [Char]) -> Map<Char, Declaration>
    fails ParseError {
  var declarations = Map<Char, Declaration>()
  while input.eat_token(";") and input.skip_to_token() is some(letter) {
    name = Char(letter)
    if not (is_field_name(name) and symbols.has(name)) {
      fail input.error("expected the letter of one of the pattern's fields")
    }

    if declarations.has(name) { fail input.error("field {name} is declared twice") }
    declarations[name] = read_declaration(edit input)
  }

  input.expect_end()
  declarations
}

// The input is at the field's letter.
fn read_declaration(edit input: Scanner) -> Declaration fails ParseError {
  claim input.remaining() <= (old input).remaining()

  offset = input.offset()
  _ = input.next()
  input.expect_token("=")
  is_signed = input.eat_token("signed")
  if input.eat_token("[") {
    return Declaration { offset, is_signed, order: read_order(edit input) }
  }

  if not is_signed {
    fail input.error("expected signed, or a list of bits such as [3:0|7:4]")
  }

  Declaration { offset, is_signed }
}

// Reads what follows the opening bracket of a list such as "[12|10:5]".
fn read_order(edit input: Scanner) -> List<BitNumber> fails ParseError {
  claim input.remaining() <= (old input).remaining()

  var order = List<BitNumber>()
  loop {
    first = read_bit_number(edit input)
    last = if input.eat_token(":") { read_bit_number(edit input) } else { first }
    order.append(bit_range(first, last))

    // No field could use such a list, so a long text isn't left to fill memory with it.
    if order.size > max_width { fail input.error("a field has at most {max_width} bits") }
    if not input.eat_token("|") { break }
  }

  input.expect_token("]")
  order
}

fn read_bit_number(edit input: Scanner) -> BitNumber fails ParseError {
  claim input.remaining() <= (old input).remaining()

  _ = input.skip_to_token()
  start = input.offset()
  if input.eat_while(digits).to_int() is some(number) and 0 <= number < max_width { return number }
  fail input.error_at(start, "expected a bit number from 0 to {max_width - 1}")
}

// Counts up or down from first to last, and includes both.
fn bit_range(first: BitNumber, last: BitNumber) -> List<BitNumber> {
  var numbers = List<BitNumber>()
  for number in min(first, last)..=max(first, last) { numbers.push(number) }
  if first > last { numbers.reverse() }
  numbers
}

fn is_field_name(symbol: Char) -> Bool { symbol is 'a'..='z' | 'A'..='Z' and symbol != 'x' }

// The bits that are written as symbol.
fn mask_of(symbols: [Char], symbol: Char) -> u64 {
  require symbols.size <= max_width
  claim every k in 0..64 {
    has_bit(result, k) == (k < symbols.size and symbols[symbols.size - 1 - k] == symbol)
  }

  var mask: u64 = 0
  for at, each in symbols {
    invariant every k in 0..64 {
      has_bit(mask, k)
        == (symbols.size - at <= k < symbols.size and symbols[symbols.size - 1 - k] == symbol)
    }

    if each == symbol { mask |= u64(1) << (symbols.size - 1 - at) }
  }

  mask
}

// The pattern has the width, the digits and the fields that the symbols show.
pub spec fn has_bits(pattern: Pattern, symbols: [Char]) -> Bool {
  pattern.width == symbols.size
    and pattern.fields.map(each => each.name) == grammar.field_names(symbols)
    and every k in 0..64 {
      has_bit(pattern.bits, k) == grammar.is_written_as(symbols, k, '1')
        and has_bit(pattern.mask, k)
          == (grammar.is_written_as(symbols, k, '0') or grammar.is_written_as(symbols, k, '1'))
        and every each in pattern.fields {
          has_bit(each.mask, k) == grammar.is_written_as(symbols, k, each.name)
        }
    }
}
