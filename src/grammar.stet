// What a pattern's text means, as README.md describes it. The claims on parse are written in these
// terms, and none of this is ever run. It mustn't share a helper or a constant with the parser, or
// one slip would change both.

import ./exclusions { ValueRange }
import ./field { BitNumber, Field, Value, has_no_repeats, value_of }
import ./pattern { Pattern }

// The rules below read a text with one byte for each character. Any of Unicode's white space counts
// as a plain space, and any other character outside ASCII as a question mark, which no rule
// accepts.
pub spec fn spelling(text: Str) -> [u8] { text.chars.remaining().map(symbol => byte_for(symbol)) }

pub spec fn byte_for(symbol: Char) -> u8 {
  if symbol.is_space() { ' ' } else if Int(symbol) <= 127 { u8(Int(symbol)) } else { '?' }
}

// The texts that parse accepts.
pub spec fn is_pattern(text: [u8]) -> Bool {
  symbols = symbols_of(text)
  are_bits(symbols) and declarations(after_bits(text)) is some(all) and every j, declared in all {
    fits(declared, symbols)
      and suits(declared.ranges, declared_for(declared.name, all), symbols)
      and every i in 0..j { all[i].subject() != declared.subject() }
  }
}

// The pattern is the one that the text spells.
pub spec fn describes(text: [u8], pattern: Pattern) -> Bool {
  symbols = symbols_of(text)
  has_bits(pattern, symbols)
    and declarations(after_bits(text)) is some(all)
    and every each in pattern.fields { is_as_declared(each, symbols, all) }
}

// The pattern has the width, the digits and the fields that the symbols show.
pub spec fn has_bits(pattern: Pattern, symbols: [Char]) -> Bool {
  pattern.width == symbols.size
    and pattern.fields.map(each => each.name) == field_names(symbols)
    and every k in 0..64 {
      has_bit(pattern.bits, k) == is_written_as(symbols, k, '1')
        and has_bit(pattern.mask, k)
          == (is_written_as(symbols, k, '0') or is_written_as(symbols, k, '1'))
        and every each in pattern.fields {
          has_bit(each.mask, k) == is_written_as(symbols, k, each.name)
        }
    }
}

// The field reads the bits under its letter with the order and the sign that it's declared with,
// and has the list that it's given.
pub spec fn is_as_declared(field: Field, symbols: [Char], all: [Declared]) -> Bool {
  declared = declared_for(field.name, all)
  field.has_layout(positions(symbols, field.name), order_of(declared, symbols), declared.is_signed)
    and field.ruled_out() == list_for(field.name, all)
}

// The declaration is of one of the fields, and any brackets have a different bit for each of its
// letters.
pub spec fn fits(declared: Declared, symbols: [Char]) -> Bool {
  names_a_field(declared.name)
    and symbols.has(declared.name)
    and if declared.order is some(order) {
      order.size == positions(symbols, declared.name).size and has_no_repeats(order)
    }
}

// A field with that layout can hold each end of the ranges, and some value that's in none of them.
pub spec fn suits(ranges: [ValueRange], layout: Declared, symbols: [Char]) -> Bool {
  ranges.is_empty()
    or (every range in ranges {
      (any word: u64 { value_in(word, layout, symbols) == range.low })
        and any word: u64 { value_in(word, layout, symbols) == range.high }
    })
      and any word: u64 {
        every range in ranges {
          not (range.low <= value_in(word, layout, symbols) <= range.high)
        }
      }
}

pub spec fn value_in(word: u64, layout: Declared, symbols: [Char]) -> Int {
  value_of(word, positions(symbols, layout.name), order_of(layout, symbols), layout.is_signed)
}

// A field is unsigned, unless it's declared otherwise.
pub spec fn declared_for(name: Char, all: [Declared]) -> Declared {
  all.first_where(declared => declared.subject() == (name, :layout)) else Declared { name }
}

// A field rules nothing out, unless it has a list.
pub spec fn list_for(name: Char, all: [Declared]) -> [ValueRange] {
  (all.first_where(declared => declared.subject() == (name, :list)) else Declared { name }).ranges
}

// A field is read from left to right, unless it has brackets.
pub spec fn order_of(declared: Declared, symbols: [Char]) -> [BitNumber] {
  size = positions(symbols, declared.name).size
  declared.order else if 1 <= size <= 64 { counting(size - 1, 0) } else { [] }
}

// The positions in a word of the bits that are written as name, from left to right.
pub spec fn positions(symbols: [Char], name: Char) -> [Int] {
  claim result.size == symbols.count_of(name)

  first = symbols.first() else return []
  others = positions(symbols[1..], name)
  if first == name { [symbols.size - 1] + others } else { others }
}

// The text from its first semicolon on.
pub spec fn after_bits(text: [u8]) -> [u8] { text[text.cut(';').0.size..] }

// The digit or letter for each bit, from the highest down.
pub spec fn symbols_of(text: [u8]) -> [Char] { without_grouping(text.cut(';').0) }

pub spec fn without_grouping(written: [u8]) -> [Char] {
  written.filter(byte => byte != ' ' and byte != '_').map(byte => Char(byte))
}

pub spec fn is_letter(symbol: Char) -> Bool { 'a' <= symbol <= 'z' or 'A' <= symbol <= 'Z' }

pub spec fn names_a_field(symbol: Char) -> Bool { is_letter(symbol) and symbol != 'x' }

pub spec fn are_bits(symbols: [Char]) -> Bool {
  1 <= symbols.size <= 64
    and every symbol in symbols { symbol == '0' or symbol == '1' or is_letter(symbol) }
}

// Whether a word's bit at that position is written as symbol.
pub spec fn is_written_as(symbols: [Char], position: Int, symbol: Char) -> Bool {
  0 <= position < symbols.size and symbols[symbols.size - 1 - position] == symbol
}

// The letters that name fields, in the order that they first appear.
pub spec fn field_names(symbols: [Char]) -> [Char] {
  claim every name: Char {
    result.has(name) == (names_a_field(name) and symbols.has(name))
  }

  last = symbols.last() else return []
  earlier = field_names(symbols[..symbols.size - 1])
  if names_a_field(last) and not earlier.has(last) { earlier + [last] } else { earlier }
}

// Each rule below reads the start of a text, and returns what it means and the text that's left, or
// none if the text doesn't follow the rule. Spaces may come before any token.
//
//     declarations = { ";" declaration } [ ";" ]
//     declaration  = letter ( layout | "!=" value_list )
//     layout       = "=" ( "signed" | [ "signed" ] "[" bit_list )
//     bit_list     = range ( "]" | "|" bit_list )
//     range        = bit_number [ ":" bit_number ]
//     value_list   = value_range [ "," value_list ]
//     value_range  = number [ ":" number ]
//
// A number is one token: [ "-" ] ( "0b" binary_digits | "0x" hex_digits | decimal_digits ).

// A list has at least one range, and the other kind of declaration has none.
pub spec data Declared {
  name: Char,
  is_signed: Bool = false,
  order: List<BitNumber>? = none,
  ranges: List<ValueRange> = [],
}

pub spec type Kind = layout | list

// The field that it's about, and its kind. A text can't have two with the same subject.
pub spec fn Declared.subject(self) -> (Char, Kind) {
  (@name, if @ranges.is_empty() { :layout } else { :list })
}

pub spec fn declarations(text: [u8]) -> [Declared]? {
  decreases text.size
  claim if result is some(all) {
    every declared in all { declared.ranges.is_empty() or declared.order is none }
  }

  if text.trim_start().is_empty() { return [] }
  start = (try after(";", text)).trim_start()
  if start.is_empty() { return [] }
  (first, rest) = try declaration(start)
  [first] + try declarations(rest)
}

// Whether the letter names a field isn't this rule's concern.
pub spec fn declaration(text: [u8]) -> (Declared, [u8])? {
  claim if result is some((_, rest)) { rest.size < text.size }
  claim if result is some((declared, _)) { declared.ranges.is_empty() or declared.order is none }

  name = Char(try text.first())
  if after("!=", text[1..]) is some(listed) {
    (ranges, rest) = try value_list(listed)
    return (Declared { name, ranges }, rest)
  }

  (is_signed, order, rest) = try layout(text[1..])
  (Declared { name, is_signed, order }, rest)
}

// Its meaning is whether the field is signed, and the order in any brackets.
pub spec fn layout(text: [u8]) -> (Bool, [BitNumber]?, [u8])? {
  claim if result is some((_, _, rest)) { rest.size <= text.size }

  value = try after("=", text)
  is_signed = after("signed", value) is not none
  unsigned = after("signed", value) else value
  if after("[", unsigned) is some(opened) {
    (order, rest) = try bit_list(opened)
    return (is_signed, order, rest)
  }

  if is_signed { (is_signed, none, unsigned.trim_start()) } else { none }
}

pub spec fn bit_list(text: [u8]) -> ([BitNumber], [u8])? {
  decreases text.size
  claim if result is some((_, rest)) { rest.size <= text.size }

  (numbers, next) = try range(text)
  more = after("|", next) else return (numbers, try after("]", next))
  (others, rest) = try bit_list(more)
  (numbers + others, rest)
}

pub spec fn range(text: [u8]) -> ([BitNumber], [u8])? {
  claim if result is some((_, rest)) { rest.size <= text.size }

  (first, next) = try bit_number(text)
  more = after(":", next) else return ([first], next.trim_start())
  (last, rest) = try bit_number(more)
  (counting(first, last), rest)
}

// Counts up or down from first to last, and includes both.
pub spec fn counting(first: BitNumber, last: BitNumber) -> [BitNumber] {
  decreases (last - first).abs()
  claim result.size == (last - first).abs() + 1
  claim every i, number in result {
    number == if first <= last { first + i } else { first - i }
  }

  if first == last { return [first] }
  [first] + counting(if first < last { first + 1 } else { first - 1 }, last)
}

pub spec fn bit_number(text: [u8]) -> (BitNumber, [u8])? {
  claim if result is some((_, rest)) { rest.size <= text.size }

  start = text.trim_start()
  end = start.skip(0, decimal_digits)
  number = try parsed_int(start[..end])
  if 0 <= number <= 63 { (number, start[end..]) } else { none }
}

pub spec fn value_list(text: [u8]) -> ([ValueRange], [u8])? {
  decreases text.size
  claim if result is some((ranges, rest)) { ranges.size > 0 and rest.size <= text.size }

  (first, next) = try value_range(text)
  more = after(",", next) else return ([first], next.trim_start())
  (others, rest) = try value_list(more)
  ([first] + others, rest)
}

pub spec fn value_range(text: [u8]) -> (ValueRange, [u8])? {
  claim if result is some((_, rest)) { rest.size <= text.size }

  (first, next) = try number(text)
  more = after(":", next) else return (ValueRange { low: first, high: first }, next.trim_start())
  (last, rest) = try number(more)
  (ValueRange { low: min(first, last), high: max(first, last) }, rest)
}

pub spec fn number(text: [u8]) -> (Value, [u8])? {
  claim if result is some((_, rest)) { rest.size <= text.size }

  start = text.trim_start()
  positive = start.strip_prefix("-") else return magnitude(start)
  (size, rest) = try magnitude(positive)
  (-size, rest)
}

// No field holds a number that needs more than 64 bits.
pub spec fn magnitude(text: [u8]) -> (Value, [u8])? {
  claim if result is some((size, rest)) { 0 <= size < 1 << 64 and rest.size <= text.size }

  if text.strip_prefix("0b") is some(rest) { return numeral(rest, 2, binary_digits) }
  if text.strip_prefix("0x") is some(rest) { return numeral(rest, 16, hex_digits) }
  numeral(text, 10, decimal_digits)
}

pub spec fn numeral(text: [u8], radix: Int, digits: AsciiSet) -> (Value, [u8])? {
  claim if result is some((size, rest)) { 0 <= size < 1 << 64 and rest.size <= text.size }

  end = text.skip(0, digits)
  size = value_of_digits(text[..end], radix)
  if end > 0 and 0 <= size < 1 << 64 { (size, text[end..]) } else { none }
}

const binary_digits = ascii_set("01")
const decimal_digits = ascii_set("0123456789")
const hex_digits = ascii_set("0123456789abcdefABCDEF")

pub spec fn after(token: [u8], text: [u8]) -> [u8]? { text.trim_start().strip_prefix(token) }
