// Parses bit patterns such as "01dd d0ss ssxx", which test words, unpack their fields and pack new
// ones. A table of patterns ranks special cases above general ones, and reports unresolved
// overlaps.

pub module

// Patterns and words may come from outside, so every guard is proved to pass, every loop to end,
// and the stack to be bounded.
must not panic
must terminate

import scan
import ./src/exclusions
import ./src/field
import ./src/grammar
import ./src/notation
import ./src/pattern
import ./src/tables

pub type Pattern = pattern.Pattern
pub type Width = pattern.Width
pub type Field = field.Field
pub type Value = field.Value
pub type ValueRange = exclusions.ValueRange
pub type FieldValues = pattern.FieldValues

pub type Table = tables.Table
pub type Overlap = tables.Overlap

pub type MixedWidths = tables.MixedWidths
pub type NameError = pattern.NameError
pub type DoesNotFit = field.DoesNotFit
pub type RuledOut = field.RuledOut
pub type ParseError = scan.ParseError

// Reads a pattern, highest bit first. 0 and 1 are fixed, x is ignored, and any other letter names a
// field. White space and underscores only group the bits.
//
// A field is unsigned and read from left to right, unless a declaration after the bits says
// otherwise, as in "iiii 01ii; i = signed [6|3:1|5:4]". The brackets say which bit of the value
// each of the field's letters holds.
//
// Another kind of declaration lists values that a field mustn't have, as in "dddd; d != 0, 8:11".
pub fn parse(text: Str) -> Pattern fails ParseError {
  claim succeeds == grammar.is_pattern(grammar.spelling(text))
  claim if succeeds { grammar.describes(grammar.spelling(text), result) }

  notation.parse(text)
}
