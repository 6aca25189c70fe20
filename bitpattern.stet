// Parses bit patterns such as "01dd d0ss ssxx", which test words, unpack their fields and pack new
// ones. A table of patterns ranks special cases above general ones, and reports unresolved
// overlaps.

pub module

import scan
import ./src/field
import ./src/notation
import ./src/pattern

pub type Pattern = pattern.Pattern
pub type Width = pattern.Width
pub type Field = field.Field
pub type Value = field.Value
pub type Values = pattern.Values

pub type NameError = pattern.NameError
pub type DoesNotFit = field.DoesNotFit
pub type ParseError = scan.ParseError

// Reads a pattern, highest bit first. 0 and 1 are fixed, x is ignored, and any other letter names a
// field. Spaces and underscores only group the bits.
pub fn parse(text: Str) -> Pattern fails ParseError { notation.parse(text) }
