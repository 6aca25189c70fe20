// Parses bit patterns such as "01dd d0ss ssxx", which test words, unpack their fields and pack new
// ones. A table of patterns ranks special cases above general ones, and reports unresolved
// overlaps.

pub module

import ./src/field

pub type Field = field.Field
pub type Value = field.Value
pub type DoesNotFit = field.DoesNotFit
