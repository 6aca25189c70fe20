# bitpattern
People who pack flags and numbers into a word often document it with a letter for each bit, as in `01dd d0ss ssxx`. This Stet package reads such patterns. A pattern can test a word, unpack its fields, or pack a word from values. A table of patterns can tell you which one a word belongs to, and which ones clash. It's meant for instruction sets, hardware registers and packet headers.

Add it to your project with `stet add PATH_TO_THIS_FOLDER local/bitpattern`.

## Packing and unpacking a word
In this pattern, the digits are fixed and each `x` is ignored. The letters make two fields, `d` and `s`, and the part after the semicolon says that `s` is signed. The comments show what the program prints.

```stet
import local/bitpattern { FieldValues, parse }

fn main() {
  move = parse("01dd d0ss ssxx; s = signed")
  word = move.pack(FieldValues.of_pairs([('d', 5), ('s', -7)]))
  Console.print(word.to_radix(2, 12))  // 011010100100
  if move.unpack(word) is some(values) { Console.print("{values['s']}") }  // -7
}
```

`pack` needs a value for every field, and refuses one that doesn't fit. To give only some of the fields and leave the rest as 0, call `pack_partial` instead.

## Finding a word's pattern in a table
Several patterns may match the same word. One is a *special case* of another if it fixes all the same bits to the same values, and fixes more. The other is its *general case*, and the special case *wins over* it. Below, `11aa` is a special case of `1xxx`. A table knows each pattern by its *row*, which is its position in the list, counting from 0.

```stet
import local/bitpattern { Table, parse }

fn main() {
  decoder = Table.new([parse("1xxx"), parse("11aa"), parse("x0x1")])
  if decoder.lookup(0b1101) is some(row) { Console.print("row {row} wins") }  // row 1 wins
  for overlap in decoder.overlaps() {
    Console.print("{overlap}")  // rows 0 and 2 both match 0x9, and neither wins
  }
}
```

Two patterns *overlap* if they match the same word. The overlap is *unresolved* if neither wins over the other, and they share a word at which no third pattern matches and wins over both. A lookup of that word fails, so call `overlaps` to find such pairs in advance. To resolve one, add special cases that between them match every word that the two share.

For a larger example, demo/main.stet is a small RISC-V assembler and disassembler. Build it with `stet build demo/main.stet -o tmp/demo`.

## The notation
A pattern has a symbol for each of its 1 to 64 bits, highest first. `0` and `1` are fixed, and `x` is ignored. Any other letter from a to z or A to Z names a field, so `k`, `K` and `X` are three fields. White space and underscores only group the bits, and any other symbol is refused. There's no `0b` or `0x` prefix, so `0b10` is four bits with a field `b`, and a stray word among the bits is read as fields too.

A field's letters needn't be together. It's unsigned and read from left to right, unless a declaration after the bits says otherwise. Each declaration starts with `;`. Its brackets say which bit of the value each of the field's letters holds, from left to right. Any of Unicode's white space, such as a no-break space, may stand wherever a plain space may.

| Pattern | Meaning |
|-|-|
| `aa01 aabb` | `a` is split, and its high bits are on the left. |
| `aaaa bbbb; a = signed; b = signed` | Both are in two's complement, from -8 to 7. |
| `aa01 aa00; a = [1:0\|3:2]` | The low half of `a` comes first. |
| `aaaa; a = [0:3]` | Its bits are reversed. |
| `aaaa; a = signed [4:1]` | Bit 0 isn't stored, so `a` is an even number from -16 to 14. |

### Ruling out values
A second kind of declaration lists values that a field mustn't have. A word with one of them doesn't match or unpack, and `pack`, `pack_partial` and `set` refuse it.

| Pattern | Meaning |
|-|-|
| `dddd; d != 0, 2, 8:11` | `d` isn't 0, 2, or anything from 8 to 11. |
| `cccc; c != 0b1111` | `c` isn't 15. A plain `1111` is decimal, and is refused here. |
| `aaaa; a = signed [4:1]; a != -2:-16, 0xE` | `a` is an even number from 0 to 12. |

- A list has one or more numbers or ranges, with commas between. A range includes both ends, in either order. Items may repeat or overlap.
- A number is decimal, binary after `0b`, or hexadecimal after `0x` with digits in either case. It may have `-` directly in front.
- The numbers are the field's values as `unpack` gives them, after its sign and order are applied. So all ones in a signed field is `-1`.
- A field has at most one list, before or after any declaration of its sign and order.
- The text is refused if the field's bits can't hold a number or an end of a range, or if the list leaves the field no value.
- A list fixes no bits, even if it leaves just one value. So in a table, only digits decide the ranking and which pattern wins, and lists decide which patterns match. A word that a special case rules out falls to the general case.

## The calls
A word is a `u64`. A field's value is an `i128`, so that it can be any `u64` or any `Int`. Pass either as it is, and convert back with `u64(value)` or `Int(value)`. Every failure prints as a message.

| Call | What it does |
|-|-|
| `parse(text)` | It returns a `Pattern`, or fails with a `ParseError` that says where and why. |
| `pattern.width`, `.mask`, `.bits` | These say how many bits it has, which are fixed, and which of those are 1. |
| `pattern.matches(word)` | It tests that the word has the fixed bits, no bit set above the width, and no value that's ruled out. |
| `pattern.unpack(word)` | It returns a Map from each letter to its value, or none if the word doesn't match. |
| `pattern.pack(values)` | It builds a word from a value for every field, with 0 for each `x`. It fails with `DoesNotFit` for a value that the bits can't hold, `RuledOut` for one that they can but a list rules out, or a `NameError` for a letter that's missing or unknown. |
| `pattern.pack_partial(values)` | It builds a word from values for any of the fields, all or none, and takes the others as 0. It fails as `pack` does, except that no letter is missing. If a field's list rules out 0, leaving it out fails with `RuledOut`, just as giving 0 would. |
| `pattern.wins_over(other)` | It tests that the pattern is as wide as the other, and is a special case of it. |
| `pattern.fields`, `.field(letter)` | These give its fields. Each has `name`, `mask`, `value_mask`, `is_signed()`, and `min()` and `max()`, which are its smallest and largest values that aren't ruled out. |
| `field.ruled_out()` | It returns the field's list in the order written, as a `ValueRange { low, high }` for each item. |
| `field.get(word)`, `.set(word, value)` | These read one field, or return the word with it changed. They build no Map, so use them in a hot loop. `get` gives whatever the word holds, even if it's ruled out. `set` fails with `DoesNotFit` or `RuledOut`. |
| `Table.new(patterns)` | It makes a table, or fails with `MixedWidths` if the patterns aren't all as wide. |
| `decoder.patterns`, `.ranking` | These are the patterns as they were given, and their rows with special cases first. |
| `decoder.lookup(word)` | It returns the row that wins over every other match, or none if nothing matches. If no match wins, it fails with an `Overlap`. |
| `decoder.matching(word)` | It returns every row that matches, in the order of the ranking. |
| `decoder.overlaps()` | It returns an `Overlap { first, second, word }` for each pair of rows whose overlap is unresolved. |

NOTES.md has the finer rules, such as which fault is reported when there are several.

## Speed
In bench/main.stet, reading a field takes a few nanoseconds, a lookup among 1,000 patterns about 100 ns, and checking 16,000 patterns for overlaps a quarter of a second or less.

`overlaps` is exact and has no limit of its own, and some tables keep it busy for minutes or more. Whoever wrote the table, if it could be one of these kinds, call `overlaps` in `tasks.isolated` with limits on CPU and memory:
- **Many special cases cover an overlap together.** Deciding that is as hard as SAT, though special cases on unrelated flags are cheap.
- **Special cases have lists in many fields,** and none of them resolves the overlap alone by repeating the two rows' fields and lists. A handful of rows can be enough, above all if their fields differ in size or order. So can a dozen with the same fields, or hundreds that share the words out by ranges.
- **Two rows cut the word into many fields with lists, in different ways,** above all if the fields are scattered.
- **The table has thousands of rows that their digits don't keep apart.** Each pair may need a search or be an overlap, so 4,000 copies of one pattern give 8 million overlaps.

## What's proved
Stet's prover checks the rules in this section for every input. These are about a pattern's text:
- `parse` accepts a text exactly when it follows the notation.
- The pattern has the width, the digits and the fields that the text shows, with the fields in the order that their letters first appear.
- In any word, a field's value is made of the bits under its letter, in the order and with the sign that the text gives it.
- Each field has the list that the text gives it, in the order written. A list is refused if the bits can't hold one of its numbers, or if it leaves no value.
- Putting one kind of white space for another never changes the pattern, or whether the text is accepted.

These are about values:
- Packing values with `pack` and unpacking the word gives the same values. So a value that doesn't fit is refused, and never cut short.
- A word matches, and unpacks, exactly when it has the digits, nothing above the width, and no value that's in its field's list. `pack` and `set` refuse every value that's in its field's list.
- Every value that fits and isn't ruled out is accepted. A field accepts its own `min()` and `max()`, and nothing beyond them.
- `pack` leaves ignored bits as 0. Setting a field changes no other field and no fixed bit.
- A refusal always names a real fault: a letter that's missing or unknown, a value that doesn't fit, or one that fits but is ruled out. If the value doesn't fit, the refusal has its field's limits.

These are about `pack_partial`:
- In its word, each field that was given has that value, and each field that was left out is 0, as are all of its bits. The digits are as written, and ignored bits are 0.
- The pattern matches the word, so no field has a value that's ruled out, even one that was left out. Unpacking it gives back every value that was given, so an unknown letter is never dropped.
- A refusal always names a real fault: an unknown letter, a given value that doesn't fit, or a value that's ruled out. That last may be the 0 of a field that was left out.
- If every field is given, it returns the same word as `pack`, or the same refusal.

These are about tables, where a row only matches a word that its lists allow:
- A table is refused exactly when its widths differ, and the failure names the first row that differs from row 0.
- A pattern wins over another of its width exactly when it fixes all the same bits and more.
- The ranking lists each row once, and never puts a special case below its general case. Rows that fix more bits come first, and those that fix as many keep the table's order. `matching` lists just the rows that match, in that order.
- A lookup returns a row exactly when that row matches and wins over every other match. It returns none only if nothing matches. If it fails, it names the two highest-ranked matches that no other match wins over.
- Every reported overlap includes a word that both patterns match, and that has no winner.
- Every unresolved overlap is reported, once, and in the order of its rows. If there are none, no lookup fails.

No call panics, and every call ends.

## Where the proofs stop
- "The notation" means src/grammar.stet, which restates this page's rules for the prover. That the two agree is only tested.
- A call can still run out of memory, or of a stack that's too small. The two recursions, both in `overlaps`, are proved to be at most 65 calls deep.
- Nothing says how soon a call ends, and `overlaps` can take minutes even on a small table (see Speed).
- A few indexes and ranges are still checked at run time, though they're proved to pass.
- The proofs assume what Stet's libraries claim of themselves, such as that a sort is stable.

## What's only tested
- Tests check that the notation is the one described here. They compare `parse` with a separate plain reader on random, damaged and odd texts, with a model that moves one bit at a time, and with RISC-V words from LLVM's assembler.
- They check the wording of each failure, where a `ParseError` points, and which fault `pack` or `pack_partial` reports if there are several.
- Nothing about speed is proved. Tests with a limit on their steps, and a script that times address maps, try the kinds of table that NOTES.md says have to be quick.
- A script runs the examples above, and checks that adding the package warns of no panic or endless loop.
