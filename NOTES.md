# Notes

## Open questions
None.

## Rules that must always hold
1. If I pack values and unpack the word, I get the same values, along with 0 for each field that I left out of `pack_partial`. If I leave none out, it gives the same word or the same refusal as `pack`.
2. A value that my field can't hold is refused and never cut short, and one that my pattern rules out is never matched, unpacked or written. Every other value is accepted.
3. Writing one field never disturbs another field or a fixed bit.
4. A pattern wins over another only if it fixes all the same bits and more, and is then always ranked above it. Neither a list nor the order of my table ever picks a winner.
5. Every unresolved overlap is reported and no other, each with a word that both patterns match, lists included, and that has no winner. So if my table reports none, every word that it matches has one winner.
6. My pattern has just the digits, fields, order, sign and lists that I wrote, and a text that breaks the notation is refused. Putting one kind of white space for another never changes the pattern, or whether it's accepted.
7. No text, word, value or table makes a call panic or run forever.
8. If one special case resolves an overlap by itself, by repeating the two rows' fields and lists, the other special cases don't make that overlap slow to check. It may use other letters, join the two lists of a field, or rule out less.

## Other rules
- Except in the kinds of table that README.md calls slow, wide ranges and lists in many fields have to be quick to check for overlaps, in any order of the rows. In particular, a special case for each page of an address map costs about as much as any other row, and a row of small fields with lists is quick against a range of a wide number, however the number's bits are arranged.
- Overlaps are listed by their first row and then their second, and `first` is always the earlier row.
- If `pack` or `pack_partial` finds several faults, it reports the first unknown letter, and otherwise the leftmost field that's missing, doesn't fit or is ruled out. A field that's left out of `pack_partial` takes its turn as if I had given 0.
- A table may be empty, and then matches nothing.
- A declaration needs no white space between its parts, and can't have an underscore. U+200B isn't white space.
- A field's sign and order are declared at most once. Its brackets list one bit number from 0 to 63 for each of its letters, with no repeats, and the highest is the sign of a signed field. A last `;` is allowed.
- `!=` is one part of a declaration, and so is a number with its `-` and its prefix. The prefixes are in lower case. A number may have leading zeros, but no `+`.
- A ParseError points at a number that its field can't hold, and at the letter of a list that leaves no value.
