# Notes

## Open questions
None.

## Rules that must always hold
1. If I pack values and unpack the word, I get the same values, along with 0 for each field that I left out of `pack_partial`.
2. A value that my field can't hold is refused and never cut short. Every value that fits and isn't ruled out is accepted.
3. Writing one field never disturbs another field or a fixed bit.
4. A pattern wins over another only if it fixes all the same bits and more. Neither a list nor the order of my table ever picks a winner.
5. A special case is always ranked above its general case.
6. Every unresolved overlap is reported and no other, each with a word that both patterns match, lists included, and that has no winner.
7. If my table reports no overlaps, every word that it matches has one winner.
8. My pattern has just the digits, fields, order, sign and lists that I wrote, and a text that breaks the notation is refused.
9. No text, word, value or table makes a call panic or run forever.
10. A value that my pattern rules out is never matched, unpacked or written.
11. In a word from `pack_partial`, each field that I gave has my value, and each field that I left out is 0.
12. If I give every field, `pack` and `pack_partial` give the same word or the same refusal.
13. If one special case resolves an overlap by itself, by repeating the two rows' fields and lists, the other special cases don't make that overlap slow to check.
14. Putting one kind of white space for another never changes a pattern, or whether it's accepted.

## Other rules
- A field's sign, order and list are declared after the bits.
- A word has 64 bits at most, and a table can't mix widths.
- Special cases may together resolve an overlap, even that of a row that's listed twice, but each only on the words that it really matches.
- The search for overlaps is exact, and has no limit of its own. Wide ranges, and lists in many fields at once, have to be quick, except in the puzzles that README.md lists.
- In an address map, a special case for each page costs the search about as much as any other row.
- A row of small fields with lists, and one that allows a range of a wide number, are quick to check in either order, however the number's bits are arranged.
- The ranking goes by how many bits a pattern fixes, and rows that fix as many keep the table's order.
- Overlaps are listed by their first row and then their second, and `first` is always the earlier row.
- Of two patterns with the same digits, neither wins, even if their fields or lists differ.
- If `pack` finds several faults, it reports the first unknown letter, and otherwise the leftmost field that's missing, doesn't fit or is ruled out.
- `pack_partial` reports faults in the same order. A field that's left out is at fault only if its list rules out 0, and then it takes its turn among those that were given.
- I can't leave a field out of `pack_partial` if its list rules out 0. The call fails with `RuledOut` for that field and the value 0, as if I had given 0.
- A value that the bits can't hold is refused as not fitting, even if it's inside a range that's ruled out. The limits in that refusal are the smallest and largest values that are allowed.
- A lookup that fails names the two highest-ranked matches that no other match wins over.
- A table may be empty, and then matches nothing.
- The digits 2 to 9 are refused among a pattern's bits.
- A text that starts with `0b` or `0x`, or has a stray word among its bits, is read as bits, since `0b10` and `0x1x` are fair patterns.
- Any Unicode white space may group the bits, or separate the parts of a declaration, where none is needed. An underscore only groups the bits, and U+200B isn't white space.
- A pattern's fields are listed in the order that their letters first appear.
- A field's sign and order are declared at most once, and so is its list. Its brackets list one bit number from 0 to 63 for each of its letters, with no repeats, and the highest is the sign of a signed field. A last `;` is allowed.
- `!=` is one part of a declaration, and so is a number with its `-` and its prefix. The prefixes are in lower case. A number may have leading zeros, but no `+` or `_`.
- A ParseError points at a number that its field can't hold, and at the letter of a list that leaves no value.
