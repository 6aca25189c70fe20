# Notes

## Open questions
- **How is a field marked as signed or reordered?** SPEC.md gives no notation. A declaration follows the bits, as in `iiii 01ii; i = signed [6|3:1|5:4]`, with the brackets of the RISC-V manual.
- **Can a third pattern resolve an overlap?** Here it can. `1x` and `x1` aren't reported if the table also has `11`, which wins over both wherever they meet. Several patterns may share that job. So even a row that's listed twice goes unreported if special cases take all of its words, as `10` and `11` do for `1x`, and nothing says that such a row can never win.
- **Should `overlaps` give up on a table that's too hard?** Here it always finishes with the exact answer, however long that takes, and a caller who needs a limit sets one (README.md, Speed). A limit of its own would add a failure that every caller has to handle.
- **Are words of more than 64 bits needed?** A word is a u64 here, so a longer pattern is refused.
- **May a table mix widths?** Here it's refused, since nothing says at which end the patterns line up, and the usual cause is a dropped letter. Pad the short ones with `x`.

## Rules that must always hold
1. If I pack values and unpack the word, I get the same values.
2. A value that my field can't hold is refused and never cut short, and one that it can hold is accepted.
3. Writing one field never disturbs another field or a fixed bit.
4. A pattern wins over another only if it fixes all the same bits and more. The order of my table never picks a winner.
5. A special case is always ranked above its general case.
6. Every reported overlap includes a word that both patterns match.
7. If my table reports no overlaps, every word that it matches has one winner.
8. My pattern has just the digits, fields, order and sign that I wrote, and a text that breaks the notation is refused.
9. No text, word, value or table makes a call panic or run forever.

## Other rules
- The ranking goes by how many bits a pattern fixes, and rows that fix as many keep the table's order.
- Overlaps are listed by their first row and then their second, and `first` is always the earlier row.
- Of two patterns with the same digits, neither wins, even if their fields differ.
- If `pack` finds several faults, it reports the first unknown letter, and otherwise the leftmost field that's missing or doesn't fit.
- A lookup that fails names the two highest-ranked matches that no other match wins over.
- A table may be empty, and then matches nothing.
- The digits 2 to 9 are refused among a pattern's bits.
- Any Unicode white space may group the bits. In a declaration, only a space, tab, line feed, carriage return or form feed may separate the parts, and none is needed.
- A pattern's fields are listed in the order that their letters first appear.
- A field is declared at most once. Its brackets list one bit number from 0 to 63 for each of its letters, with no repeats, and the highest is the sign of a signed field. A last `;` is allowed.
