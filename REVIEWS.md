# Reviews

## 2027-01-09, at a0116f6
One bug: `overlaps` takes minutes on some tables of five rows. I saw no wrong answer and no panic.

### Bug: five rows with short lists keep `overlaps` busy for two minutes
Parse these five rows of 62 bits, make a table, and call `overlaps()`. Each field is in one piece, unsigned and in its plain order, and rules out three values.

```
1xxxxxxxxxxxxxxxxxxxxxxxxxxxxxxxxxxxxxxxxxxxxxxxxxxxxxxxxxxxxx
x1aaaaaaaaaabbbbbbbbbbccccccccccddddddddddeeeeeeeeeeffffffffff; a != 34, 112, 301; b != 692, 728, 955; c != 422, 468, 705; d != 473, 625, 861; e != 161, 737, 944; f != 134, 829, 1004
11aaaaaaaaaaaabbbbbbbbbbbbccccccccccccddddddddddddeeeeeeeeeeee; a != 142, 1410, 2347; b != 388, 952, 3238; c != 1468, 1903, 3288; d != 1347, 2540, 2549; e != 607, 2753, 3617
11aaaaaaaabbbbbbbbccccccccddddddddeeeeeeeeffffffffgggggggghhhh; a != 59, 199, 252; b != 32, 47, 147; c != 81, 130, 255; d != 31, 41, 242; e != 4, 43, 130; f != 28, 177, 222; g != 15, 197, 220; h != 6, 9, 11
11aaaaaaaaaabbbbbbbbbbccccccccccddddddddddeeeeeeeeeeffffffffff; a != 34, 112, 301; b != 692, 728, 955; c != 422, 468, 705; d != 473, 625, 861; e != 161, 737, 944; f != 134, 829, 1004
```

**The right answer** is the pairs (2, 3), (2, 4) and (3, 4), in well under a second. Rows 0 and 1 aren't a pair, since row 4 has just row 1's fields and lists, and wins over both. NOTES.md says that lists in many fields at once have to be quick, and README.md that they "add up rather than multiply". It isn't one of the slow tables that README.md warns of: no field is scattered, there are only five rows, and one special case resolves the overlap by itself.

**What it did:** it gave those pairs after 125 seconds, in a `stet build` of a caller on an idle machine.
- Without row 2 it takes 0.2 ms, without row 3 it takes 0.9 s, and without row 4 it takes 0.1 ms. In all six orders of the last three rows, it was still running after 20 seconds.
- It isn't a rare table. I drew 160 of this shape, with other field sizes too and up to five values in each list, and 40 were still running after 10 seconds.
- A table of four rows, with fields of 10, 12 and 16 bits and 20 values in each list, was still running after four minutes.

### For the owner to decide
README.md or NOTES.md allows each of these, but they could hurt a user.
1. **`overlaps` has no limit on its time.** Four rows that scatter their listed fields in different ways were often still running after 150 seconds, as were 258 rows of parity checks. 8,000 rows that each allow one range took 6 seconds. Should a caller be able to give it a limit, without `tasks.isolated`?
2. **`pack_partial` refuses to leave out a field whose list rules out 0.** With `aaaa; a != 0:14` and no values, it says "0 is ruled out for field a", though the caller gave no 0. So a new field with such a list still means editing every call, which the ticket hoped to avoid. This is the open question in NOTES.md, and refusing seems the safer choice to me.
3. **A prefix or a stray word is read as bits, with no warning.** `0b1010` is six bits with a field `b`, `0xFF` is four bits with a field `F`, and `1010 aaaa signed` is 14 bits with seven fields. A table only notices if its widths then differ. Should a text that starts with `0b` or `0x` be refused?

### What I tried
- **A separate model,** through a project that added the package. It agreed on 9,000 drawn patterns of 1 to 64 bits, with signs, orders, gaps and lists, for `pack`, `pack_partial` and `unpack`. That included the ends of `i128`, unknown letters, and which of several faults is named. It also agreed on every word of 3,000 tables of up to 70 rows and 7 bits, for `lookup`, `matching` and `overlaps`.
- **About 40 odd texts:** comments, prefixes, `≠`, a byte order mark, several lines, huge numbers and leading zeros. Each was read as README.md says, or refused at a sensible place.
- **Time, on about 4,000 tables,** most built from a known answer. Decision trees of 4,000 rows, lists of 80,000 values, 400 rows that share out ranges, reversed fields and bit planes each took under a second, and 66,048 rows took 2.6 seconds.
- **What README.md calls proved.** Each rule has claims that say as much. In a copy, `stet prove` reported a panic that I put in `pack_partial`, one in a failure's message, and an endless loop in `matching`.
