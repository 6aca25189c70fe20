# Reviews
The four bugs below have been fixed, and the owner has settled the three questions. README.md and NOTES.md say what holds today.

## 2027-01-09, at a0116f6
One bug: `overlaps` takes minutes on some tables of five rows. I saw no wrong answer and no panic.

### Bug: five rows with short lists keep `overlaps` busy for two minutes
Parse these five rows of 62 bits, make a table, and call `overlaps()`. Each field is in one piece, unsigned and in its plain order, and rules out three values.

```
1xxxxxxxxxxxxxxxxxxxxxxxxxxxxxxxxxxxxxxxxxxxxxxxxxxxxxxxxxxxxx
x1aaaaaaaaaabbbbbbbbbbccccccccccddddddddddeeeeeeeeeeffffffffff; a != 34, 112, 301; b != 692, 728, 955; c != 422, 468, 705; d != 473, 625, 861; e != 161, 737, 944; f != 134, 829, 1004
11aaaaaaaaaaaabbbbbbbbbbbbccccccccccccddddddddddddeeeeeeeeeeee; a != 142, 1410, 2347; b != 388, 952, 3238; c != 1468, 1903, 3288; d != 1347, 2540, 2549; e != 607, 2753, 3617
11aaaaaaaabbbbbbbbccccccccddddddddeeeeeeeeffffffffgggggggghhhh; a != 59, 199, 252; b != 32, 47, 147; c != 81, 130, 255; d != 31, 41, 242; e != 4, 43, 130; f != 28, 177, 222; g != 15, 197, 220; h != 6, 9, 11
11aaaaaaaaaabbbbbbbbbbccccccccccddddddddddeeeeeeeeeeffffffffff; a != 34, 112, 301; b != 692, 728, 955; c != 422, 468, 705; d != 473, 625, 861; e != 161, 737, 944; f != 134, 829, 1004
```

**The right answer** is the pairs (2, 3), (2, 4) and (3, 4), in well under a second. Rows 0 and 1 aren't a pair, since row 4 has just row 1's fields and lists, and wins over both. NOTES.md says that lists in many fields at once have to be quick, and README.md that they "add up rather than multiply". It isn't one of the slow tables that README.md warns of: no field is scattered, there are only five rows, and one special case resolves the overlap by itself.

**What it did:** it gave those pairs after 125 seconds, in a `stet build` of a caller on an idle machine.
- Without row 2 it takes 0.2 ms, without row 3 it takes 0.9 s, and without row 4 it takes 0.1 ms. In all six orders of the last three rows, it was still running after 20 seconds.
- It isn't a rare table. I drew 160 of this shape, with other field sizes too and up to five values in each list, and 40 were still running after 10 seconds.
- A table of four rows, with fields of 10, 12 and 16 bits and 20 values in each list, was still running after four minutes.

### For the owner to decide
README.md or NOTES.md allows each of these, but they could hurt a user.
1. **`overlaps` has no limit on its time.** Four rows that scatter their listed fields in different ways were often still running after 150 seconds, as were 258 rows of parity checks. 8,000 rows that each allow one range took 6 seconds. Should a caller be able to give it a limit, without `tasks.isolated`?
2. **`pack_partial` refuses to leave out a field whose list rules out 0.** With `aaaa; a != 0:14` and no values, it says "0 is ruled out for field a", though the caller gave no 0. So a new field with such a list still means editing every call, which the ticket hoped to avoid. This is the open question in NOTES.md, and refusing seems the safer choice to me.
3. **A prefix or a stray word is read as bits, with no warning.** `0b1010` is six bits with a field `b`, `0xFF` is four bits with a field `F`, and `1010 aaaa signed` is 14 bits with seven fields. A table only notices if its widths then differ. Should a text that starts with `0b` or `0x` be refused?

### What I tried
- **A separate model,** through a project that added the package. It agreed on 9,000 drawn patterns of 1 to 64 bits, with signs, orders, gaps and lists, for `pack`, `pack_partial` and `unpack`. That included the ends of `i128`, unknown letters, and which of several faults is named. It also agreed on every word of 3,000 tables of up to 70 rows and 7 bits, for `lookup`, `matching` and `overlaps`.
- **About 40 odd texts:** comments, prefixes, `≠`, a byte order mark, several lines, huge numbers and leading zeros. Each was read as README.md says, or refused at a sensible place.
- **Time, on about 4,000 tables,** most built from a known answer. Decision trees of 4,000 rows, lists of 80,000 values, 400 rows that share out ranges, reversed fields and bit planes each took under a second, and 66,048 rows took 2.6 seconds.
- **What README.md calls proved.** Each rule has claims that say as much. In a copy, `stet prove` reported a panic that I put in `pack_partial`, one in a failure's message, and an endless loop in `matching`.

## 2027-01-09, a second review, at c251770
Three bugs, each a new kind of table on which `overlaps` takes minutes. I saw no wrong answer and no panic. The bug above is still open, and it needs special cases whose fields differ in size, which none of these has. The times are from a `stet build` of a caller.

### Bug 1: two rows take over eight minutes, but 0.02 ms in the other order
Parse these two rows of 64 bits, make a table, and call `overlaps()`. One has 16 hex digits with short lists, and the other a little-endian number that's allowed one range.

```
aaaa bbbb cccc dddd eeee ffff gggg hhhh iiii jjjj kkkk llll mmmm nnnn oooo pppp; a != 1, 7, 9; b != 1, 7, 9; c != 1, 7, 9; d != 1, 7, 9; e != 1, 7, 9; f != 1, 7, 9; g != 1, 7, 9; h != 1, 7, 9; i != 1, 7, 9; j != 1, 7, 9; k != 1, 7, 9; l != 1, 7, 9; m != 1, 7, 9; n != 1, 7, 9; o != 1, 7, 9; p != 1, 7, 9
nnnnnnnnnnnnnnnnnnnnnnnnnnnnnnnnnnnnnnnnnnnnnnnnnnnnnnnnnnnnnnnn; n = [7:0|15:8|23:16|31:24|39:32|47:40|55:48|63:56]; n != 0:9999999999989, 10000000000000:18446744073709551615
```

**The right answer** is no overlaps, at once. Row 1 allows just 0x9184E729FF6 to 0x9184E729FFF, and each of those has a digit 9, which row 0 rules out. NOTES.md says that wide ranges, and lists in many fields at once, have to be quick. There's no special case here, and each field's letters are together.

**What it did:** it was still running when I stopped it after eight minutes.
- With the rows swapped, or with `n = [63:0]`, it gives that answer in 0.02 ms.
- With `!= 15` for each digit, and `n` allowed only from 2^48 - 16 to 2^48 - 1, it takes 41 seconds, or 53 with `n = [0:63]`.
- It's uncommon. Of 400 drawn pairs of small fields and one wide field, 3 took over 4 seconds.

### Bug 2: an address map with 2,000 pages and a special case for each takes nearly three minutes
Each row has a flag and a 32-bit address, and allows one page of 4,096 addresses. Rows 0 to 1,999 ignore the flag, and rows 2,000 to 3,999 are the same pages with the flag fixed to 1. Page `i` rules out `0:4096i-1` and `4096(i+1):4294967295`, and page 0 only the second. So rows 1 and 2,001 are:

```
xaaaaaaaaaaaaaaaaaaaaaaaaaaaaaaaa; a != 0:4095, 8192:4294967295
1aaaaaaaaaaaaaaaaaaaaaaaaaaaaaaaa; a != 0:4095, 8192:4294967295
```

**The right answer** is no overlaps, in a few seconds. No two pages share an address, and each special case wins over its own page. README.md gives 18 seconds for twice as many rows that each allow one range. Nothing here needs special cases to cover an overlap, since there's none to cover.

**What it did:** it gave that answer after 166 seconds.
- With `0` in place of `x`, the same 4,000 rows take 3.3 seconds.
- Twice the pages cost six to eight times as much: 500 take 3.3 seconds, and 1,000 take 20.

### Bug 3: 19 rows with the same fields take over four minutes, though one row resolves the overlap
Let `F` be `aaaaabbbbbcccccdddddeeeeefffffggggghhhhhiiiiijjjjjkkkkklllll`, and let `L(v)` be `; a != v; b != v` and so on up to `l`. The rows are `1x F`, then `x1 F L(0)`, then `11 F L(v)` for each `v` from 1 to 16, and last `11 F L(0)`.

**The right answer** is the 136 pairs among rows 2 to 18, in well under a second. Rows 0 and 1 aren't a pair, since row 18 has just row 1's fields and lists, and wins over both. README.md warns that special cases which cover an overlap together can make a puzzle, and rows 2 to 17 are one, but the answer doesn't depend on it. README.md only names small tables as slow if their fields are scattered or differ in size.

**What it did:** it gave 136 pairs after 276 seconds.
- With `v` up to 12 it takes 10 seconds, and up to 14 it takes 58.
- With the last row moved up to be row 2 it takes 2.7 seconds, and with only rows 0, 1 and 18 it takes 0.1 ms.
- Of 60 drawn tables like it, with 13 to 43 rows and up to three random values in each list, 10 took over 5 seconds.

### For the owner to decide
Nothing new, but these add weight to the first question above, on a limit for `overlaps`. README.md advises `tasks.isolated` only "if a stranger writes the table", and an honest user could write bug 2's.

### What I tried
- **A separate model of `overlaps` on 64-bit words.** It agreed on every pair and word of 1,500 tables of up to 140 rows, whose few live bits were spread over the word. Their fields had signs, lists, and bit numbers up to 63.
- **Time, on about 2,500 tables.** Unrelated flags stayed quick when lists were added beside or across them. So did 1,500 pairs of rows whose fields were in plain order but didn't line up.
- **README.md's advice to use `tasks.isolated`.** Its limits stopped a slow search and a list of overlaps that filled memory, and the table still worked afterwards.
- **About 40 failures' messages and edge cases,** for wrong declarations, texts of several lines, values in a field's gaps or just past its limits, and words with bit 63 set. Each message was true, and pointed at a sensible place.
