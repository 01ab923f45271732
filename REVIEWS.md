# Reviews

## 2027-01-08, at 5290fd0: no bug found

### What I tried
- About 7,000 random runs of the built program against a separate model in Python, with wildcards,
  exceptions, `other`, reused numbers, conditions, groups, chosen years, values past 64 bits and
  sums that cancel. Some 380 counted late figures. Every cell, family, listed rule, count and exit
  code matched, and `--late` left the families as `families` prints them.
- Odd files: byte-order marks, bare CRs, NULs, stray quotes, a repeated header or table, odd numbers,
  control characters in a group's cell, a pipe, a link, a full disk and the program's own output.
- Size: a million rows with `--late` (2 s), in 100,000 groups (3 s, 1.5 GB) and with 2,000
  conditions (9 s). Tables with 340,000 rules took 11 s.

### Gaps for the owner to decide
Each follows README.md or NOTES.md, but could hurt a user. The worst come first.
1. **A late row under a number that's reused at once goes to the new goods, with no warning.** Let
   2021's table have `close 1`, `open 1` and `1 -> 2`. With `--late`, the row `2021,1,10` is counted
   in the new code's family, and nothing is called late. The program can't tell which meaning the
   trader had in mind, but it could say that such rows exist. NOTES.md asks about this.
2. **An extract that begins in the year of a change is refused, even with `--late`.** With
   example/tables.txt, the rows `2022,851713,930` and `2022,851712,5` exit with 1, though the
   ticket's words make the second one late. The advice, `--from 2021`, works, but it adds an empty
   year and merges families: 2022's eight become six. NOTES.md asks about this too.
3. **A forgotten rule gives a broken series, with no warning.** Without `851721 -> 844332`, the
   example's printers go from 210 to 228, not from 225, and the fax machines just end.
4. **A wildcard joins a reused number to its old meaning.** With `close 851`, `open 851` and
   `85* -> 85*`, both meanings share a family. `other -> other` does the same.
5. **Wide rules are slow.** `85* -> 85*` took 8 s and 390 MB over 1,000 codes, and 35 s and 1.6 GB
   over 2,000, for `families`, which doesn't print the links. One such line over a whole tariff
   wouldn't fit in most machines.
6. **Damaged figures that are still valid CSV are added up as they stand.** Rows pasted twice count
   double. example/trade.csv without its last two bytes gives 8 for 88. A lone `"` as a ditto mark
   in an ignored column of two rows makes one quoted cell, so the second row is lost.
7. **Some labels are ambiguous.** In the table, an empty cell and the text `(blank)` make two groups
   with the same label. `--by family --csv` prints two columns named `family`.
