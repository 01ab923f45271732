# Reviews

## 2027-01-08, at 5290fd0: no bug found

### What I tried
- About 7,000 random runs of the built program against a separate model in Python, with wildcards,
  exceptions, `other`, reused numbers, conditions, groups, chosen years, values past 64 bits and
  sums that cancel. Some 380 counted late figures. Every cell, family, listed rule, count and exit
  code matched, and `--late` left the families as `families` prints them.
- Odd files: byte-order marks, bare CRs, NULs, stray quotes, a repeated header or table, odd numbers,
  control characters in a group's cell, a pipe, a link, a full disk and the program's own output.
- Size: a million rows with `--late` (2 s), in 100,000 groups (3 s, 1.5 GB) and with 2,000
  conditions (9 s). Tables with 340,000 rules took 11 s.

### Gaps for the owner to decide
Each follows README.md or NOTES.md, but could hurt a user. The worst come first.
1. **A late row under a number that's reused at once goes to the new goods, with no warning.** Let
   2021's table have `close 1`, `open 1` and `1 -> 2`. With `--late`, the row `2021,1,10` is counted
   in the new code's family, and nothing is called late. The program can't tell which meaning the
   trader had in mind, but it could say that such rows exist. NOTES.md asks about this.
2. **An extract that begins in the year of a change is refused, even with `--late`.** With
   example/tables.txt, the rows `2022,851713,930` and `2022,851712,5` exit with 1, though the
   ticket's words make the second one late. The advice, `--from 2021`, works, but it adds an empty
   year and merges families: 2022's eight become six. NOTES.md asks about this too.
3. **A forgotten rule gives a broken series, with no warning.** Without `851721 -> 844332`, the
   example's printers go from 210 to 228, not from 225, and the fax machines just end.
4. **A wildcard joins a reused number to its old meaning.** With `close 851`, `open 851` and
   `85* -> 85*`, both meanings share a family. `other -> other` does the same.
5. **Wide rules are slow.** `85* -> 85*` took 8 s and 390 MB over 1,000 codes, and 35 s and 1.6 GB
   over 2,000, for `families`, which doesn't print the links. One such line over a whole tariff
   wouldn't fit in most machines.
6. **Damaged figures that are still valid CSV are added up as they stand.** Rows pasted twice count
   double. example/trade.csv without its last two bytes gives 8 for 88. A lone `"` as a ditto mark
   in an ignored column of two rows makes one quoted cell, so the second row is lost.
7. **Some labels are ambiguous.** In the table, an empty cell and the text `(blank)` make two groups
   with the same label. `--by family --csv` prints two columns named `family`.

## 2027-01-08, at 35ecf3f: no bug found

A second review of the same code, which looked where the first didn't.

### What I tried
- 12,000 random tables from the old module's writer, two thirds of them then damaged: cut short, a
  line moved or repeated, a character lost, or an odd one or a keyword added. The readers never
  disagreed. For the 5,279 that were accepted, `links` printed the old reader's links once each, and
  each rule's label (split, merger, both or renumbering) matched a separate model.
- The command line: repeated, shortened and misplaced options, values that look like options, `--`,
  swapped files, and file names and conditions that aren't UTF-8.
- Where it runs: moved, through a link, with no environment, with a wrong PYTHONHOME, beside files
  named like its Python modules, and with each standard stream closed.
- While it runs: signals, its Python process killed (exit 101, no result), and 12 runs at once while
  the figures were replaced by a rename. None gave a mixed answer or left a process behind.
- Spreadsheet exports (`sep=`, semicolons, UTF-16, `1,200`, `(5)`, `1e3`, rows of commas), which are
  all refused. Names and cells in other scripts, cells with quotes and line breaks, and shuffled rows.
- Other shapes of large input: 9,000 years, 200 columns, a family of 20,000 codes, and 10,000
  exceptions or `other` rules each took a second or less. Reusing and linking 10,000 numbers in each
  of 19 years, with a million rows, took 10 s.

### More gaps for the owner to decide
Each follows README.md or NOTES.md, but could hurt a user. The worst come first, and the seven above
still stand. The examples use example/tables.txt.

8. **A second spelling gets past a condition, with no warning.** Let 2020 and 2021 each have a `DE`
   row of 5 and a subtotal of 5, spelled `World` in 2020 and `WORLD` in 2021. With
   `--without partner=World` the series is 5, 10. One match is enough to pass the check for slips. A
   trailing no-break space does the same. So does `Côte` with its accent as a separate character:
   `--where` drops those rows, and `--by` makes two groups that look alike.
9. **A condition on `code` can keep part of a family, which is still printed as the whole.** On
   example/trade.csv, `--where code=440710 --where code=440711` gives F2 as 300, 340, 250, 255, and
   lists 440719 among its codes. The family's trade is 300, 340, 355, 365. This is the false break
   that the program is meant to prevent, and there's no way to ask for a family.
10. **An amount that's unknown can be printed as 0.** An empty weight is refused, so the way on is
    `--value kg --without kg=`. With the rows `2020,440710,300,`, `2020,090111,1,9` and
    `2021,440710,340,70` under `year,code,value,kg`, F2 then reads 0, 70, though it had trade in 2020.
11. **One late row makes a whole year look reported.** With `--late`, the rows `2021,440710,340`,
    `2021,851712,960` and `2022,851712,5` give a 2022 column in which every other family has 0, not
    `-`. The ticket says that a late figure is otherwise an ordinary one.
12. **Only one unknown code is reported on each run, and it needn't be the file's first.** It's the
    first in the earliest year, or with `--by`, in the first group that has one. An extract with 50
    such codes takes 50 runs to clean.
13. **One value with many decimal places slows the whole run,** even from outside the chosen years. A
    million rows took 1 s, and still did with one value of 17 places. With one of 300 places they
    took 7 s, and with one of 1,074 (the smallest float, written out) 36 s and 1.1 GB.

## The owner's decision on these gaps
Gaps 8, 9, 10 and 12, and the repeated heading in 7, were faults, and are mended. The others stay as built.
