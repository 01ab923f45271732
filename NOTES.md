# Notes

## Open questions
- **What of a row that both `--without kg=` and a condition on `code` leave out?** By the ticket's
  words, neither alone keeps it out, so its amount isn't unknown and it's no part of a family. Here
  it's like any other row that's left out. So if it's all that a family has in a year, that cell can
  read 0, where it's blank without the condition on `code`. No known amount is lost.

## Rules that must always hold
1. Each year's family totals add up exactly to that year's kept rows, and so do each group's. A row
   that's left out reaches no total, and no kept row is lost.
2. Codes linked by a split or merger within the chosen years always share a family.
3. Codes that no chain of such links joins never share a family.
4. A reused number doesn't inherit its earlier meaning. It shares that meaning's family, and so its
   trade, only where the tables' rules link them.
5. I never get a result from tables that the old and the new reader read differently.
6. Every change that holds a family together is printed with that family.
7. For each family and year, the groups add up exactly to what the same run gives without `--by`.
8. Without `--late`, no figure is late, and a run takes no longer for the option being there.
9. `--late` changes no family's number, codes or changes: they're what `families` prints for the
   same years.
10. Conditions on `code` never give me just part of a family's trade.
11. A cell with an unknown amount and no figure never reads 0.

## Other rules
- The first chosen year's own table joins nothing, since it took effect before any chosen trade.
- The chosen years all need tables. A year can't be skipped, so that a lost table is noticed.
- A code is any run of digits, and leading zeros count. A year has four digits.
- A file may begin with one byte-order mark.
- Lines end in LF or CR LF. A comment with another line break inside it, such as a bare CR, is
  refused, since it would hide what looks like the next line.
- A code may close or open with no link, and there's no warning. Its family's series then ends or
  begins there.
- A code that stays open is the same code, even if it gains or loses some goods.
- A tariff's own "other goods" code is an ordinary code. No link is guessed from a code's digits.
- `85* -> 85*` also joins a number that its table reuses to the number's old meaning.
- A pattern that matches no code, an exception that matches none of its side's codes and a side that
  ends up empty are refused as slips.
- A family lists every rule that links its codes within the years, even if fewer would join it. A
  rule that only links a code to itself isn't listed.
- A rule is called a split, a merger, both or a renumbering by what its whole table does to its
  codes. A code that stays open is taken to keep some of its own goods.
- Families are numbered by their lowest codes, so F3 may be other goods when other years are chosen.
- A series has 0 where a family had a code but no figure. It has `-`, or an empty cell in CSV, where
  the family had no code, or the year has no kept figures at all (with `--by`, none in that group).
  It's also blank where an amount is unknown. But a cell with a figure, late or not, always has its
  amount, even a 0.
- A row's amount is unknown if the row would be kept but for a `--without` with empty text on the
  summed column. That affects only its family's cell for its year and group. It lists no family or
  group, changes no total and isn't counted as late.
- A kept figure in a chosen year is refused if its code wasn't in force, unless it's late. Those in
  other years only have to be well formed. Values may be negative.
- Each such code gets one line on standard error, at its first refused row and in the order of the
  file's lines, however many years it's refused in. A malformed row is reported alone.
- With `--late`, a kept figure in a chosen year is late if that year's table closes its number and
  doesn't open it again. It's counted in its own year and group, in the family of the code that
  closed, and is otherwise an ordinary figure. If the table opens the number again, the figure is the
  new code's, even if a rule links the two meanings.
- A late figure in the first chosen year is refused with exit 1, and the message says to set `--from`
  a year earlier.
- If any late figures were counted, a successful run ends by writing one line to standard error, such
  as `code-families: counted 1200 late figures`. That's the number of rows, in plain digits.
- A column's name may be in any case and have spaces around it, in the file and in an option, so
  `PAÍS` is the column `país`. Each one that's needed has to name just one column, or it's a mistake
  on the header's line.
- Every value is printed with the most decimal places that any kept figure has, in any year or group.
- The CSV has no rows of totals.
- A row that's left out needs only the right number of cells and a well-formed year. It still counts
  toward the default years, so that family numbers don't depend on the conditions.
- These exit with 2: a condition with no `=`, one that matches no row of the file in any year (the
  message quotes it), and conditions that together keep no row. So do any option that names `year`,
  `--by` or `--value` naming `code`, `--by` naming the summed column or one column twice, and a
  second `--value`.
- A malformed row is reported before a condition that matches nothing.
- A second spelling in any row, kept or not and in any year, exits with 2. The message quotes the
  first, by line and then from the left, and gives its line. Mistakes in the files and the years, and
  the refusals above, come first.
- A row that's left out belongs to the family that would count it if it were kept, going only by its
  year, its code and `--late`. So `TOTAL` rows, rows outside the chosen years and rows that would be
  refused for their codes belong to none.
- A run exits with 2 if a row would be kept but for the conditions on `code`, and its family has a
  kept figure in the chosen years, in any group. The message names the first such row's code and
  family. A second spelling comes first.
- With `--csv`, a `--by` that names `family`, `codes`, `changes` or a chosen year exits with 2, since
  two columns would have that heading. Every other refusal comes first. The table allows these names.
- Conditions that keep rows only outside the chosen years give blank series, or no groups.
- Groups are sorted by each `--by` column in turn, by Unicode code point. The families and their
  numbers are those of the same run without `--by`.
- A group lists only the families that have a figure in it in the chosen years, even a 0. A group
  with none isn't printed.
- In the table, an empty group cell reads `(blank)`, and each group has its own `total` row. There's
  no grand total. The CSV has a group's cells unchanged, even one that looks like a formula.
