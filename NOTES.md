# Notes

## Rules that must always hold
1. Each year's family totals add up exactly to that year's kept rows, and so do each group's. A row
   that's left out reaches no total, and no kept row is lost.
2. Codes linked by a split or merger within the chosen years always share a family.
3. Codes that no chain of such links joins never share a family.
4. A reused number doesn't inherit its earlier meaning. It shares that meaning's family, and so its
   trade, only where the tables' rules link them.
5. I never get a result from tables that the old and the new reader read differently.
6. Every change that holds a family together is printed with that family.
7. For each family and year, the groups add up exactly to what the same run gives without `--by`.
8. Without `--late`, no figure is late.
9. A series' families have the numbers, codes and changes that `families` prints for the same years,
   with or without `--late` and `--by`.
10. Conditions on `code` never give me just part of a family's trade.
11. A cell with an unknown amount and no figure never reads 0.

## Other rules

### Tables and families
- A code is any run of digits, and leading zeros count. A year has four digits.
- A file may begin with one byte-order mark.
- Lines end in LF or CR LF. A comment with another line break inside it, such as a bare CR, is
  refused, since it would hide what looks like the next line.
- The chosen years all need tables. The first chosen year's own table joins nothing, since it took
  effect before any chosen trade.
- A code may close or open with no link, and there's no warning. Its family's series then ends or
  begins there.
- A code that stays open is the same code, even if it gains or loses some goods.
- A tariff's own "other goods" code is an ordinary code. No link is guessed from a code's digits.
- `85* -> 85*` and `other -> other` also join a number that their table reuses to its old meaning.
- A pattern that matches no code, an exception that matches none of its side's codes and a side that
  ends up empty are refused as slips.
- A rule is called a split, a merger, both or a renumbering by what its whole table does to its
  codes. A code that stays open is taken to keep some of its own goods.
- Families are numbered by their lowest codes, so F3 may be other goods when other years are chosen.

### Rows
- A column's name may be in any case and have spaces around it, in the file and in an option, so
  `PAÍS` is the column `país`. Each one that's needed has to name just one column, or it's a mistake
  on the header's line.
- Values may be negative. A figure outside the chosen years only has to be well formed.
- A row that's left out needs only the right number of cells and a well-formed year. It belongs to
  the family that would count it if it were kept, going only by its year, its code and `--late`. So
  `TOTAL` rows, rows outside the chosen years and rows that would be refused for their codes belong
  to none.
- A row with an unknown amount lists no family or group, and isn't counted as late.

### Refusals
A run of `series` reports only the first of these that applies.
1. Options that make no sense (exit 2): a second `--value`, a condition with no `=`, any option that
   names `year`, `--by` or `--value` naming `code`, and `--by` naming the summed column or one column
   twice.
2. Tables that can't be read, that have a mistake or that the readers disagree on.
3. Trade figures that can't be read, a mistake in their header, or their first malformed row.
4. A condition that matches no row of the file in any year (exit 2). The message quotes it.
5. A file with no rows (exit 1), or conditions that together keep no row (exit 2).
6. Chosen years that are out of order or have no tables (exit 2).
7. Codes that the tables lack (exit 1), including a late figure's in the first chosen year. Each is
   named at its first refused row, however many years it's refused in.
8. A second spelling in any row, kept or not and in any year (exit 2). The message quotes the first,
   by line and then from the left, and gives its line.
9. Part of a family (exit 2), even if its figures are in another group than the row that's left out.
   The message names the first such row's code and family.
10. With `--csv`, a `--by` that names `family`, `codes`, `changes` or a chosen year (exit 2). The
    table allows these names.

### Output
- Every value is printed with the most decimal places that any kept figure has, in any year or group.
- Conditions that keep rows only outside the chosen years give blank series, or no groups.
- Groups are sorted by each `--by` column in turn, by Unicode code point. A figure of 0 is enough for
  a group to list a family, and a group that lists none isn't printed.
- In the table, an empty group cell reads `(blank)`, and each group has its own `total` row. There's
  no grand total.
- The CSV has no rows of totals. It has a group's cells unchanged, even one that looks like a formula.
- The count of late figures is the last thing that a successful run writes, as in
  `code-families: counted 1200 late figures`. It's in plain digits, and is left out if it's 0.
