# Notes

## Open questions
- **What is a code "meaning everything else"?** SPEC.md gives no format. Here it's a pattern such as
  `85other`, which stands for the codes under 85 that close or open that year and that no other
  rule accounts for. A tariff's own "other goods" code is an ordinary code, which a table fills by
  `85other -> 859900` and carves up by `859900 -> 85other`. No link is guessed from a code's digits.
- **When is a number reused?** Here, only when a table closes it, and that table or a later one
  opens it again. A code that stays open is the same code, even if it gains or loses some goods.
- **Should the old reader run every time?** Here it does, and any difference stops the command. So
  the program ships with Python until the owner chooses to drop the comparison. That's also
  most of what makes a wide rule slow, such as `* -> *` (README.md has the sizes).
- **Should `85* -> 85*` link each code to every other?** Here it does, so it also joins a number
  that the table reuses to its old meaning. It could instead link each number only to itself.
- **Should a code that closes with no link be refused?** Here it's accepted without a warning, as is
  one that opens with none. So if a merger's rule is forgotten, one series ends and another jumps.
- **Should two rows for the same year and code be refused?** Here they're added up, to allow a row
  for each partner. So rows that were pasted twice, or a row for "World", count the trade twice.

## Rules that must always hold
1. Each year's family totals add up exactly to that year's trade.
2. Codes linked by a split or merger within the chosen years always share a family.
3. Codes that no chain of such links joins never share a family.
4. A reused number doesn't inherit its earlier meaning: neither its family nor its trade.
5. I never get a result from tables that the old and the new reader read differently.
6. Every change that holds a family together is printed with that family.

## Other rules
- The first chosen year's own table joins nothing, since it took effect before any chosen trade.
- The chosen years all need tables. A year can't be skipped, so that a lost table is noticed.
- A code is any run of digits, and leading zeros count. A year has four digits.
- A file may begin with one byte-order mark.
- Lines end in LF or CR LF. A comment with another line break inside it, such as a bare CR, is
  refused, since it would hide what looks like the next line.
- A code may close or open with no link. Its family's series then ends or begins there.
- A pattern that matches no code, an exception that matches none of its side's codes and a side that
  ends up empty are refused as slips.
- A family lists every rule that links its codes within the years, even if fewer would join it. A
  rule that only links a code to itself isn't listed.
- A rule is called a split, a merger, both or a renumbering by what its whole table does to its
  codes. A code that stays open is taken to keep some of its own goods.
- Families are numbered by their lowest codes, so F3 may be other goods when other years are chosen.
- A series has 0 where a family had a code but no figure. It has `-`, or an empty cell in CSV, where
  the family had no code or the year has no figures at all.
- A figure in a chosen year is refused if its code wasn't in force. Figures in other years only have
  to be well formed. Values may be negative.
- The names `year`, `code` and `value` may be in any case, and each has to name just one column.
- Every value is printed with the most decimal places that any figure in the file has.
- The CSV has no row of totals.
