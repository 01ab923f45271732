# Notes

## Open questions
- **What is a code "meaning everything else"?** SPEC.md gives no format. Here it's a pattern such as
  `85other`, which stands for the codes under 85 that close or open that year and that no other
  rule accounts for. A tariff's own "other goods" code is an ordinary code, which a table fills by
  `85other -> 859900` and carves up by `859900 -> 85other`. No link is guessed from a code's digits.
- **When is a number reused?** Here, only when a table closes it, and that table or a later one
  opens it again. A code that stays open is the same code, even if it gains or loses some goods.
- **Should the old reader run every time?** Here it does, and any difference stops the command. So
  the program ships with Python until the owner chooses to drop the comparison.

## Rules that must always hold
1. Each year's family totals add up exactly to that year's trade.
2. Codes linked by a split or merger within the chosen years always share a family.
3. Codes that no chain of such links joins never share a family.
4. A reused number doesn't inherit its earlier meaning: neither its family nor its trade.
5. I never get a result from tables that the old and the new reader read differently.
6. Every change that holds a family together is printed with that family.
