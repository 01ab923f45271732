# Commodity Code Family Reader

Trade statisticians lose track of goods when their tariff codes split or merge. This program reads
the yearly tables of those changes, and joins the codes into *families*, which are the smallest groups
of goods whose trade can be compared across years. Given annual trade figures, it prints a continuous
series for each family, and the changes that forced each family together.

It replaces the Python reader of those tables in `legacy/change_tables.py`. Every run reads the tables
with both readers, and gives no result unless they agree on each code and each link.

## Making a series
Build the program with `stet build`, which needs Python 3.11 and a C compiler. That writes `tmp/main`
and `tmp/main.foreign`, which have to stay together. Then give it change tables and trade figures:

    $ tmp/main series example/tables.txt example/trade.csv
    family     2020     2021     2022     2023
    F1       120.50   131.25   150.00   149.75
    F2       300.00   340.00   355.00   365.00
    F3        41.00    44.00     0.00    39.00
    F4        18.00    17.00    19.00    21.00
    F5       225.00   228.00   220.00   205.00
    F6       900.00   960.00  1000.00  1055.00
    F7            -        -        -    88.00
    total   1604.50  1720.25  1744.00  1922.75

    7 families for 2020-2023
    F1: 090111(2020-2023)
    F2: 440710(2020-2021) 440711(2022-2023) 440719(2022-2023)
      2022 split, line 17: 440710 -> 440711 440719
    F3: 440791(2020-2023)
    F4: 440798(2022-2023) 440799(2020-2021)
      2022 renumbering, line 18: 440799 -> 440798
    F5: 844332(2020-2023) 851721(2020)
      2021 merger, line 11: 851721 -> 844332
    F6: 851712(2020-2021) 851713(2022-2023) 851714(2022-2023)
      2022 split, line 16: 851712 -> 851713 851714
    F7: 851721(2023)

A 0 means that the family had a code but no trade, as F3 did in 2022. A `-` is a blank cell, which has
no amount to give: the family had no code that year, as with F7, or the year has no figures at all, or
the amount is unknown. A cell with a figure always has its amount, even a 0.

Below the table, each code has the years in which it was in force. The number 851721 was reused in
2023, so its two meanings are different codes, in different families.

A series covers the years of the file's rows, unless you choose others with `--from` or `--to`. Fewer
years have fewer changes, so their families may be smaller. With `--csv` it prints CSV, in which a
blank cell is empty:

    $ tmp/main series example/tables.txt example/trade.csv --from 2022 --csv
    family,2022,2023,codes,changes
    F1,150.00,149.75,090111(2020-2023),
    F2,250.00,255.00,440711(2022-2023),
    F3,105.00,110.00,440719(2022-2023),
    F4,0.00,39.00,440791(2020-2023),
    F5,19.00,21.00,440798(2022-2023),
    F6,220.00,205.00,844332(2020-2023),
    F7,930.00,1010.00,851713(2022-2023),
    F8,70.00,45.00,851714(2022-2023),
    F9,,88.00,851721(2023),

The exit code is 1 for a mistake on a line of a file, and 3 if the readers disagree. It's 2 for wrong
options, conditions or years, a file that can't be read as UTF-8, or output that can't be written. A
figure is refused if the tables lack its code in its year. Each *refused code* gets a line of its own,
so one run finds them all. NOTES.md lists all the refusals, in order.

## Looking at the tables alone
Three more commands need no figures. `compare` only checks that the two readers agree, and `links`
lists each link that the rules stand for. `families` prints the families for all of the tables' years,
unless you give `--from` or `--to`.

    $ tmp/main compare example/tables.txt
    Both readers agree on 13 codes and 6 links, for 2020-2023.

    $ tmp/main links example/tables.txt
    2021, line 11: 851721(2020) -> 844332(2020-2023)
    2022, line 16: 851712(2020-2021) -> 851713(2022-2023)
    2022, line 16: 851712(2020-2021) -> 851714(2022-2023)
    2022, line 17: 440710(2020-2021) -> 440711(2022-2023)
    2022, line 17: 440710(2020-2021) -> 440719(2022-2023)
    2022, line 18: 440799(2020-2021) -> 440798(2022-2023)

    $ tmp/main families example/tables.txt --to 2021
    6 families for 2020-2021
    F1: 090111(2020-2023)
    F2: 440710(2020-2021)
    F3: 440791(2020-2023)
    F4: 440799(2020-2021)
    F5: 844332(2020-2023) 851721(2020)
      2021 merger, line 11: 851721 -> 844332
    F6: 851712(2020-2021)

## Change tables
One UTF-8 file has a table for every year, in order and with none skipped, as in `example/tables.txt`.
The first table opens all the codes that there are. `#` starts a comment.

| Line | Meaning |
|-|-|
| `year 2022` | Starts the table that takes effect as 2022 begins. It may be empty. |
| `close 851712` | These codes end with the year before. All others carry on. |
| `open 851713 851714` | These codes begin. A number that was closed, even in this table, is a new code. |
| `851712 -> 851713 851714` | Links each of last year's codes on the left to each of this year's on the right. |

A rule may also move goods from or to a code that stays open. Either side can have these patterns:

| Pattern | Stands for |
|-|-|
| `8517*`, `*` | Every code with that prefix. So `85* -> 85*` joins all of 85 into one family. |
| `85* except 8517* 852110` | The same, without the codes and wildcards after `except`. |
| `85other`, `other` | Everything else with that prefix: the codes that close (on the left) or open (on the right), and that no rule of the table takes on that side by a code, a wildcard or an `other` with a longer prefix. |

## Trade figures
The figures are a CSV file with the columns `year`, `code` and `value`. Other columns are ignored, and
rows for the same year and code are added up, unless these options say otherwise. Values are plain
decimals of any size, and are never rounded.

| Option of `series` | What it does |
|-|-|
| `--where NAME=TEXT` | Keeps the rows whose cell in that column is TEXT. Conditions on one column are alternatives, and every column that's named has to match. |
| `--without NAME=TEXT` | Leaves out the rows that match, whatever `--where` says. |
| `--value NAME` | Adds up that column in place of `value`. |
| `--by NAME` | Prints a series for each group of the kept rows that have the same cells in the `--by` columns. Each row begins with its group's cells. |
| `--late` | Counts a figure whose number its own year's table closes, in that year and in the family of the code that closed. |

### Conditions and groups
`--where`, `--without` and `--by` may be repeated. The first `=` ends NAME, and TEXT may be empty.
Cells and TEXT are compared exactly, case included, after trimming spaces and tabs. Rows that are left
out still count toward the years that a series covers. This gives each partner's imports by weight,
without the subtotals:

    $ tmp/main series example/tables.txt example/extract.csv --where flow=import --by partner \
        --without partner=World --without code=TOTAL --value 'net kg' --without 'net kg='
    partner  family  2021  2022
    Canada   F2       600   610
    Canada   total    600   610
    Finland  F2       250   260
    Finland  F6         -     3
    Finland  total    250   263

    6 families for 2021-2022
    F1: 090111(2020-2023)
    F2: 440710(2020-2021) 440711(2022-2023) 440719(2022-2023)
      2022 split, line 17: 440710 -> 440711 440719
    F3: 440791(2020-2023)
    F4: 440798(2022-2023) 440799(2020-2021)
      2022 renumbering, line 18: 440799 -> 440798
    F5: 844332(2020-2023)
    F6: 851712(2020-2021) 851713(2022-2023) 851714(2022-2023)
      2022 split, line 16: 851712 -> 851713 851714

A group's cell is also blank in a year in which that group has no figures. With `--csv`, `--by` can't
name a column that the CSV has anyway, such as `family`.

An empty amount is refused, unless it's left out, as it is above by `--without 'net kg='`. It's then
an *unknown amount*, so Finland's F6 is blank in 2021, and not 0.

A condition that matches no row is refused as a slip. So is a *second spelling*, which is a cell that's
like the text of a condition on its column, but equals none. Texts are alike if they differ only in
case, in the white space around them (no-break spaces too), or in whether accents are separate
characters. To go on, name each spelling, such as both `partner=World` and `partner=WORLD`.

Conditions on `code` have to keep all of a family's trade in the chosen years, or none of it:

    $ tmp/main series example/tables.txt example/trade.csv --where code=440710 --where code=440711
    code-families: the conditions on `code` keep only part of F2 for 2020-2023: they leave out 440719 in 2022

### Late figures
The extract has a 2022 row under 851712, which ended with 2021. With `--late`, that row goes to the
closed code's family, F6, and a line on standard error says how many rows were late:

    $ tmp/main series example/tables.txt example/extract.csv --where flow=export --late --csv
    family,2021,2022,codes,changes
    F1,30,35,090111(2020-2023),
    F2,0,0,440710(2020-2021) 440711(2022-2023) 440719(2022-2023),"2022 split, line 17: 440710 -> 440711 440719"
    F3,0,0,440791(2020-2023),
    F4,0,0,440798(2022-2023) 440799(2020-2021),"2022 renumbering, line 18: 440799 -> 440798"
    F5,0,0,844332(2020-2023),
    F6,0,5,851712(2020-2021) 851713(2022-2023) 851714(2022-2023),"2022 split, line 16: 851712 -> 851713 851714"
    code-families: counted 1 late figure

## Limits and costs
These can mislead you, or get in your way:
- Only the second spellings described above are noticed. Other variants, such as `Wld`, aren't, and
  nor is `TÜRKİYE` beside `Türkiye`, since Unicode's default rules for case don't pair `İ` with `i`.
- A cell with both known and unknown amounts shows just the known sum, and so does a total.
- A row that both `--without kg=` and a condition on `code` leave out is like any other row that's
  left out, so its cell can read 0.
- `--late` still refuses a row that's two years late.
- It also refuses a late row in the first chosen year, since its code has no family then. The message
  says to set `--from` a year earlier, which may add an empty year and merge families.
- If a table closes a number and opens it again, that year's rows are the new code's, with no warning.
  They aren't late, even if a rule links the two meanings.
- One late row makes its whole year look reported, so the other families read 0 there, and not `-`.
- Damaged figures that are still valid CSV are added up as they stand, as when rows are pasted twice,
  the last value is cut short, or two lone `"` marks join rows into one quoted cell.
- In the table, an empty cell and the text `(blank)` make two groups with the same label.

The tests run the built program on 10,000 codes a year for 35 years, with a million figures. That
takes about 2 seconds and 220 MB, with or without `--late`. Some inputs cost more:
- A series with `--by` costs about as much as it prints. The tests' million rows in 400 groups, over
  10 years, take about 5 seconds and 700 MB as a table. Over 35 years, that's 490 MB of table, and
  takes about 10 seconds and 1.7 GB. As CSV it needs less than half of that memory.
- Each million links takes about 10 seconds and 400 MB, and a rule has one for every pair of a source
  and a target. So `85* -> 85*` over 3,000 codes takes a minute and a half and 3.5 GB, and `* -> *`
  over 10,000 would need some 40 GB.
- One value with many decimal places slows the whole run, even from outside the chosen years, so a
  million rows take about 7 seconds with one of 300 places, and 36 seconds and 1.1 GB with one of 1,074.

## What's proved, and what's tested
The proofs start once the files and the options have been read, and stop before the answer is laid
out. A *figure* is a kept row of the CSV. These rules are proved:
- **Codes.** Each opening of a number makes one code, which lasts until a table next closes that
  number, and there are no others. Two meanings of a number never share a year. Looking up a number
  in a year finds the meaning that it had then, if it had one, and never another.
- **Links.** Each side of a rule stands for just the codes that the table of patterns above says.
  Its sources were in force the year before, and its targets are in its own year. Every rule links
  each of its sources to each of its targets, and there are no other links.
- **Families.** Two codes in force in the chosen years share a family exactly if a chain of links
  within those years joins them. So a split or a merger is always inside one family, no family
  could be smaller, and a code with no link is alone, even if its number was reused. Every report's
  families are made from all of the tables' links.
- **Changes.** A family's list has every rule that links two of its codes within the years, and no
  other rule.
- **Kept rows.** A row is kept exactly if it matches no `--without`, and matches a `--where` on each
  column that has any. Each kept row is one figure, and no other row is. The file's years run from
  the earliest row to the latest, kept or not. Telling whether a row matches is only tested.
- **Totals.** Each figure is worth exactly what its row says, whatever its decimal places. A
  family's total for a year is the sum of the figures under its codes of that year, and of any
  late ones, and the families' totals add up exactly to the year's figures. A figure in a chosen
  year is refused if its number wasn't in force, unless it's counted late. A cell's text is its
  exact amount, and a blank cell hides no trade.
- **Late figures.** With `--late`, a figure in a chosen year is late exactly if its number was in
  force the year before, and its own year's table closes it and doesn't open it again. A late figure
  in the first chosen year is refused. Any other is added to the closed code's family, whose cell is
  then never blank, and the count of late figures is exact. If no figure is refused without `--late`,
  then none is late with it, and each family's totals stay the same.
- **Groups.** With `--by`, each figure in the chosen years is in just one group, the one with its
  row's cells. The rules for totals hold in each group. For each family and year, the groups add up
  exactly to what's given without `--by`. The groups are sorted, and each lists just the families
  that it has a figure for in the chosen years, once each.
- **Whole families.** No series is made if a family has both a figure in the chosen years and a row
  that only the conditions on `code` leave out. No other run is refused for this.
- **Unknown amounts.** A row's amount is unknown exactly if only a `--without` with empty text on the
  summed column leaves it out. If such a row has a family, that family's cell for the row's year and
  group is blank, unless it has a figure.

Every run checks that the two readers find the same codes, with the same years, and the same links.
It's proved that both read the same text, that no result is printed unless they agree, and that the
reports use the codes and links that they agreed on. The check trusts `src/old_reader.py` to pass on
the old reader's answer, and it can't see a mistake that both readers make.

These parts are only tested:
- Parsing the tables' lines, and splitting the CSV into rows and cells.
- Finding the columns, trimming their cells, comparing a cell with a condition's text, and that no
  row is skipped before the conditions are applied to it.
- Finding a second spelling.
- Which files and conditions are refused, apart from the cases above, and that all others are accepted.
- Which refusal comes first, when there are several.
- Which rows and codes a refusal names, and that each refused code is named once, in the file's order.
- That the CSV's headings all differ.
- Reading the options and the files that they name, handing them to the proved code, and choosing
  the years.
- Calling a change a split, a merger or a renumbering.
- Printing: that no family, group or change is left out, that each link is listed just once, and that
  each amount is in the right row and column, after its group's cells.
- Whether a cell with no figure and no unknown amount is blank or 0.
- That `--late` leaves the families as they are, and that its count reaches standard error.
- All of the Python.

The tests run both readers on random tables, and check the reports for random figures, conditions and
groups against plain sums and the old reader's links. They also run the built program on a million
rows, and on each example above.
