// --where and --without, and the second spellings that they refuse.
import random
import server/scenarios
import ../main { with_tool }
import ./helpers {
  flows, merger_cells, second_spelling, printed, run_series, split_cells, stopped, subtotals,
  usual_families,
}

test "rows that are left out reach no total, but count toward the years" with scenarios {
  extract = """
    year,flow,partner,code,value
    2020,import,DE,4407,100
    2020,import,CN,4407,50
    2020,import,PE,4407,1
    2020,import,World,4407,151
    2020,import,DE,TOTAL,100.000
    2020,export,DE,9999,n/a
    2021,import,DE,4408,60
    2021,import,CN,8517,9
    2022,export,DE,0901,4
    """
  wanted = "--where flow=import --where partner=DE --where partner=CN --where partner=World"
  with_tool(() => {
    expect run_series(extract, "{wanted} --without partner=World --without code=TOTAL")
      == printed("""
        family  2020  2021  2022
        F1         0     0     -
        F2       150    60     -
        F3         0     9     -
        F4         -     -     -
        F5         0     -     -
        total    150    69     -

        {usual_families}
        """)
  })
}

test "conditions that match nothing, alone or together, are refused" with scenarios {
  with_tool(() => {
    expect run_series(flows, "--without partner=germany")
      == stopped(2, "no row matches `partner=germany`")
    expect run_series(flows, "--where partner=DE --where 'Partner = de'")
      == stopped(2, "no row matches `Partner = de`")
    expect run_series(flows, "--where flow=export --where partner=CN")
      == stopped(2, "the conditions together keep no row")
    expect run_series(flows, "--where reporter=DE")
      == stopped(1, "extract:1: no column is named `reporter`")
  })
}

test "a second spelling is refused, until a condition names it" with scenarios {
  extract = "{subtotals}\n2021,World\u{a0},4409,1\n2021,DE,4409,1"
  two = "--without partner=World --without partner=WORLD"
  with_tool(() => {
    expect run_series(subtotals, "--without partner=World")
      == second_spelling(5, "WORLD", "partner=World")
    expect run_series(extract, two) == second_spelling(6, "World\u{a0}", "partner=World")
    expect run_series(extract, "{two} --without 'partner=World\u{a0}' --csv") == printed("""
      family,2020,2021,codes,changes
      F1,0,0,0901(2020-2022),
      F2,5,6,{split_cells}
      F3,0,0,{merger_cells}
      F4,0,,9101(2020),
      """)
  })
}

test "a second spelling is refused even in a row that doesn't count" with scenarios {
  row = each("2020,export,WORLD,TOTAL,n/a", "2022,import,WORLD,0901,1")
  extract = "year,flow,partner,code,value\n2020,import,DE,0901,1\n2020,import,World,0901,1\n{row}"
  with_tool(() => {
    expect run_series(extract, "--where flow=import --without partner=World --to 2021")
      == second_spelling(4, "WORLD", "partner=World")
  })
}

test "other variants go unnoticed, and groups are made exactly" with scenarios {
  extract = "year,partner,code,value\n2020,World,0901,1\n2020,Wld,0901,2\n2020,WLD,0901,3"
  with_tool(() => {
    expect run_series(extract, "--without partner=World --by partner --csv") == printed("""
      partner,family,2020,codes,changes
      WLD,F1,3,0901(2020-2022),
      Wld,F1,2,0901(2020-2022),
      """)
  })
}

// Each list has the spellings of one name, and no two names are alike.
const spellings: List<List<Text>> = [
  ["Côte", "CÔTE", "Co\u{302}te", "\u{a0}co\u{302}te"],
  ["Cote", "cote\u{202f}", "Cote\u{3000} \u{a0}"],
  ["Co te", "CO TE"],
  ["Gießen", "GIESSEN"],
  ["ΟΔΟΣ", "οδος"],
  ["", "\u{a0}"],
]

data Spelled { name: Size, text: Text }

data Named { option: Text, column: Size, cell: Spelled }

fn random_spelling(edit rng: random.Rng) -> Spelled {
  name = rng.below(spellings.size)
  Spelled { name, text: spellings[name][rng.below(spellings[name].size)] }
}

test "conditions name every spelling of their names, or the first other is refused" (seed: u64)
    with scenarios {
  var rng = random.new(seed)
  rows = List.filled_by(1 + rng.below(8), _ => List.filled_by(2, _ => random_spelling(edit rng)))
  named = List.filled_by(1 + rng.below(4), _ => {
    column = rng.below(2)
    option = if rng.below(4) == 0 { "--where" } else { "--without" }
    Named { option, column, cell: rows[rng.below(rows.size)][column] }
  })

  // A row's value is a power of two, so the total shows just which rows were kept.
  var extract = "year,code,value,c0,c1", total = 0, refusal: Text? = none
  for at, row in rows {
    extract.add("\n2020,0901,{Int(2).pow(at)}, {row[0].text},{row[1].text}\t")
    var is_kept = true
    for column, cell in row {
      on_column = named.filter(condition => condition.column == column)
      wanted = on_column.filter(condition => condition.option == "--where")
      same = on_column.filter(condition => condition.cell == cell)
      if same.any(condition => condition.option == "--without") { is_kept = false }
      if same.is_empty() and not wanted.is_empty() { is_kept = false }
      if same.is_empty() and on_column.any(condition => condition.cell.name == cell.name) {
        refusal = refusal else "line {at + 2} has `{cell.text}`, which is like `c{column}="
      }
    }

    if is_kept { total += Int(2).pow(at) }
  }

  options = named.map(each => "{each.option} 'c{each.column}={each.cell.text}'")
  with_tool(() => {
    ran = run_series(extract, "--csv {options.join(" ")}")
    if total == 0 {
      expect ran == stopped(2, "the conditions together keep no row")
    } else if refusal is some(message) {
      expect ran.exit_code == 2 and ran.stdout == "" and ran.stderr.contains(message)
    } else {
      expect ran.exit_code == 0 and ran.stdout.contains("\nF1,{total},")
    }
  })
}
