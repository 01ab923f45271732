// Figures under codes that the tables lack.
import random
import server/scenarios { run_command, write_file }
import ../main { with_tool }
import ../years { Span }
import ./helpers { run_series, stopped }

test "trade that belongs to no family is refused, and never dropped" with scenarios {
  with_tool(() => {
    write_file("fax", "year,code,value\n2020,851721,5\n2022,851721,5")
    expect run_command("series tables fax")
      == stopped(1, "fax:3: the tables have no code 851721 in 2022")
    write_file("far", "year,code,value\n2023,090111,5\n9999,090111,5")
    expect run_command("series tables far") == stopped(
      2,
      "can't compare 2023-9999, since the tables cover 2020-2023: set --from and --to",
    )
    expect run_command("series tables far --to 2023").stdout.contains("total      5\n")
  })
}

test "each refused code is reported once, in the file's order" with scenarios {
  extract = """
    year,flow,code,value
    2021,b,7777,1
    2020,a,4407,100
    2020,a,5555,2
    2021,b,5555,3
    2022,c,6666,4
    """
  with_tool(() => {
    options = each("", "--by flow")
    expect run_series(extract, options) == stopped(1, """
      extract:2: the tables have no code 7777 in 2021
      extract:4: the tables have no code 5555 in 2020
      extract:6: the tables have no code 6666 in 2022
      """)
    expect run_series("{extract}\n2022,c,0901,n/a", options)
      == stopped(1, "extract:7: `n/a` isn't a value, such as 1200 or -3.50")
  })
}

// The years in which usual_tables has each number in force.
table years_in_force(number: Str) -> Span? {
  "0901"           => Span { first: 2020, last: 2022 }
  "4407" or "9101" => Span { first: 2020, last: 2020 }
  "4408"           => Span { first: 2021, last: 2022 }
  else             => none
}

test "one run reports each refused code, at its first refused row" (seed: u64) with scenarios {
  var rng = random.new(seed)
  (first, allows_late) = (2020 + rng.below(2), rng.below(2) == 0)
  var extract = "year,code,value,flow\n2022,0901,1,out\n2022,0901,1,0"
  var numbers = Set<Text>(), messages = List<Text>()
  for line in 4..4 + rng.below(20) {
    (year, flow) = (2019 + rng.below(5), ["0", "1", "2", "out"][rng.below(4)])
    number = ["0901", "901", "4407", "4408", "9101", "7777"][rng.below(6)]
    extract.add("\n{year},{number},1,{flow}")
    in_force = years_in_force(number)
    is_late = allows_late and in_force?.last == year - 1
    if flow == "out" or not (first <= year <= 2022) or in_force?.has(year) == true { continue }
    if (is_late and year > first) or not numbers.add(number) { continue }
    advice = ", and the one that closed has no family in 2021-2022: set --from 2020"
    messages.push(
      "extract:{line}: the tables have no code {number} in {year}{if is_late { advice } else { "" }}"
    )
  }

  options = "--without flow=out --from {first} --to 2022 {if allows_late { "--late" } else { "" }}"
  with_tool(() => {
    ran = run_series(extract, "{options} {each("", "--by flow --csv")}")
    if messages.is_empty() {
      expect ran.exit_code == 0
    } else {
      expect ran == stopped(1, messages.join("\n"))
    }
  })
}
