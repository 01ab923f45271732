import ./samples
import ./years { Span }

fn explained(read: History, years: Span) -> List<Explanation> {
  explain(read, Families.of(read, years))
}

fn kinds(lines: Str) -> List<Kind> {
  read = history.read("year 2020; open 1 2; year 2021; {lines}".replace(";", "\n"))
  explained(read, read.catalog.years).flat_map(family => family.causes.map(cause => cause.kind))
}

test "a change is named for what the whole table does to its codes" {
  expect kinds("close 1; open 3; 1 -> 3") == [:renumbering]
  expect kinds("close 1; open 3 4; 1 -> 3 4") == [:split]
  expect kinds("close 1; open 3 4; 1 -> 3; 1 -> 4") == [:split, :split]
  expect kinds("close 1 2; open 3; 1 -> 3; 2 -> 3") == [:merger, :merger]
  expect kinds("close 1 2; open 3 4; * -> *") == [:reshuffle]
}

test "a code that stays open keeps goods of its own" {
  expect kinds("open 3; 1 -> 3") == [:split]
  expect kinds("close 1; 1 -> 2") == [:merger]
  expect kinds("1 -> 2") == [:reshuffle]
  expect kinds("1 -> 1").is_empty()
}

test "a family's causes are enough to join it, and touch no other family" (seed: u64) {
  read = history.read(samples.random_tables(seed, _ => {}))
  codes = read.catalog.codes
  years = Span { first: 2021, last: 2023 }
  for family in explained(read, years) {
    links = family.causes.flat_map(cause => cause.change.links())
    for link in links {
      expect link.year is 2022 | 2023
      expect family.members.has(codes[link.source]) and family.members.has(codes[link.target])
    }

    var regrouped = Set<Size?>()
    for id, new_family in Families.new(codes, links, years).of_code {
      if family.members.has(codes[id]) { regrouped.add(new_family) }
    }

    expect regrouped.size == 1
  }
}
