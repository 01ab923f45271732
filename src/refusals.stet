// Refuses a series that can't be made, or that would mislead.
import ./breakdown { Breakdown, Group, are_groups_of, has_figure }
import ./extract { Extract }
import ./families { FamilyId, family_name }
import ./figures { Figure }
import ./finder { FamilyFinder }
import ./history { History }
import ./mistake { BadFile, BadOptions, Mistake }
import ./query { Query, is_left_out_by_code }
import ./report
import ./rows { no_figures }
import ./trade { Trade }
import ./years { Span, Year }

// What the options of `series` ask for.
pub data Request {
  query: Query = Query {},
  from: Year? = none,
  to: Year? = none,
  allows_late: Bool = false,
  is_csv: Bool = false,
}

// Makes a series from the text of a file of trade figures. Each step may refuse it, so this is the
// order of the refusals. Only the options themselves and the tables come earlier.
pub fn checked_breakdown(history: History, request: Request, name: Str, text: Str) -> Breakdown {
  from history

  claim if succeeds { result.is_from(history) }
  claim if succeeds {
    not result.finder.refuses_any(result.traded.figures)
      and result.traded.extract.second_spelling is none
      and not has_partial_family(result.finder, result.traded)
  }

  // Once the years are chosen, a run is refused for just these reasons, and its codes come first.
  claim every breakdown.groups(finder, traded) returned _ {
    (fails BadFile) == finder.refuses_any(traded.figures)
      and if not (fails BadFile) {
        fails
          == (traded.extract.second_spelling is not none
            or has_partial_family(finder, traded)
            or check_csv_headings failed _)
      }
  }

  (extract, written) = Extract.read(text, request.query) catch Mistake(mistake) {
    fail BadFile { name, mistakes: [mistake] }
  }

  check_conditions_match(extract)
  file_years = extract.years else fail BadFile { name, mistakes: [no_figures] }
  traded = Trade.of(extract, written)
    else fail BadOptions { message: "the conditions together keep no row" }
  years = choose_years(request.from, request.to, file_years, history.catalog.years)
  finder = FamilyFinder.new(history, years, request.allows_late)
  groups = breakdown.groups(finder, traded)
    else fail BadFile { name, mistakes: refused_codes(finder, traded.figures) }
  check_spellings(traded.extract)
  check_families_are_whole(groups, finder, traded)
  if request.is_csv { check_csv_headings(request.query, years) }
  Breakdown { finder, traded, groups }
}

fn check_conditions_match(extract: Extract) {
  if extract.has_match.find(false) is some(id) {
    fail BadOptions { message: "no row matches `{extract.query.conditions[id].written}`" }
  }
}

// An end that the options leave out comes from `usual`. The tables are for the `covered` years.
pub fn choose_years(from: Year?, to: Year?, usual: Span, covered: Span) -> Span {
  first = from else usual.first
  last = to else usual.last
  if first > last {
    fail BadOptions { message: "there are no years from {first} to {last}" }
  }

  years = Span { first, last }
  if not (covered.has(first) and covered.has(last)) {
    fail BadOptions {
      message: "can't compare {years}, since the tables cover {covered}: set --from and --to",
    }
  }

  years
}

// Returns a mistake for each number that's refused, at its first refused figure and in their order.
fn refused_codes(finder: FamilyFinder, figures: [Figure]) -> List<Mistake> {
  claim result.is_empty() == not finder.refuses_any(figures)

  var mistakes = List<Mistake>(), reported = Set<Text>()
  for figure in figures {
    invariant mistakes.size == reported.size

    if not finder.families.years.has(figure.year) { continue }
    home = finder.family_of(figure.year, figure.number)
    if home is none and reported.add(figure.number) { mistakes.push(refused_code(finder, figure)) }
  }

  mistakes
}

// Says why a figure in a chosen year has no family.
fn refused_code(finder: FamilyFinder, figure: Figure) -> Mistake {
  var message = "the tables have no code {figure.number} in {figure.year}"

  // A code that ended before the chosen years has no family, and a late figure can't add one.
  if finder.allows_late and finder.catalog.find_closed(figure.number, figure.year) is not none {
    message.add(
      ", and the one that closed has no family in {finder.families.years}: set --from {figure.year - 1}"
    )
  }

  Mistake { line: figure.line, message }
}

fn check_spellings(extract: Extract) {
  found = extract.second_spelling else return
  condition = extract.query.conditions[found.like].written
  fail BadOptions {
    message: "line {found.line} has `{found.cell}`, which is like `{condition}` but doesn't match it: name each spelling in a --where or a --without",
  }
}

fn check_families_are_whole(all: [Group], finder: FamilyFinder, traded: Trade) {
  proved require are_groups_of(all, finder, traded)

  claim fails == has_partial_family(finder, traded)

  if traded.extract.left_out_by_code.is_empty() { return }
  with_figures = breakdown.traded_families(all, finder, traded)
  numbers = numbers_in(finder, with_figures)
  for row in traded.extract.left_out_by_code {
    // This only saves looking up the family, which takes much longer.
    if not numbers.has(row.code) { continue }
    family = finder.family_of(row.year, row.code) else continue
    if with_figures.has(family) {
      fail BadOptions {
        message: "the conditions on `code` keep only part of {family_name(family)} for {finder.families.years}: they leave out {row.code} in {row.year}",
      }
    }
  }
}

fn numbers_in(finder: FamilyFinder, wanted: Set<FamilyId>) -> Set<Text> {
  claim every id, code in finder.catalog.codes {
    if finder.families.of_code[id] is some(family) and wanted.has(family) {
      result.has(code.number)
    }
  }

  var numbers = Set<Text>()
  for id, code in finder.catalog.codes {
    if finder.families.of_code[id] is some(family) and wanted.has(family) {
      numbers.add(code.number)
    }
  }

  numbers
}

// Whether some family has both a figure and a row that only the conditions on `code` leave out.
spec fn has_partial_family(finder: FamilyFinder, traded: Trade) -> Bool {
  any family: FamilyId {
    has_figure(finder, traded, family) and any row in traded.extract.rows {
      year = value_of_digits(row.year, 10)
      is_left_out_by_code(traded.extract.query.conditions, row.matched)
        and finder.belongs_to(year, row.code, family)
    }
  }
}

// A program that reads by heading would lose one of two columns with the same name.
fn check_csv_headings(query: Query, years: Span) {
  names = report.csv_headings(query, years)
  for at, name in query.by {
    if names[at + 1..].has(name) {
      fail BadOptions {
        message: "with --csv, --by can't name `{name}`, since two columns would have that heading",
      }
    }
  }
}
