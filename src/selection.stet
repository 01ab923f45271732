// Decides which codes the patterns in a table's rules stand for.
import ./catalog { Catalog, Code, CodeId }
import ./mistake { Mistake }
import ./tables { Pattern, Rule, Table }

pub table End | side: Str | verb: Str {
  source      | "left"    | "closes"
  target      | "right"   | "opens"
}

// A code that a rule's pattern matches, and its exceptions don't.
data Bid { id: CodeId, strength: Int }

// Returns the codes at one end of each of a table's rules, in the catalog's order. A code goes to
// every rule that makes the strongest bid for it, so the order of the rules doesn't matter.
pub fn select(catalog: Catalog, current: Table, end: End) -> List<List<CodeId>> {
  bids_by_rule = current.rules.map(rule => bids_of(catalog, rule, current.year, end))
  var strongest = Map<CodeId, Int>()
  for bids in bids_by_rule {
    for bid in bids {
      edit best = strongest.get_or_insert(bid.id, bid.strength)
      best = max(best, bid.strength)
    }
  }

  var selections = List<List<CodeId>>()
  for at, rule in current.rules {
    won = bids_by_rule[at].filter(bid => strongest.get(bid.id) == bid.strength)
    if won.is_empty() {
      fail Mistake { line: rule.line, message: "no code remains for the {end.side} side" }
    }

    var ids = won.map(bid => bid.id).sorted()
    ids.dedup()
    selections.push(ids)
  }

  selections
}

// `other` gives way to codes and wildcards, and to an `other` with a longer prefix.
fn strength(pattern: Pattern) -> Int {
  if pattern.reach is :other { pattern.digits.size } else { Int.max_value() }
}

fn bids_of(catalog: Catalog, rule: Rule, year: Int, end: End) -> List<Bid> {
  side = if end is :source { rule.sources } else { rule.targets }
  var bids = List<Bid>()
  for pattern in side.patterns {
    ids = matching(catalog, pattern, year, end)
    if ids.is_empty() {
      wanted = if pattern.reach is :other {
        "{end.verb} in {year}"
      } else {
        "is open in {end.year_in_force(year)}"
      }

      fail Mistake { line: rule.line, message: "`{pattern}` matches no code that {wanted}" }
    }

    for id in ids { bids.push(Bid { id, strength: strength(pattern) }) }
  }

  for exception in side.exceptions {
    if not bids.any(bid => exception.covers(catalog.codes[bid.id].number)) {
      fail Mistake { line: rule.line, message: "the exception `{exception}` leaves nothing out" }
    }
  }

  bids.filter(
    bid => not side.exceptions.any(exception => exception.covers(catalog.codes[bid.id].number))
  )
}

fn matching(catalog: Catalog, pattern: Pattern, year: Int, end: End) -> List<CodeId> {
  catalog.under(pattern.digits, end.year_in_force(year)).filter(id => {
    code = catalog.codes[id]
    pattern.covers(code.number) and (pattern.reach is not :other or end.is_changing(code, year))
  })
}

// A table's rules lead from the codes of the year before to those of its own year.
fn End.year_in_force(self, year: Int) -> Int {
  if self is :source { year - 1 } else { year }
}

// Whether the table for a year closes this source, or opens this target.
fn End.is_changing(self, code: Code, year: Int) -> Bool {
  match self {
    :source => code.years.last == year - 1
    :target => code.years.first == year
  }
}
