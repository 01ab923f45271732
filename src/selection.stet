// Decides which codes the patterns in a table's rules stand for.
import ./catalog { Catalog, Code, CodeId }
import ./mistake { Mistake }
import ./tables { Pattern, Rule, Side, Table }

part proofs/selection

pub table End | side: Str | verb: Str {
  source      | "left"    | "closes"
  target      | "right"   | "opens"
}

// Whether one side of a table's rule stands for a code, as README.md describes the patterns. These
// spec functions share no helper with the code below, so that one slip can't change both.
pub spec fn stands_for(current: Table, rule: Rule, end: End, code: Code) -> Bool {
  any pattern in written(rule, end).patterns {
    asks_for(rule, pattern, end, current.year, code)
      and (pattern.reach is not :other or not is_taken(current, end, code, pattern.digits.size))
  }
}

// Whether a rule asks for a code by its number, a wildcard or an `other` with a longer prefix.
spec fn is_taken(current: Table, end: End, code: Code, prefix_size: Int) -> Bool {
  any rule in current.rules {
    any pattern in written(rule, end).patterns {
      asks_for(rule, pattern, end, current.year, code)
        and (pattern.reach is not :other or pattern.digits.size > prefix_size)
    }
  }
}

spec fn asks_for(rule: Rule, pattern: Pattern, end: End, year: Int, code: Code) -> Bool {
  matches(pattern, end, year, code)
    and every exception in written(rule, end).exceptions { not fits(exception, code.number) }
}

spec fn matches(pattern: Pattern, end: End, year: Int, code: Code) -> Bool {
  fits(pattern, code.number) and match (end, pattern.reach) {
    (:source, :other) => code.years.last == year - 1
    (:target, :other) => code.years.first == year
    (:source, _) => code.years.first <= year - 1 <= code.years.last
    (:target, _) => code.years.first <= year <= code.years.last
  }
}

spec fn fits(pattern: Pattern, number: Str) -> Bool {
  number == pattern.digits or (pattern.reach is not :exact and number.starts_with(pattern.digits))
}

spec fn written(rule: Rule, end: End) -> Side {
  match end {
    :source => rule.sources
    :target => rule.targets
  }
}

// Whether `ids` are the codes that one side of a rule stands for: one or more, in order and once
// each.
pub spec fn is_selection(
  ids: [CodeId],
  codes: [Code],
  current: Table,
  rule: Rule,
  end: End,
) -> Bool {
  ids.size > 0
    and (every at in 1..ids.size { ids[at - 1] < ids[at] })
    and (every id in ids { id < codes.size })
    and every id, code in codes { ids.has(id) == stands_for(current, rule, end, code) }
}

// A code that a rule's pattern matches, and its exceptions don't.
data Bid { id: CodeId, strength: Int }

// Returns the codes at one end of each of a table's rules, in the catalog's order. A code goes to
// every rule that makes the strongest bid for it, so the order of the rules doesn't matter.
pub fn select(catalog: Catalog, current: Table, end: End) -> List<List<CodeId>> {
  claim if succeeds {
    result.size == current.rules.size and every at, rule in current.rules {
      is_selection(result[at], catalog.codes, current, rule, end)
    }
  }

  bids_by_rule = current.rules.map(rule => bids_of(catalog, rule, current.year, end))
  strongest = strongest_bids(bids_by_rule)
  prove every at, rule in current.rules {
    are_bids_of(bids_by_rule[at], catalog.codes, rule, current.year, end)
  }

  prove every id, best in strongest {
    id < catalog.codes.size and is_strongest(best, current, end, catalog.codes[id])
  }

  var selections = List<List<CodeId>>()
  for at, rule in current.rules {
    invariant selections.size == at
    invariant every done, ids in selections {
      is_selection(ids, catalog.codes, current, current.rules[done], end)
    }

    won = codes_won(bids_by_rule[at], strongest)
    if won.is_empty() {
      fail Mistake { line: rule.line, message: "no code remains for the {end.side} side" }
    }

    prove every id, code in catalog.codes {
      won.has(id) == stands_for(current, rule, end, code)
    } by {
      if strongest.get(id) is some(best) { strongest_bid_wins(best, current, at, end, code) }
    }

    selections.push(won)
  }

  selections
}

fn strongest_bids(bids_by_rule: [List<Bid>]) -> Map<CodeId, Int> {
  claim every bids in bids_by_rule {
    every bid in bids { result.get(bid.id) is some(best) and best >= bid.strength }
  }

  claim every id, best in result {
    any bids in bids_by_rule { has_bid(bids, id, best) }
  }

  var strongest = Map<CodeId, Int>()
  for bids in bids_by_rule {
    for bid in bids {
      edit best = strongest.get_or_insert(bid.id, bid.strength)
      best = max(best, bid.strength)
    }
  }

  strongest
}

fn codes_won(bids: [Bid], strongest: Map<CodeId, Int>) -> List<CodeId> {
  claim every at in 1..result.size { result[at - 1] < result[at] }
  claim every id: CodeId {
    result.has(id) == (strongest.get(id) is some(best) and has_bid(bids, id, best))
  }

  var ids = bids.filter(bid => strongest.get(bid.id) == bid.strength).map(bid => bid.id).sorted()
  ids.dedup()
  ids
}

// `other` gives way to codes and wildcards, and to an `other` with a longer prefix.
fn strength(pattern: Pattern) -> Int {
  if pattern.reach is :other { pattern.digits.size } else { Int.max_value() }
}

fn bids_of(catalog: Catalog, rule: Rule, year: Int, end: End) -> List<Bid> {
  claim if succeeds { are_bids_of(result, catalog.codes, rule, year, end) }

  side = if end is :source { rule.sources } else { rule.targets }
  var bids = List<Bid>()
  for at, pattern in side.patterns {
    invariant every bid in bids {
      bid.id < catalog.codes.size and any made_by in side.patterns {
        bid.strength == strength(made_by) and matches(made_by, end, year, catalog.codes[bid.id])
      }
    }

    invariant every done in side.patterns[..at] {
      every id, code in catalog.codes {
        if matches(done, end, year, code) { has_bid(bids, id, strength(done)) }
      }
    }

    ids = matching(catalog, pattern, year, end)
    if ids.is_empty() {
      wanted = if pattern.reach is :other {
        "{end.verb} in {year}"
      } else {
        "is open in {end.year_in_force(year)}"
      }

      fail Mistake { line: rule.line, message: "`{pattern}` matches no code that {wanted}" }
    }

    for id in ids { bids.push(Bid { id, strength: strength(pattern) }) }
  }

  for exception in side.exceptions {
    if not bids.any(bid => exception.covers(catalog.codes[bid.id].number)) {
      fail Mistake { line: rule.line, message: "the exception `{exception}` leaves nothing out" }
    }
  }

  bids.filter(
    bid => not side.exceptions.any(exception => exception.covers(catalog.codes[bid.id].number))
  )
}

fn matching(catalog: Catalog, pattern: Pattern, year: Int, end: End) -> List<CodeId> {
  claim every id: CodeId {
    result.has(id) == (id < catalog.codes.size and matches(pattern, end, year, catalog.codes[id]))
  }

  catalog.under(pattern.digits, end.year_in_force(year)).filter(id => {
    code = catalog.codes[id]
    pattern.covers(code.number) and (pattern.reach is not :other or end.is_changing(code, year))
  })
}

// A table's rules lead from the codes of the year before to those of its own year.
fn End.year_in_force(self, year: Int) -> Int {
  if self is :source { year - 1 } else { year }
}

// Whether the table for a year closes this source, or opens this target.
fn End.is_changing(self, code: Code, year: Int) -> Bool {
  match self {
    :source => code.years.last == year - 1
    :target => code.years.first == year
  }
}
