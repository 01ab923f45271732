// Joins codes into the smallest groups whose trade can be compared over some years.
import graph { UnionFind }
import ./catalog { Code, CodeId }
import ./history { Change, History, Link }
import ./years { Span }

// Families are numbered from 0, in the order of their first codes.
pub type FamilyId = Size

pub fn family_name(family: FamilyId) -> Text { "F{family + 1}" }

pub type Families {
  pub readonly years: Span,
  pub readonly count: Size,
  pub readonly of_code: List<FamilyId?>,  // none for a code that's in force only in other years
  pub readonly codes: ProofOnly<List<Code>>,
  links: ProofOnly<List<Link>>,
}
  // The codes that have a family are those in force in any of the years.
  claim @of_code.size == @codes.size and every id, code in @codes {
    (@of_code[id] is none) == (code.years.last < @years.first or code.years.first > @years.last)
  }
  // Two of them share one exactly if a chain of links within the years joins them.
  claim every a in 0..@of_code.size {
    every b in 0..@of_code.size {
      if @of_code[a] is some(one) and @of_code[b] is some(other) {
        (one == other) == are_joined(@links, @years, a, b)
      }
    }
  }
  // Every family is counted, and none is empty.
  claim every home in @of_code {
    if home is some(family) { family < @count }
  }
  claim every family in 0..@count {
    any home in @of_code { home == family }
  }

// Whether these families were made from a history's own codes, and from just its links.
pub spec fn Families.are_of(self, history: History) -> Bool {
  @codes == history.catalog.codes and history.has_just(@links)
}

pub spec fn Families.has_member(self, family: Int, id: Int) -> Bool {
  @of_code.get(id) is some(some(home)) and home == family
}

// The families that all of a history's links make over some years.
pub fn Families.of(history: History, years: Span) -> Families {
  claim result.are_of(history) and result.years == years

  Families.new(history.catalog.codes, history.links(), years)
}

pub fn Families.new(codes: [Code], links: [Link], years: Span) -> Families {
  claim result.years == years and result.codes == codes and result.links == links

  roots = roots_of(codes.size, links, years)
  var family_of_root = Map<CodeId, FamilyId>(), of_code = List<FamilyId?>()
  for id, code in codes {
    invariant of_code.size == id
    invariant every root, family in family_of_root {
      family < family_of_root.size and family_of_root.keys()[family] == root
    }

    invariant every done in 0..id {
      if of_code[done] is some(family) { family_of_root.get(roots[done]) == family }
    }

    if code.years.overlaps(years) {
      of_code.push(family_of_root.get_or_insert(roots[id], family_of_root.size))
    } else {
      of_code.push(none)
    }
  }

  Families {
    years,
    count: family_of_root.size,
    of_code,
    codes: proof_only(codes),
    links: proof_only(links),
  }
}

// Returns, for each code, the first code that it's joined to.
fn roots_of(code_count: Size, links: [Link], years: Span) -> List<CodeId> {
  claim result.size == code_count
  claim every a in 0..code_count {
    every b in 0..code_count { (result[a] == result[b]) == are_joined(links, years, a, b) }
  }

  var sets = UnionFind.new()
  for at, link in links {
    invariant every a: Int {
      every b: Int {
        (sets.smallest_in_set(a) == sets.smallest_in_set(b)) == are_joined(links[..at], years, a, b)
      }
    }

    if years.crosses_into(link.year) { _ = sets.union(link.source, link.target) }
  }

  sets.labels(code_count)
}

// Whether the year before a link and the year after it are both among the chosen years.
pub spec fn is_in_years(link: Link, years: Span) -> Bool {
  years.first <= link.year - 1 and link.year <= years.last
}

// Whether a chain of links within the years leads from a to b, in either direction. Such a chain
// does without the last link, or crosses it once.
pub spec fn are_joined(links: [Link], years: Span, a: Int, b: Int) -> Bool {
  last = links.last() else return a == b
  rest = links[..links.size - 1]
  forward = are_joined(rest, years, a, last.source) and are_joined(rest, years, last.target, b)
  backward = are_joined(rest, years, a, last.target) and are_joined(rest, years, last.source, b)
  are_joined(rest, years, a, b) or (is_in_years(last, years) and (forward or backward))
}

// Goods that move within the years never leave their family.
pub proof fn goods_stay_in_their_family(links: [Link], years: Span) {
  claim every a: Int { are_joined(links, years, a, a) }
  claim every link in links {
    if is_in_years(link, years) { are_joined(links, years, link.source, link.target) }
  }

  if links.size > 0 { goods_stay_in_their_family(links[..links.size - 1], years) }
}

// All the codes of a split or a merger within the years have a family, and it's the same one.
pub proof fn change_is_in_one_family(history: History, families: Families, change: Change) {
  require families.are_of(history) and history.changes.has(change)
  require families.years.first <= change.year - 1 and change.year <= families.years.last

  claim every source in change.sources {
    every target in change.targets {
      families.of_code[source] is not none and families.of_code[source] == families.of_code[target]
    }
  } by {
    goods_stay_in_their_family(families.links, families.years)
    prove families.links.has(Link { year: change.year, line: change.line, source, target })
  }
}

// No family could be smaller: if no goods enter or leave some group of codes, then no family is
// partly inside that group.
pub proof fn families_are_smallest(links: [Link], years: Span, group: [Int]) {
  require every link in links {
    if is_in_years(link, years) { group.has(link.source) == group.has(link.target) }
  }

  claim every a: Int {
    every b: Int {
      if are_joined(links, years, a, b) { group.has(a) == group.has(b) }
    }
  }

  if links.size > 0 { families_are_smallest(links[..links.size - 1], years, group) }
}

// A code that no change within the years names is alone in its family, even if its number is
// reused.
pub proof fn unlinked_code_is_alone(history: History, families: Families, id: CodeId) {
  require families.are_of(history) and families.of_code.get(id) is some(some(_))
  require every change in history.changes {
    if change.sources.has(id) or change.targets.has(id) {
      change.year - 1 < families.years.first or change.year > families.years.last
    }
  }

  claim every other, home in families.of_code { home != families.of_code[id] or other == id }

  families_are_smallest(families.links, families.years, [id])
}
