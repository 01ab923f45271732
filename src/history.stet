// The new reader, which turns change tables into codes and the links between them.
import ./catalog { Catalog, Code, CodeId }
import ./selection { is_selection }
import ./tables { Rule, Table }
import ./years { Year }

// A rule, with the codes that its patterns stand for.
pub data Change { year: Year, line: Int, sources: List<CodeId>, targets: List<CodeId> }

// Goods that were under `source` in the year before `year` are under `target` in `year`.
pub data Link { year: Year, line: Int, source: CodeId, target: CodeId }

pub type History { pub readonly catalog: Catalog, pub readonly changes: List<Change> }
  // A change leads from codes that were in force the year before to codes in force in its own year.
  claim every change in @changes {
    are_in_force(change.sources, @catalog.codes, change.year - 1)
      and are_in_force(change.targets, @catalog.codes, change.year)
  }

// One code or more, in order and once each.
spec fn are_in_force(ids: [CodeId], codes: [Code], year: Int) -> Bool {
  ids.size > 0 and (every at in 1..ids.size { ids[at - 1] < ids[at] }) and every id in ids {
    id < codes.size and codes[id].years.first <= year <= codes[id].years.last
  }
}

// Whether this is what some tables say: their codes, each of their rules, and no others.
pub spec fn History.is_made_from(self, all: [Table]) -> Bool {
  @catalog.is_made_from(all)
    and (every current in all {
      are_expanded(current.rules, current, @changes, @catalog.codes)
    })
    and come_from_rules(@changes, all, @catalog.codes)
}

spec fn are_expanded(rules: [Rule], current: Table, changes: [Change], codes: [Code]) -> Bool {
  every rule in rules {
    any change in changes { expands(change, rule, current, codes) }
  }
}

spec fn come_from_rules(changes: [Change], all: [Table], codes: [Code]) -> Bool {
  every change in changes {
    any current in all {
      any rule in current.rules { expands(change, rule, current, codes) }
    }
  }
}

spec fn expands(change: Change, rule: Rule, current: Table, codes: [Code]) -> Bool {
  change.year == current.year
    and change.line == rule.line
    and is_selection(change.sources, codes, current, rule, :source)
    and is_selection(change.targets, codes, current, rule, :target)
}

pub fn read(text: Str) -> History {
  claim if succeeds { tables.parse(text) returns all and result.is_made_from(all) }

  all = tables.parse(text)
  catalog = Catalog.new(all)
  var changes = List<Change>()
  for index, current in all {
    invariant come_from_rules(changes, all, catalog.codes)
    invariant every done in all[..index] { are_expanded(done.rules, done, changes, catalog.codes) }

    sources = selection.select(catalog, current, :source)
    targets = selection.select(catalog, current, :target)
    for at, rule in current.rules {
      invariant come_from_rules(changes, all, catalog.codes)
      invariant every done in all[..index] {
        are_expanded(done.rules, done, changes, catalog.codes)
      }

      invariant are_expanded(current.rules[..at], current, changes, catalog.codes)

      changes.push(Change {
        year: current.year,
        line: rule.line,
        sources: sources[at],
        targets: targets[at],
      })
    }
  }

  History { catalog, changes }
}

pub fn History.links(self) -> List<Link> {
  claim @has_just(result)

  @changes.flat_map(change => change.links())
}

// A change links each of its sources to each of its targets, and there are no other links.
pub spec fn History.has_just(self, links: [Link]) -> Bool {
  every link: Link {
    links.has(link) == any change in @changes {
      link.year == change.year
        and link.line == change.line
        and change.sources.has(link.source)
        and change.targets.has(link.target)
    }
  }
}

pub fn Change.links(self) -> List<Link> {
  @sources.flat_map(source => {
    @targets.map(target => Link { year: @year, line: @line, source, target })
  })
}
