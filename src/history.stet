// The new reader, which turns change tables into codes and the links between them.
import ./catalog { Catalog, CodeId }
import ./selection
import ./tables
import ./years { Year }

// A rule, with the codes that its patterns stand for.
pub data Change { year: Year, line: Int, sources: List<CodeId>, targets: List<CodeId> }

// Goods that were under `source` in the year before `year` are under `target` in `year`.
pub data Link { year: Year, line: Int, source: CodeId, target: CodeId }

pub data History { catalog: Catalog, changes: List<Change> }

pub fn read(text: Str) -> History {
  all = tables.parse(text)
  catalog = Catalog.new(all)
  var changes = List<Change>()
  for current in all {
    sources = selection.select(catalog, current, :source)
    targets = selection.select(catalog, current, :target)
    for at, rule in current.rules {
      changes.push(Change {
        year: current.year,
        line: rule.line,
        sources: sources[at],
        targets: targets[at],
      })
    }
  }

  History { catalog, changes }
}

// A change links each of its sources to each of its targets.
pub fn History.links(self) -> List<Link> {
  claim every link: Link {
    result.has(link) == any change in @changes {
      link.year == change.year
        and link.line == change.line
        and change.sources.has(link.source)
        and change.targets.has(link.target)
    }
  }

  @changes.flat_map(change => change.sources.flat_map(source => {
    change.targets.map(target => Link { year: change.year, line: change.line, source, target })
  }))
}
