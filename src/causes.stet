// Finds the changes that forced each family together.
import ./catalog { Code, CodeId }
import ./families { Families }
import ./history { Change, History }

pub table Kind | label: Str {
  renumbering  | "renumbering"
  split        | "split"
  merger       | "merger"
  reshuffle    | "split and merger"
}

pub data Cause { kind: Kind, change: Change }
pub data Explanation { members: List<Code> = [], causes: List<Cause> = [] }

table kind_of(splits: Bool, merges: Bool) -> Kind {
  false | false => :renumbering
  true  | false => :split
  false | true  => :merger
  true  | true  => :reshuffle
}

// Returns an explanation for each family, in order.
pub fn explain(history: History, families: Families) -> List<Explanation> {
  var explanations = List.filled(families.count, Explanation {})
  for id, code in history.catalog.codes {
    if families.of_code[id] is some(family) { explanations[family].members.push(code) }
  }

  flows = Flows.new(history)
  for change in history.changes {
    joins_nothing = change.sources.size == 1 and change.sources == change.targets
    if joins_nothing or not families.years.crosses_into(change.year) { continue }
    family =
      families.of_code[change.sources[0]] else panic("a change's codes are in force in its years")
    explanations[family].causes.push(Cause { kind: flows.kind(change), change })
  }

  explanations
}

// Where each code's goods went in a year, and where they came from. It takes a whole table to tell,
// since a split or a merger may be written as several rules.
type Flows {
  destinations: Map<(Int, CodeId), Set<CodeId>> = Map(),
  origins: Map<(Int, CodeId), Set<CodeId>> = Map(),
}

fn Flows.new(history: History) -> Flows {
  var flows = Flows {}
  for link in history.links() {
    flows.add(link.year, link.source, link.target)

    // A code that stays open keeps some goods of its own.
    for id in [link.source, link.target] {
      if history.catalog.codes[id].years.crosses_into(link.year) { flows.add(link.year, id, id) }
    }
  }

  flows
}

fn Flows.add(edit self, year: Int, source: CodeId, target: CodeId) {
  @destinations.get_or_insert((year, source), Set()).add(target)
  @origins.get_or_insert((year, target), Set()).add(source)
}

fn Flows.kind(self, change: Change) -> Kind {
  splits =
    change.sources.any(id => @destinations.get((change.year, id)) is some(ids) and ids.size > 1)
  merges = change.targets.any(id => @origins.get((change.year, id)) is some(ids) and ids.size > 1)
  kind_of(splits, merges)
}
