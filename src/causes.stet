// Finds the changes that forced each family together.
import ./catalog { Code, CodeId }
import ./families { Families, change_is_in_one_family }
import ./history { Change, History }

pub table Kind | label: Str {
  renumbering  | "renumbering"
  split        | "split"
  merger       | "merger"
  reshuffle    | "split and merger"
}

pub data Cause { kind: Kind, change: Change }
pub data Explanation { members: List<Code> = [], causes: List<Cause> = [] }

table kind_of(splits: Bool, merges: Bool) -> Kind {
  false | false => :renumbering
  true  | false => :split
  false | true  => :merger
  true  | true  => :reshuffle
}

// Returns an explanation for each family, in order.
pub fn explain(history: History, families: Families) -> List<Explanation> {
  proved require families.are_of(history)

  claim result.size == families.count
  claim every family, explanation in result {
    explanation.members
      == range_list(0, history.catalog.codes.size)
        .filter(id => families.has_member(family, id))
        .map(id => history.catalog.codes[id])
  }

  // A family lists just the changes that hold it together, once each and in the tables' order.
  claim every family, explanation in result {
    explanation.causes.map(cause => cause.change)
      == history.changes.filter(change => holds_together(change, families, family))
  }

  var explanations = List.filled(families.count, Explanation {})
  for id, code in history.catalog.codes {
    if families.of_code[id] is some(family) { explanations[family].members.push(code) }
  }

  flows = Flows.new(history)
  for at, change in history.changes {
    invariant every family, explanation in explanations {
      explanation.causes.map(cause => cause.change)
        == history.changes[..at].filter(done => holds_together(done, families, family))
    }

    joins_nothing = change.sources.size == 1 and change.sources == change.targets
    if joins_nothing or not families.years.crosses_into(change.year) { continue }

    // So the panic below is never reached.
    proof change_is_in_one_family(history, families, change)
    prove families.of_code[change.sources[0]] is not none
    prove families.of_code[change.sources[0]] == families.of_code[change.targets[0]]
    family =
      families.of_code[change.sources[0]] else panic("a change's codes are in force in its years")
    prove holds_together(change, families, family)
    prove every other in 0..families.count {
      holds_together(change, families, other) == (other == family)
    }

    explanations[family].causes.push(Cause { kind: flows.kind(change), change })
  }

  explanations
}

// Whether a change between two of the chosen years links two different codes, and touches a family.
spec fn holds_together(change: Change, families: Families, family: Int) -> Bool {
  families.years.first <= change.year - 1
    and change.year <= families.years.last
    and (any source in change.sources {
      any target in change.targets { source != target }
    })
    and ((any id in change.sources { families.has_member(family, id) })
      or any id in change.targets { families.has_member(family, id) })
}

// Where each code's goods went in a year, and where they came from. It takes a whole table to tell,
// since a split or a merger may be written as several rules.
type Flows {
  destinations: Map<(Int, CodeId), Set<CodeId>> = Map(),
  origins: Map<(Int, CodeId), Set<CodeId>> = Map(),
}

fn Flows.new(history: History) -> Flows {
  var flows = Flows {}
  for link in history.links() {
    flows.add(link.year, link.source, link.target)

    // A code that stays open keeps some goods of its own.
    for id in [link.source, link.target] {
      if history.catalog.codes[id].years.crosses_into(link.year) { flows.add(link.year, id, id) }
    }
  }

  flows
}

fn Flows.add(edit self, year: Int, source: CodeId, target: CodeId) {
  @destinations.get_or_insert((year, source), Set()).add(target)
  @origins.get_or_insert((year, target), Set()).add(source)
}

fn Flows.kind(self, change: Change) -> Kind {
  splits =
    change.sources.any(id => @destinations.get((change.year, id)) is some(ids) and ids.size > 1)
  merges = change.targets.any(id => @origins.get((change.year, id)) is some(ids) and ids.size > 1)
  kind_of(splits, merges)
}
