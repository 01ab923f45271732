// Breaks a series down into groups, by the cells in the `--by` columns.
import ./extract { Extract }
import ./families { FamilyId }
import ./figures { Figure }
import ./finder { FamilyFinder }
import ./history { History }
import ./query { is_unknown_amount }
import ./series { Column, is_series_of, share }
import ./trade { Trade }

part proofs/breakdown

pub data Group {
  cells: List<Text>,
  listed: List<FamilyId>,  // the families that get a row
  columns: List<Column>,
  unknown_amounts: Set<Place>,
}

// A cell of a group's series.
pub data Place { year: Int, family: FamilyId }

// All that a series is printed from.
pub data Breakdown { finder: FamilyFinder, traded: Trade, groups: List<Group> }

// Whether its families are those of a history, and its groups are those of its own trade.
pub spec fn Breakdown.is_from(self, history: History) -> Bool {
  @finder.families.are_of(history)
    and identical(@finder.catalog, history.catalog)
    and are_groups_of(@groups, @finder, @traded)
}

// Returns the groups to print, in order, or none if a figure in a chosen year has no family. With
// no `--by` there's just one group, which has no cells and lists every family.
pub fn groups(finder: FamilyFinder, traded: Trade) -> List<Group>? {
  claim if result is some(all) { are_groups_of(all, finder, traded) }
  claim (result is none) == finder.refuses_any(traded.figures)

  all = if traded.extract.query.by.is_empty() {
    [try ungrouped(finder, traded)]
  } else {
    try by_cells(finder, traded)
  }

  proof right_groups_add_up(all, finder, traded)
  all
}

pub spec fn are_groups_of(all: [Group], finder: FamilyFinder, traded: Trade) -> Bool {
  (every group in all { is_right(group, finder, traded) })
    and are_in_order(all)
    and has_every_figure(all, finder, traded.figures)
    and groups_add_up(all, finder, traded)
}

fn ungrouped(finder: FamilyFinder, traded: Trade) -> Group? {
  proved require traded.extract.query.by.is_empty()

  claim if result is some(group) { group.cells.is_empty() and is_right(group, finder, traded) }
  claim (result is none) == finder.refuses_any(traded.figures)

  listed = List.filled_by(finder.families.count, family => FamilyId(family))
  prove traded.figures_in([]) == traded.figures
  columns = try series.columns(finder, traded.figures)
  Group {
    cells: [],
    listed,
    columns,
    unknown_amounts: unknown_amount_places(finder, traded.extract).get([]) else Set(),
  }
}

fn by_cells(finder: FamilyFinder, traded: Trade) -> List<Group>? {
  proved require not traded.extract.query.by.is_empty()

  claim if result is some(all) {
    (every group in all { is_right(group, finder, traded) })
      and are_in_order(all)
      and has_every_figure(all, finder, traded.figures)
  }

  claim (result is none) == finder.refuses_any(traded.figures)

  var all = List<Group>()
  parts = traded.figures.group_by(figure => figure.group)
  places = unknown_amount_places(finder, traded.extract)
  for cells, figures in parts {
    invariant every group in all { is_right(group, finder, traded) }
    invariant every group in all { not _rest.has(group.cells) }
    invariant every j in 0..all.size {
      every i in 0..j { all[i].cells != all[j].cells }
    }

    invariant every figure in traded.figures {
      if finder.families.years.has(figure.year) and not _rest.has(figure.group) {
        not finder.is_refused(figure) and any group in all { group.cells == figure.group }
      }
    }

    prove figures == traded.figures_in(cells)
    prove every figure in traded.figures {
      if figure.group == cells { figures.has(figure) }
    }

    columns = try series.columns(finder, figures)
    listed = families_with_figures(columns)
    proof figures_have_a_family(columns, finder, figures)
    if not listed.is_empty() {
      all.push(Group { cells, listed, columns, unknown_amounts: places.get(cells) else Set() })
    }
  }

  put_in_order(edit all)
  all
}

// Returns the places with an unknown amount, for each group that has any.
fn unknown_amount_places(finder: FamilyFinder, extract: Extract) -> Map<List<Text>, Set<Place>> {
  claim every cells: List<Text> {
    every place: Place {
      (result.get(cells) is some(places) and places.has(place))
        == has_unknown_amount_at(finder, extract, cells, place)
    }
  }

  var by_group = Map<List<Text>, Set<Place>>()
  for at, row in extract.unknown_amounts {
    invariant every cells: List<Text> {
      every place: Place {
        (by_group.get(cells) is some(places) and places.has(place))
          == any done in extract.unknown_amounts[..at] {
            done.group == cells
              and done.year == place.year
              and finder.belongs_to(done.year, done.code, place.family)
          }
      }
    }

    family = finder.family_of(row.year, row.code) else continue
    by_group.get_or_insert(row.group, Set()).add(Place { year: row.year, family })
  }

  by_group
}

// Returns the families that have a figure in any group.
pub fn traded_families(all: [Group], finder: FamilyFinder, traded: Trade) -> Set<FamilyId> {
  proved require are_groups_of(all, finder, traded)

  claim every family: FamilyId { result.has(family) == has_figure(finder, traded, family) }

  found = Set.of(all.flat_map(group => families_with_figures(group.columns)))
  prove every family: FamilyId { found.has(family) == has_figure(finder, traded, family) } by {
    columns_have_the_figures(all, finder, traded, family)
  }

  found
}

fn put_in_order(edit all: List<Group>) {
  proved require every j in 0..all.size {
    every i in 0..j { all[i].cells != all[j].cells }
  }

  claim are_in_order(all) and is_permutation(all, old all)

  // Text is ordered by its UTF-8 bytes, which is the order of its code points.
  all.sort_by(group => group.cells[..])
  prove every j in 0..all.size {
    every i in 0..j { all[i].cells <= all[j].cells }
  }
}

// A group is the series of just its own figures, lists the families that it should, and knows where
// its own amounts are unknown.
spec fn is_right(group: Group, finder: FamilyFinder, traded: Trade) -> Bool {
  is_series_of(group.columns, finder, traded.figures_in(group.cells))
    and lists_its_families(group, finder, traded)
    and every place: Place {
      group.unknown_amounts.has(place)
        == has_unknown_amount_at(finder, traded.extract, group.cells, place)
    }
}

pub spec fn has_figure(finder: FamilyFinder, traded: Trade, family: Int) -> Bool {
  any figure in traded.figures { finder.belongs_to(figure.year, figure.number, family) }
}

// Whether a row with an unknown amount belongs at a place in the group with these cells.
spec fn has_unknown_amount_at(
  finder: FamilyFinder,
  extract: Extract,
  cells: [Text],
  place: Place,
) -> Bool {
  any row in extract.rows {
    is_unknown_amount(extract.query, row.matched)
      and row.group == cells
      and value_of_digits(row.year, 10) == place.year
      and finder.belongs_to(place.year, row.code, place.family)
  }
}

// So no two have the same cells.
spec fn are_in_order(all: [Group]) -> Bool {
  every j in 0..all.size {
    every i in 0..j { all[i].cells < all[j].cells }
  }
}

spec fn has_every_figure(all: [Group], finder: FamilyFinder, figures: [Figure]) -> Bool {
  every figure in figures {
    if finder.is_chosen(figure.year) {
      any group in all { group.cells == figure.group }
    }
  }
}

// For each family and year, the groups' rows add up to what all of the figures give.
spec fn groups_add_up(all: [Group], finder: FamilyFinder, traded: Trade) -> Bool {
  every year in finder.families.years.first..=finder.families.years.last {
    every family: FamilyId {
      all.sum(group => group.shown(family, year - finder.families.years.first))
        == share(finder, traded.figures, year, family)
    }
  }
}

// What a group's rows show for a family in one of the columns.
spec fn Group.shown(self, family: FamilyId, at: Int) -> Int {
  if @listed.has(family) and @columns.get(at) is some(column) { column.units_of(family) } else { 0 }
}

// A group lists each family that it has a figure for, in order and once each. With `--by` it lists
// no others, and isn't empty.
spec fn lists_its_families(group: Group, finder: FamilyFinder, traded: Trade) -> Bool {
  (every at in 1..group.listed.size { group.listed[at - 1] < group.listed[at] })
    and (traded.extract.query.by.is_empty() or not group.listed.is_empty())
    and every family: FamilyId {
      group.listed.has(family)
        == if traded.extract.query.by.is_empty() {
          family < finder.families.count
        } else {
          any column in group.columns { column.by_family.has(family) }
        }
    }
}

fn families_with_figures(columns: [Column]) -> List<FamilyId> {
  claim every at in 1..result.size { result[at - 1] < result[at] }
  claim every family: FamilyId {
    result.has(family) == any column in columns { column.by_family.has(family) }
  }

  var found = columns.flat_map(column => column.by_family.keys())
  found.sort()
  found.dedup()
  found
}
