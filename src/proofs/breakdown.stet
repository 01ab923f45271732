// Why the groups add up to the ungrouped series.
part of breakdown

proof fn right_groups_add_up(all: [Group], finder: FamilyFinder, traded: Trade) {
  require every group in all { is_right(group, finder, traded) }
  require are_in_order(all) and has_every_figure(all, finder, traded.figures)

  claim groups_add_up(all, finder, traded)

  prove every year in finder.families.years.first..=finder.families.years.last {
    every family: FamilyId {
      all.sum(group => group.shown(family, year - finder.families.years.first))
        == share(finder, traded.figures, year, family)
    }
  } by {
    prove every group in all {
      group.shown(family, year - finder.families.years.first)
        == share(finder, traded.figures_in(group.cells), year, family)
    } by {
      row_is_its_share(group, finder, traded, year, family)
    }

    shares_add_up(all, finder, traded.figures, year, family)
    sum_same(
      all,
      group => group.shown(family, year - finder.families.years.first),
      group => share(
        finder,
        traded.figures.filter(figure => figure.group == group.cells),
        year,
        family,
      ),
    )
  }
}

proof fn shares_add_up(
  all: [Group],
  finder: FamilyFinder,
  figures: [Figure],
  year: Int,
  family: Int,
) {
  require finder.is_chosen(year)
  require are_in_order(all) and has_every_figure(all, finder, figures)

  claim all.sum(
    group => share(finder, figures.filter(figure => figure.group == group.cells), year, family)
  ) == share(finder, figures, year, family)

  if figures.last() is some(last) {
    spec rest = figures[..figures.size - 1]
    spec units = share(finder, [last], year, family)
    shares_add_up(all, finder, rest, year, family)
    only_one_grows(
      all,
      last.group,
      units,
      group => share(finder, rest.filter(figure => figure.group == group.cells), year, family),
      group => share(finder, figures.filter(figure => figure.group == group.cells), year, family),
    )
  }
}

// No two groups have the same cells, so a figure is counted in one at most.
proof fn only_one_grows(
  all: [Group],
  cells: [Text],
  units: Int,
  before: fn(Group) -> Int,
  after: fn(Group) -> Int,
) {
  require are_in_order(all)
  require every group in all {
    after(group) == before(group) + if cells == group.cells { units } else { 0 }
  }

  claim all.sum(after)
    == all.sum(before) + if any group in all { group.cells == cells } { units } else { 0 }

  if all.size > 0 {
    only_one_grows(all[..all.size - 1], cells, units, before, after)
  }
}

proof fn row_is_its_share(
  group: Group,
  finder: FamilyFinder,
  traded: Trade,
  year: Int,
  family: FamilyId,
) {
  require is_right(group, finder, traded)
  require finder.is_chosen(year)

  claim group.shown(family, year - finder.families.years.first)
    == share(finder, traded.figures_in(group.cells), year, family)

  spec column = group.columns[year - finder.families.years.first]
  prove column.year == year
}

proof fn figures_have_a_family(columns: [Column], finder: FamilyFinder, figures: [Figure]) {
  require is_series_of(columns, finder, figures)

  claim every figure in figures {
    if finder.families.years.has(figure.year) {
      any family: FamilyId {
        any column in columns { column.by_family.has(family) }
      }
    }
  } by {
    spec column = columns[figure.year - finder.families.years.first]
    prove column.has_figures()
  }
}

proof fn columns_have_the_figures(
  all: [Group],
  finder: FamilyFinder,
  traded: Trade,
  family: FamilyId,
) {
  require every group in all { is_right(group, finder, traded) }
  require has_every_figure(all, finder, traded.figures)

  claim has_figure(finder, traded, family) == any group in all {
    any column in group.columns { column.by_family.has(family) }
  }

  prove every figure in traded.figures {
    every group in all {
      if group.cells == figure.group and finder.belongs_to(figure.year, figure.number, family) {
        group.columns[figure.year - finder.families.years.first].by_family.has(family)
      }
    }
  }
}
