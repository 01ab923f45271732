// Why the groups add up to the whole.
part of breakdown

proof fn groups_add_up(all: [Group], catalog: Catalog, families: Families, traded: Trade) {
  require every group in all { is_right(group, catalog, families, traded) }
  require are_in_order(all) and has_every_figure(all, families, traded.figures)

  claim add_up(all, catalog, families, traded)

  spec allows_late = traded.query.allows_late
  prove every year in families.years.first..=families.years.last {
    every family: FamilyId {
      all.sum(group => group.shown(family, year - families.years.first))
        == share(catalog, families, traded.figures, allows_late, year, family)
    }
  } by {
    prove every group in all {
      group.shown(family, year - families.years.first)
        == share(catalog, families, traded.figures_in(group.cells), allows_late, year, family)
    } by {
      row_is_its_share(group, catalog, families, traded, year, family)
    }

    shares_add_up(all, catalog, families, traded.figures, allows_late, year, family)
    sum_same(
      all,
      group => group.shown(family, year - families.years.first),
      group => share(
        catalog,
        families,
        traded.figures.filter(figure => figure.group == group.cells),
        allows_late,
        year,
        family,
      ),
    )
  }
}

proof fn shares_add_up(
  all: [Group],
  catalog: Catalog,
  families: Families,
  figures: [Figure],
  allows_late: Bool,
  year: Int,
  family: Int,
) {
  require families.years.first <= year <= families.years.last
  require are_in_order(all) and has_every_figure(all, families, figures)

  claim all.sum(
    group => share(
      catalog,
      families,
      figures.filter(figure => figure.group == group.cells),
      allows_late,
      year,
      family,
    )
  ) == share(catalog, families, figures, allows_late, year, family)

  if figures.last() is some(last) {
    spec rest = figures[..figures.size - 1]
    spec units = share(catalog, families, [last], allows_late, year, family)
    shares_add_up(all, catalog, families, rest, allows_late, year, family)
    only_one_grows(
      all,
      last.group,
      units,
      group => share(
        catalog,
        families,
        rest.filter(figure => figure.group == group.cells),
        allows_late,
        year,
        family,
      ),
      group => share(
        catalog,
        families,
        figures.filter(figure => figure.group == group.cells),
        allows_late,
        year,
        family,
      ),
    )
  }
}

// No two groups have the same cells, so a figure is counted in one at most.
proof fn only_one_grows(
  all: [Group],
  cells: [Text],
  units: Int,
  before: fn(Group) -> Int,
  after: fn(Group) -> Int,
) {
  require are_in_order(all)
  require every group in all {
    after(group) == before(group) + if cells == group.cells { units } else { 0 }
  }

  claim all.sum(after)
    == all.sum(before) + if any group in all { group.cells == cells } { units } else { 0 }

  if all.size > 0 {
    only_one_grows(all[..all.size - 1], cells, units, before, after)
  }
}

proof fn row_is_its_share(
  group: Group,
  catalog: Catalog,
  families: Families,
  traded: Trade,
  year: Int,
  family: FamilyId,
) {
  require is_right(group, catalog, families, traded)
  require families.years.first <= year <= families.years.last

  claim group.shown(family, year - families.years.first) == share(
    catalog,
    families,
    traded.figures_in(group.cells),
    traded.query.allows_late,
    year,
    family,
  )

  spec column = group.columns[year - families.years.first]
  prove column.year == year
}

proof fn figures_have_a_family(
  columns: [Column],
  catalog: Catalog,
  families: Families,
  figures: [Figure],
  allows_late: Bool,
) {
  require is_series_of(columns, catalog, families, figures, allows_late)

  claim every figure in figures {
    if families.years.has(figure.year) {
      any family: FamilyId {
        any column in columns { column.by_family.has(family) }
      }
    }
  } by {
    spec column = columns[figure.year - families.years.first]
    prove column.has_figures()
  }
}

proof fn columns_have_the_figures(
  all: [Group],
  catalog: Catalog,
  families: Families,
  traded: Trade,
  family: FamilyId,
) {
  require every group in all { is_right(group, catalog, families, traded) }
  require has_every_figure(all, families, traded.figures)

  claim has_figure(catalog, families, traded, family) == any group in all {
    any column in group.columns { column.by_family.has(family) }
  }

  prove every figure in traded.figures {
    every group in all {
      if group.cells == figure.group
          and belongs_to(
            catalog, families, traded.query.allows_late, figure.year, figure.number, family,
          ) {
        group.columns[figure.year - families.years.first].by_family.has(family)
      }
    }
  }
}
