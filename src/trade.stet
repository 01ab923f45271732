// The annual trade that a series is made from.
import ./extract { Extract }
import ./figures { Figure, WrittenFigures, are_read_from }

pub type Trade {
  pub readonly extract: Extract,
  pub readonly figures: List<Figure>,
  pub readonly places: Size,  // the most decimal places that any figure was written with
}
  // Each kept row is one figure, which is worth exactly what was written, and no other row is.
  claim are_read_from(@figures, @places, @extract.kept_rows())
  claim every figure in @figures { figure.group.size == @extract.query.by.size }

// Returns none if no row is kept.
pub fn Trade.of(take extract: Extract, take written: WrittenFigures) -> Trade? {
  proved require written.rows == extract.kept_rows()

  (figures, places) = try written.rescale()
  Trade { extract, figures, places }
}

// The figures of one group. With no `--by` and no cells, that's all of them.
pub spec fn Trade.figures_in(self, cells: [Text]) -> [Figure] {
  @figures.filter(figure => figure.group == cells)
}
