// Compares the cells of a file's rows with the conditions on their columns.
import unicode { name_key }
import ./query { Condition, ConditionId, trimmed }

// A cell that's like a condition's text, but equals the text of none on its column.
pub data SecondSpelling { line: Int, cell: Text, like: ConditionId }

pub type Matcher {
  columns: List<TestedColumn>,
  pub readonly second_spelling: SecondSpelling? = none,
}

data TestedColumn {
  at: Size,
  by_text: Map<Text, List<ConditionId>> = Map(),
  by_key: Map<Text, ConditionId> = Map(),  // Texts that are alike have the same name_key.
}

// `positions` says where in a row each condition's column is.
pub fn Matcher.new(conditions: [Condition], positions: [Size]) -> Matcher {
  var columns = Map<Size, TestedColumn>()
  for id, condition in conditions {
    edit column = columns.get_or_insert(positions[id], TestedColumn { at: positions[id] })
    column.by_text.get_or_insert(condition.text, []).push(id)
    _ = column.by_key.get_or_insert(name_key(condition.text), id)
  }

  Matcher { columns: columns.values().sorted_by(column => column.at) }
}

// Returns the conditions that a row matches exactly, and notes a second spelling if it's the first.
pub fn Matcher.read_row(edit self, line: Int, cells: [Text]) -> List<ConditionId> {
  var matched = List<ConditionId>()
  for edit column in @columns {
    cell = trimmed(cells[column.at])
    if column.by_text.get(cell) is some(ids) {
      matched.extend(ids)
    } else if column.by_key.get(name_key(cell)) is some(like) {
      if @second_spelling is none { @second_spelling = SecondSpelling { line, cell, like } }
    } else if not cell.is_ascii() {
      // Such a key is slow to make, so remember that this cell matches nothing.
      column.by_text[cell] = []
    }
  }

  matched
}
