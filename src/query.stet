// Which rows a series is asked to add up, which of their columns, and in what groups.
import unicode
import ./mistake { BadOptions }

// Its columns are named as column_name gives them.
pub data Query { conditions: List<Condition> = [], summed: Text = "value", by: List<Text> = [] }

pub data Condition { kind: Kind, column: Text, text: Text, written: Text }

pub table Kind | option: Str {
  wanted       | "--where"
  unwanted     | "--without"
}

// A position in a Query's conditions.
pub type ConditionId = Size

// The form in which a column's name is compared and printed, from a header or from an option.
pub fn column_name(written: Str) -> Text { unicode.lower(written.trim()) }

const padding = ascii_set(" \t")

// The form in which a cell, or a condition's text, is read.
pub fn trimmed(cell: Str) -> Str { cell.trim_chars(padding) }

// Takes the options as they were written.
pub fn Query.new(
  wanted: [Text] = [],
  unwanted: [Text] = [],
  value: Str = "value",
  by: [Text] = [],
) -> Query {
  conditions = wanted.map(written => Condition.parse(:wanted, written))
    + unwanted.map(written => Condition.parse(:unwanted, written))

  summed = column_name(value)
  if summed is "year" | "code" { fail BadOptions { message: "--value can't name `{summed}`" } }

  names = by.map(column_name)
  for at, name in names {
    if name is "year" | "code" { fail BadOptions { message: "--by can't name `{name}`" } }
    if name == summed {
      fail BadOptions { message: "--by can't name `{name}`, which is added up" }
    }

    if names[..at].has(name) { fail BadOptions { message: "--by names `{name}` twice" } }
  }

  Query { conditions, summed, by: names }
}

fn Condition.parse(kind: Kind, written: Str) -> Condition {
  (name, some(text)) = written.cut('=')
    else fail BadOptions { message: "{kind.option} takes NAME=TEXT, but `{written}` has no `=`" }
  column = column_name(name)
  if column == "year" {
    fail BadOptions { message: "{kind.option} can't name `year`: set --from and --to" }
  }

  Condition { kind, column, text: trimmed(text), written }
}

// Whether to keep a row that matches just these conditions.
pub fn Query.keeps(self, matched: [ConditionId]) -> Bool {
  claim result == is_kept(@conditions, matched)

  @keeps_but_for(matched, _ => false)
}

// Whether only the conditions on `code` leave out a row.
pub fn Query.leaves_out_by_code(self, matched: [ConditionId]) -> Bool {
  claim result == is_left_out_by_code(@conditions, matched)

  not @keeps(matched) and @keeps_but_for(matched, condition => condition.column == "code")
}

// Whether a row is left out only because its amount is empty.
pub fn Query.has_unknown_amount(self, matched: [ConditionId]) -> Bool {
  claim result == is_unknown_amount(self, matched)

  not @keeps(matched) and @keeps_but_for(matched, condition => {
    condition.kind is :unwanted and condition.column == @summed and condition.text.is_empty()
  })
}

fn Query.keeps_but_for(self, matched: [ConditionId], is_waived: fn(Condition) -> Bool) -> Bool {
  matched.all(id => @conditions[id].kind is :wanted or is_waived(@conditions[id]))
    and @conditions.all(condition => {
      condition.kind is :unwanted
        or is_waived(condition)
        or matched.any(
          id => @conditions[id].kind is :wanted and @conditions[id].column == condition.column
        )
    })
}

// A kept row matches no `--without`, and one `--where` on each column that any `--where` names.
pub spec fn is_kept(conditions: [Condition], matched: [ConditionId]) -> Bool {
  every id in 0..conditions.size { is_met(conditions, matched, id) }
}

// Whether a row is left out, but would be kept but for the conditions on `code`.
pub spec fn is_left_out_by_code(conditions: [Condition], matched: [ConditionId]) -> Bool {
  not is_kept(conditions, matched) and every id, condition in conditions {
    condition.column == "code" or is_met(conditions, matched, id)
  }
}

// Whether a row is left out, but would be kept but for a `--without` with empty text on the summed
// column.
pub spec fn is_unknown_amount(query: Query, matched: [ConditionId]) -> Bool {
  not is_kept(query.conditions, matched) and every id, condition in query.conditions {
    (condition.kind is :unwanted and condition.column == query.summed and condition.text == "")
      or is_met(query.conditions, matched, id)
  }
}

spec fn is_met(conditions: [Condition], matched: [ConditionId], id: Int) -> Bool {
  condition = conditions.get(id) else return false
  match condition.kind {
    :unwanted => not matched.has(id)
    :wanted => any other_id, other in conditions {
      other.kind is :wanted and other.column == condition.column and matched.has(other_id)
    }
  }
}
