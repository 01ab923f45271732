// What a series is asked to add up.
import unicode

// Its columns are named as column_name gives them.
pub data Query { summed: Text = "value" }

// Options that make no sense, either by themselves or for the file that they're used on.
pub data BadQuery { message: Text }

// The form in which a column's name is compared and printed, from a header or from an option.
pub fn column_name(written: Str) -> Text { unicode.lower(written.trim()) }

// Each parameter has every use of its option.
pub fn Query.new(value: [Text] = []) -> Query {
  if value.size > 1 { fail BadQuery { message: "--value can only be given once" } }
  summed = column_name(value.first() else "value")
  if summed is "year" | "code" { fail BadQuery { message: "--value can't name `{summed}`" } }
  Query { summed }
}
