// Words what the commands print.
import ./catalog { Catalog, CodeId }
import ./causes { Cause, Explanation }
import ./families { Families, FamilyId }
import ./history { History }

pub fn agreement(history: History) -> Text {
  codes = history.catalog.codes.size.with_noun("code", "codes")
  link_count = history.links().size.with_noun("link", "links")
  "Both readers agree on {codes} and {link_count}, for {history.catalog.years}.\n"
}

pub fn links(history: History) -> Text {
  codes = history.catalog.codes
  var text = ""
  for link in history.links() {
    text.add("{link.year}, line {link.line}: {codes[link.source]} -> {codes[link.target]}\n")
  }

  text
}

// Lists each family's codes, with the changes that joined them below.
pub fn groupings(history: History, families: Families) -> Text {
  var text = "{families.count.with_noun("family", "families")} for {families.years}\n"
  for family, explanation in causes.explain(history, families) {
    text.add("{family_name(family)}: {members_text(explanation)}\n")
    for cause in explanation.causes { text.add("  {cause_text(history.catalog, cause)}\n") }
  }

  text
}

fn family_name(family: FamilyId) -> Text { "F{family + 1}" }

fn members_text(explanation: Explanation) -> Text {
  explanation.members.map(code => "{code}").join(" ")
}

fn cause_text(catalog: Catalog, cause: Cause) -> Text {
  change = cause.change
  rule = "{numbers_text(catalog, change.sources)} -> {numbers_text(catalog, change.targets)}"
  "{change.year} {cause.kind.label}, line {change.line}: {rule}"
}

fn numbers_text(catalog: Catalog, ids: [CodeId]) -> Text {
  ids.map(id => catalog.codes[id].number[..]).join(" ")
}
