// Words what the commands print.
import ./history { History }

pub fn agreement(history: History) -> Text {
  codes = history.catalog.codes.size.with_noun("code", "codes")
  link_count = history.links().size.with_noun("link", "links")
  "Both readers agree on {codes} and {link_count}, for {history.catalog.years}.\n"
}

pub fn links(history: History) -> Text {
  codes = history.catalog.codes
  var text = ""
  for link in history.links() {
    text.add("{link.year}, line {link.line}: {codes[link.source]} -> {codes[link.target]}\n")
  }

  text
}
