// Calls the reader in legacy/change_tables.py, by way of old_reader.py.
import ./catalog { Code }
import ./mistake { Mistake }

// A link with its codes written out, since each reader numbers them in its own way.
pub data FullLink { year: Int, line: Int, source: Code, target: Code }
pub data Reading { codes: List<Code>, links: List<FullLink> }

pub FullLink is Shown {
  fn text(self) -> Text { "{@source} -> {@target} in {@year}, line {@line}" }
}

pub port OldReader {
  read(text: Str) readonly -> Reading fails Mistake
}
