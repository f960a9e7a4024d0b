// Asks the old Python reader what it makes of some deals. old_reader.py answers the port.
import glue
import ./regions { Kind }

// `contract` has the first six fields, written back as they would be in a deal's line.
pub data OldDeal {
  contract: Text,
  languages: List<Text>,
  countries: List<Text>,
  editions: List<Text>,
}

pub fn OldDeal.codes(self, kind: Kind) -> [Text] {
  match kind {
    :languages => @languages
    :countries => @countries
    :editions => @editions
  }
}

pub type Reading = accepted(OldDeal) | refused(Text)

pub port OldReader {
  read_deals(regions: Str, lines: [Text]) readonly -> List<Reading> fails glue.LibraryError
    guarded claim if succeeds { result.size == lines.size }
}
