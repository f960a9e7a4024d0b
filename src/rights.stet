// A right is one language, in one country, in one edition.
import ./history { History }
import ./regions { Kind, RegionList }

pub data Right { language: Text, country: Text, edition: Text }

// Every combination of these languages, countries and editions.
pub data Rights { languages: List<Text>, countries: List<Text>, editions: List<Text> }

pub fn Rights.has(self, right: Right) -> Bool {
  @languages.has(right.language) and @countries.has(right.country) and @editions.has(right.edition)
}

// Every combination of the codes that are on today's list.
pub fn listed_rights(today: RegionList) -> Rights {
  Rights {
    languages: today.codes(:languages),
    countries: today.codes(:countries),
    editions: today.codes(:editions),
  }
}

pub spec fn is_known(kind: Kind, code: Text, history: History, today: RegionList) -> Bool {
  history.ever_listed(kind, code) or today.lists(kind, code)
}

// The history's codes come first. WORLD and ALL cover a new code even before it's recorded.
fn known_codes(kind: Kind, history: History, today: RegionList) -> List<Text> {
  claim every code: Text { result.has(code) == is_known(kind, code, history, today) }

  var codes = history.codes(kind)
  codes.extend(today.codes(kind))
  codes.keys()
}

// Every combination of the codes that are on today's list, or that the history has ever listed.
pub fn known_rights(history: History, today: RegionList) -> Rights {
  claim every right: Right {
    result.has(right)
      == (is_known(:languages, right.language, history, today)
        and is_known(:countries, right.country, history, today)
        and is_known(:editions, right.edition, history, today))
  }

  Rights {
    languages: known_codes(:languages, history, today),
    countries: known_codes(:countries, history, today),
    editions: known_codes(:editions, history, today),
  }
}
