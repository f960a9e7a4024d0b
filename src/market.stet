// Writes rights as short rows, in today's regions.
import ./abbreviation { Abbreviator }
import ./regions { RegionList }
import ./rights { Right, Rights, listed_rights }

// A row has every combination of what its three fields stand for.
pub data Row { languages: Text, countries: Text, editions: Text }

pub Row is Shown {
  fn text(self) -> Text { "{@languages} | {@countries} | {@editions}" }
}

pub spec fn Row.has(self, right: Right, today: RegionList) -> Bool {
  today.finds(:languages, @languages, right.language)
    and today.finds(:countries, @countries, right.country)
    and today.finds(:editions, @editions, right.edition)
}

pub spec fn is_on_list(right: Right, today: RegionList) -> Bool {
  today.lists(:languages, right.language)
    and today.lists(:countries, right.country)
    and today.lists(:editions, right.edition)
}

// Everything on today's list, and how to write parts of it.
pub type Market {
  pub readonly today: RegionList,
  pub readonly rights: Rights,
  languages: Abbreviator,
  countries: Abbreviator,
  editions: Abbreviator,
}
  claim every right: Right { @rights.has(right) == is_on_list(right, @today) }
  claim @languages.kind == :languages and identical(@languages.today, @today)
  claim @countries.kind == :countries and identical(@countries.today, @today)
  claim @editions.kind == :editions and identical(@editions.today, @today)

pub fn Market.new(today: RegionList) -> Market {
  claim identical(result.today, today)

  Market {
    today,
    rights: listed_rights(today),
    languages: Abbreviator(today, :languages),
    countries: Abbreviator(today, :countries),
    editions: Abbreviator(today, :editions),
  }
}

pub fn Market.row(self, rights: Rights) -> Row {
  claim every right: Right {
    result.has(right, @today) == (rights.has(right) and is_on_list(right, @today))
  }

  Row {
    languages: @languages.write(rights.languages),
    countries: @countries.write(rights.countries),
    editions: @editions.write(rights.editions),
  }
}

// Like `row`, but for rights whose codes may have left today's list.
pub fn Market.describe(self, rights: Rights) -> Row {
  Row {
    languages: @languages.write_with_dropped(rights.languages),
    countries: @countries.write_with_dropped(rights.countries),
    editions: @editions.write_with_dropped(rights.editions),
  }
}
