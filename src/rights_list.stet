// The availability list that a rights manager takes to a fair.
import time { Date }
import ./abbreviation { Abbreviator }
import ./availability
import ./books { Book }
import ./deals { Deal, Right, Rights }
import ./regions { RegionList }

// One line of a book's list. It offers every combination of what its three fields stand for.
pub data Row { languages: Text, countries: Text, editions: Text }

pub spec fn Row.offers(self, right: Right, today: RegionList) -> Bool {
  today.finds(:languages, @languages, right.language)
    and today.finds(:countries, @countries, right.country)
    and today.finds(:editions, @editions, right.edition)
}

pub spec fn is_on_list(right: Right, today: RegionList) -> Bool {
  today.lists(:languages, right.language)
    and today.lists(:countries, right.country)
    and today.lists(:editions, right.edition)
}

// Everything on today's list, and how to write parts of it.
pub type Market {
  pub readonly today: RegionList,
  rights: Rights,
  languages: Abbreviator,
  countries: Abbreviator,
  editions: Abbreviator,
}
  claim every right: Right { @rights.has(right) == is_on_list(right, @today) }
  claim @languages.kind == :languages and identical(@languages.today, @today)
  claim @countries.kind == :countries and identical(@countries.today, @today)
  claim @editions.kind == :editions and identical(@editions.today, @today)

pub fn Market.new(today: RegionList) -> Market {
  Market {
    today,
    rights: Rights {
      languages: today.codes(:languages),
      countries: today.codes(:countries),
      editions: today.codes(:editions),
    },
    languages: Abbreviator(today, :languages),
    countries: Abbreviator(today, :countries),
    editions: Abbreviator(today, :editions),
  }
}

fn Market.row(self, offer: Rights) -> Row {
  claim every right: Right {
    result.offers(right, @today) == (offer.has(right) and is_on_list(right, @today))
  }

  Row {
    languages: @languages.write(offer.languages),
    countries: @countries.write(offer.countries),
    editions: @editions.write(offer.editions),
  }
}

fn Market.rows(self, deals: [Deal], day: Date) -> List<Row> {
  claim every right: Right {
    (any row in result { row.offers(right, @today) })
      == (is_on_list(right, @today)
        and not any deal in deals { availability.holds_rights(deal, day) and deal.covers(right) })
  }

  availability.offers(deals, @rights, day).map(offer => @row(offer))
}

// A code that was renamed or split leaves successors that look unsold.
fn Market.retired_codes(self, deal: Deal) -> List<Text> {
  deal.languages.named_outside(@rights.languages)
    + deal.countries.named_outside(@rights.countries)
    + deal.editions.named_outside(@rights.editions)
}

// What a seller should know about a deal, beyond the rights that it takes off the list.
fn Market.note(self, deal: Deal, today: Date) -> Text? {
  contract = deal.contract
  if contract.period.ends_before(today) { return none }
  if not contract.is_exclusive {
    return "{contract.id} is non-exclusive, and runs {contract.period}"
  }

  retired = @retired_codes(deal)
  if retired.is_empty() { return none }
  "{contract.id} holds {retired.join(", ")}, no longer listed. Check any successor before you sell it"
}

pub fn Market.list(self, book: Book, today: Date) -> List<Text> {
  offered = @rows(book.deals, today)
  rows: List<Text> = if offered.is_empty() {
    ["nothing is available"]
  } else {
    offered.map(row => "{row.languages} | {row.countries} | {row.editions}")
  }

  notes = book.deals.filter_map(deal => @note(deal, today))
  [book.title] + rows.map(row => "  {row}") + notes.map(note => "  note: {note}")
}
