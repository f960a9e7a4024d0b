// The availability list that a rights manager takes to a fair.
import time { Date }
import ./abbreviation { Abbreviator }
import ./availability
import ./books { Book }
import ./deals { Deal, Rights }
import ./regions { RegionList }

// Everything on today's list, and how to write parts of it.
pub type Market {
  rights: Rights,
  languages: Abbreviator,
  countries: Abbreviator,
  editions: Abbreviator,
}

pub fn Market.new(today: RegionList) -> Market {
  Market {
    rights: Rights {
      languages: today.codes(:languages),
      countries: today.codes(:countries),
      editions: today.codes(:editions),
    },
    languages: Abbreviator(today, :languages),
    countries: Abbreviator(today, :countries),
    editions: Abbreviator(today, :editions),
  }
}

fn Market.row(self, offer: Rights) -> Text {
  "{@languages.write(offer.languages)} | {@countries.write(offer.countries)} | {@editions.write(offer.editions)}"
}

// A code that was renamed or split leaves successors that look unsold.
fn Market.retired_codes(self, deal: Deal) -> List<Text> {
  deal.languages.named_outside(@rights.languages)
    + deal.countries.named_outside(@rights.countries)
    + deal.editions.named_outside(@rights.editions)
}

// What a seller should know about a deal, beyond the rights that it takes off the list.
fn Market.note(self, deal: Deal, today: Date) -> Text? {
  contract = deal.contract
  if contract.period.ends_before(today) { return none }
  if not contract.is_exclusive {
    return "{contract.id} is non-exclusive, and runs {contract.period}"
  }

  retired = @retired_codes(deal)
  if retired.is_empty() { return none }
  "{contract.id} holds {retired.join(", ")}, no longer listed. Check any successor before you sell it"
}

pub fn Market.list(self, book: Book, today: Date) -> List<Text> {
  offers = availability.offers(book.deals, @rights, today)
  rows: List<Text> = if offers.is_empty() {
    ["nothing is available"]
  } else {
    offers.map(offer => @row(offer))
  }

  notes = book.deals.filter_map(deal => @note(deal, today))
  [book.title] + rows.map(row => "  {row}") + notes.map(note => "  note: {note}")
}
