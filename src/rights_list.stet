// The availability list that a rights manager takes to a fair.
import time { Date }
import ./abbreviation { Abbreviator }
import ./availability
import ./books { Book, TitleLine, title_key }
import ./deals { Deal, Right, Rights }
import ./dropped_codes { HeldCodes }
import ./new_books
import ./regions { RegionList }

// One line of a book's list. It has every combination of what its three fields stand for.
pub data Row { languages: Text, countries: Text, editions: Text }

pub Row is Shown {
  fn text(self) -> Text { "{@languages} | {@countries} | {@editions}" }
}

pub spec fn Row.has(self, right: Right, today: RegionList) -> Bool {
  today.finds(:languages, @languages, right.language)
    and today.finds(:countries, @countries, right.country)
    and today.finds(:editions, @editions, right.edition)
}

pub spec fn is_on_list(right: Right, today: RegionList) -> Bool {
  today.lists(:languages, right.language)
    and today.lists(:countries, right.country)
    and today.lists(:editions, right.edition)
}

// Everything on today's list, and how to write parts of it.
pub type Market {
  pub readonly today: RegionList,
  pub readonly rights: Rights,
  languages: Abbreviator,
  countries: Abbreviator,
  editions: Abbreviator,
}
  claim every right: Right { @rights.has(right) == is_on_list(right, @today) }
  claim @languages.kind == :languages and identical(@languages.today, @today)
  claim @countries.kind == :countries and identical(@countries.today, @today)
  claim @editions.kind == :editions and identical(@editions.today, @today)

pub fn Market.new(today: RegionList) -> Market {
  claim identical(result.today, today)

  Market {
    today,
    rights: deals.listed_rights(today),
    languages: Abbreviator(today, :languages),
    countries: Abbreviator(today, :countries),
    editions: Abbreviator(today, :editions),
  }
}

pub fn Market.row(self, rights: Rights) -> Row {
  claim every right: Right {
    result.has(right, @today) == (rights.has(right) and is_on_list(right, @today))
  }

  Row {
    languages: @languages.write(rights.languages),
    countries: @countries.write(rights.countries),
    editions: @editions.write(rights.editions),
  }
}

// Like `row`, but for rights whose codes may have left today's list.
pub fn Market.describe(self, rights: Rights) -> Row {
  Row {
    languages: @languages.write_with_dropped(rights.languages),
    countries: @countries.write_with_dropped(rights.countries),
    editions: @editions.write_with_dropped(rights.editions),
  }
}

spec fn is_held(deals: [Deal], right: Right, day: Date) -> Bool {
  any deal in deals { availability.holds_rights(deal, day) and deal.covers(right) }
}

fn Market.rows(self, deals: [Deal], day: Date) -> List<Row> {
  claim every right: Right {
    (any row in result { row.has(right, @today) })
      == (is_on_list(right, @today) and not is_held(deals, right, day))
  }

  availability.unsold_rows(deals, @rights, day).map(rights => @row(rights))
}

// What a seller should know about a deal, beyond the rights that it takes off the list.
fn Market.notes(self, deal: Deal, held: HeldCodes, day: Date) -> List<Text> {
  contract = deal.contract
  if contract.period.ends_before(day) { return [] }
  if not contract.is_exclusive {
    return ["{contract.id} is non-exclusive, and runs {contract.period}"]
  }

  @unlisted_code_notes(deal, held)
}

// Notes the codes that a deal holds, or an offer wants, and that aren't on today's list.
pub fn successor_note(id: Str, verb: Str, codes: [Text]) -> Text? {
  if codes.is_empty() { return none }
  "{id} {verb} {codes.join(", ")}, no longer listed. Check any successor before you sell it"
}

// A code that was renamed or split leaves successors that look unsold if an exclusive deal holds
// it, and sold if the deal leaves it out.
pub fn Market.unlisted_code_notes(self, deal: Deal, held: HeldCodes) -> List<Text> {
  contract = deal.contract
  var notes = List<Text>()
  if successor_note(contract.id, "holds", held[contract.id]) is some(note) { notes.push(note) }

  left_out = deal.unlisted_exceptions(@rights)
  if not left_out.is_empty() {
    notes.push(
      "{contract.id} leaves out {left_out.join(", ")}, no longer listed."
        + " Check whether a successor is still for sale"
    )
  }

  notes
}

pub data Listing { title: Text, rows: List<Row>, notes: List<Text> }

pub spec fn Listing.has(self, right: Right, today: RegionList) -> Bool {
  any row in @rows { row.has(right, today) }
}

fn Market.list(self, book: Book, held: HeldCodes, day: Date) -> Listing {
  claim result.title == book.title
  claim every right: Right {
    result.has(right, @today) == (is_on_list(right, @today) and not is_held(book.deals, right, day))
  }

  Listing {
    title: book.title,
    rows: @rows(book.deals, day),
    notes: book.deals.flat_map(deal => @notes(deal, held, day)),
  }
}

// Lists what's for sale from `day`, in every book or in the one with this title.
pub fn listings(
  deals: [Deal],
  held: HeldCodes,
  titles: [TitleLine],
  today: RegionList,
  day: Date,
  title: Text?,
) -> List<Listing> {
  claim fails == (books.have_near_titles(deals) or new_books.may_be_sold(titles, deals))

  // A book's rows have just the rights on today's list that aren't sold.
  claim if succeeds {
    every listing in result {
      every right: Right {
        listing.has(right, today)
          == (is_on_list(right, today) and not any deal in deals {
            title_key(deal.contract.title) == title_key(listing.title)
              and availability.holds_rights(deal, day)
              and deal.covers(right)
          })
      }
    }
  }

  // A deal's book is listed just when it was asked for.
  claim if succeeds {
    every deal in deals {
      (any listing in result { title_key(listing.title) == title_key(deal.contract.title) })
        == (title is none or title_key(deal.contract.title) == title_key(title else ""))
    }
  }

  // So is the book on each line of books.txt.
  claim if succeeds {
    every line in titles {
      (any listing in result { title_key(listing.title) == title_key(line.title) })
        == (title is none or title_key(line.title) == title_key(title else ""))
    }
  }

  // Nothing is listed under a title that's in neither file.
  claim if succeeds {
    every listing in result {
      (any deal in deals { deal.contract.title == listing.title })
        or any line in titles { line.title == listing.title }
    }
  }

  // Rule 12: no book is listed twice.
  claim if succeeds {
    every at, listing in result {
      every earlier in 0..at { title_key(result[earlier].title) != title_key(listing.title) }
    }
  }

  // The harm behind rule 8: no rights are for sale under a title that's near a deal's.
  claim if succeeds {
    every listing in result { not books.is_near_a_deal(listing.title, deals) }
  }

  var chosen = books.gather(deals) + new_books.find(titles, deals)
  prove every book in chosen {
    every right: Right {
      is_held(book.deals, right, day) == any deal in deals {
        title_key(deal.contract.title) == title_key(book.title)
          and availability.holds_rights(deal, day)
          and deal.covers(right)
      }
    }
  }

  prove every book in chosen { not books.is_near_a_deal(book.title, deals) }
  prove books.are_distinct(chosen)
  if title is some(wanted) { chosen.retain(book => books.is_one_book(book.title, wanted)) }
  prove books.are_distinct(chosen)
  market = Market(today)
  chosen.map(book => market.list(book, held, day))
}

pub fn Listing.lines(self) -> List<Text> {
  // After a blank line and the title, each row has a line, in the heading's order of fields.
  claim result.size == 2 + max(@rows.size, 1) + @notes.size and result[..2] == ["", @title]
  claim every at, row in @rows {
    result[2 + at] == "  {row.languages} | {row.countries} | {row.editions}"
  }

  claim if @rows.is_empty() { result[2] == "  nothing is available" }
  claim every at, note in @notes { result[2 + max(@rows.size, 1) + at] == "  note: {note}" }

  rows: List<Text> = if @rows.is_empty() {
    ["  nothing is available"]
  } else {
    @rows.map(row => "  {row.languages} | {row.countries} | {row.editions}")
  }

  ["", @title] + rows + @notes.map(note => "  note: {note}")
}
