// Works out the availability list that a rights manager takes to a fair.
import time { Date }
import ./availability
import ./books { Book, TitleLine, title_key }
import ./deals { Deal }
import ./market { Market, Row, is_on_list }
import ./new_books
import ./regions { RegionList }
import ./rights { Right }

spec fn is_held(deals: [Deal], right: Right, day: Date) -> Bool {
  any deal in deals { availability.holds_rights(deal, day) and deal.covers(right) }
}

// `unended` has the book's deals that haven't ended, which may need a note.
pub data Listing { title: Text, rows: List<Row>, unended: List<Deal> }

pub spec fn Listing.has(self, right: Right, today: RegionList) -> Bool {
  any row in @rows { row.has(right, today) }
}

fn rows_for(deals: [Deal], market: Market, day: Date) -> List<Row> {
  claim every right: Right {
    (any row in result { row.has(right, market.today) })
      == (is_on_list(right, market.today) and not is_held(deals, right, day))
  }

  availability.unsold_rows(deals, market.rights, day).map(rights => market.row(rights))
}

fn listing_for(book: Book, market: Market, day: Date) -> Listing {
  claim result.title == book.title
  claim every right: Right {
    result.has(right, market.today)
      == (is_on_list(right, market.today) and not is_held(book.deals, right, day))
  }

  Listing {
    title: book.title,
    rows: rows_for(book.deals, market, day),
    unended: book.deals.filter(deal => not deal.contract.period.ends_before(day)),
  }
}

// Lists what's for sale from `day`, in every book or in the one with this title.
pub fn listings(
  deals: [Deal],
  titles: [TitleLine],
  today: RegionList,
  day: Date,
  title: Text?,
) -> List<Listing> {
  claim fails == (books.have_near_titles(deals) or new_books.may_be_sold(titles, deals))

  // A book's rows have just the rights on today's list that aren't sold.
  claim if succeeds {
    every listing in result {
      every right: Right {
        listing.has(right, today)
          == (is_on_list(right, today) and not any deal in deals {
            title_key(deal.contract.title) == title_key(listing.title)
              and availability.holds_rights(deal, day)
              and deal.covers(right)
          })
      }
    }
  }

  // A deal's book is listed just when it was asked for.
  claim if succeeds {
    every deal in deals {
      (any listing in result { title_key(listing.title) == title_key(deal.contract.title) })
        == (title is none or title_key(deal.contract.title) == title_key(title else ""))
    }
  }

  // So is the book on each line of books.txt.
  claim if succeeds {
    every line in titles {
      (any listing in result { title_key(listing.title) == title_key(line.title) })
        == (title is none or title_key(line.title) == title_key(title else ""))
    }
  }

  // Nothing is listed under a title that's in neither file.
  claim if succeeds {
    every listing in result {
      (any deal in deals { deal.contract.title == listing.title })
        or any line in titles { line.title == listing.title }
    }
  }

  // Rule 12: no book is listed twice.
  claim if succeeds {
    every at, listing in result {
      every earlier in 0..at { title_key(result[earlier].title) != title_key(listing.title) }
    }
  }

  // The harm behind rule 8: no rights are for sale under a title that's near a deal's.
  claim if succeeds {
    every listing in result { not books.is_near_a_deal(listing.title, deals) }
  }

  var chosen = books.gather(deals) + new_books.find(titles, deals)
  prove every book in chosen {
    every right: Right {
      is_held(book.deals, right, day) == any deal in deals {
        title_key(deal.contract.title) == title_key(book.title)
          and availability.holds_rights(deal, day)
          and deal.covers(right)
      }
    }
  }

  prove every book in chosen { not books.is_near_a_deal(book.title, deals) }
  prove books.are_distinct(chosen)
  if title is some(wanted) { chosen.retain(book => books.is_one_book(book.title, wanted)) }
  prove books.are_distinct(chosen)
  market = Market(today)
  chosen.map(book => listing_for(book, market, day))
}
