// The books that are in books.txt, and have no deal yet.
import ./books { Book, TitleLine, has_deal, is_near_a_deal, printable_title, title_key }
import ./deals { Deal }
import ./lines

pub fn parse(text: Str) -> List<TitleLine> {
  // Each line that isn't blank or a comment is a title, and nothing else is.
  claim if succeeds {
    every written in text.lines() {
      lines.is_ignorable(written)
        or any line in result { line.title == printable_title(written.trim()) }
    }
  }

  claim if succeeds {
    every line in result {
      any written in text.lines() {
        not lines.is_ignorable(written)
          and not written.trim().has('|')
          and line.title == printable_title(written.trim())
      }
    }
  }

  lines.entries(text).map(line => {
    if line.text.has('|') { fail line.error("a title can't have a | in it") }

    // Several titles would pass for one, even if some of them are sold.
    if lines.has_line_break(line.text) {
      fail line.error("the title has a line break in it. End each line with LF or CR LF")
    }

    // With no title to see, its row would seem to belong to the book above.
    if books.is_invisible(line.text) { fail line.error("the line has only invisible characters") }
    TitleLine { title: printable_title(line.text), number: line.number }
  })
}

pub spec fn may_be_sold(titles: [TitleLine], deals: [Deal]) -> Bool {
  any line in titles {
    not has_deal(line.title, deals) and is_near_a_deal(line.title, deals)
  }
}

fn without_deals(titles: [TitleLine], deals: [Deal]) -> List<TitleLine> {
  claim every line in titles { has_deal(line.title, deals) or result.has(line) }
  claim every line in result { titles.has(line) and not has_deal(line.title, deals) }

  deal_titles = Set.of(deals.map(deal => deal.contract.title)).keys()
  on_file = Set.of(deal_titles.map(title => title_key(title)))

  // `deal_titles` has just the deals' titles, so each key is worked out once.
  prove every deal in deals { deal_titles.has(deal.contract.title) }
  prove every title in deal_titles {
    any deal in deals { deal.contract.title == title }
  }

  titles.filter(line => not on_file.has(title_key(line.title)))
}

// A new book is spelled as in its first line, and comes in that line's order. One whose title is
// near a deal's is refused, since it may be that deal's book, and would list for sale what that has
// sold.
pub fn find(titles: [TitleLine], deals: [Deal]) -> List<Book> {
  claim fails == may_be_sold(titles, deals)

  // Every title has a deal or a new book.
  claim if succeeds {
    every line in titles {
      has_deal(line.title, deals)
        or any book in result { title_key(book.title) == title_key(line.title) }
    }
  }

  // A new book is one of the titles, has no deal, and doesn't come twice.
  claim if succeeds {
    every at, book in result {
      (any line in titles { line.title == book.title })
        and book.deals.is_empty()
        and not has_deal(book.title, deals)
        and not is_near_a_deal(book.title, deals)
        and every earlier in 0..at { title_key(result[earlier].title) != title_key(book.title) }
    }
  }

  if titles.is_empty() { return [] }
  new = without_deals(titles, deals)
  books.check_apart(new, deals)
  groups = new.group_by(line => title_key(line.title))
  groups.map((_, group) => Book { title: group[0].title, deals: [] })
}
