// Gathers the deals for each book.
import unicode
import ./deals { Deal }

pub data Book { title: Text, deals: List<Deal> }

// Two spellings of a title must not make two books, or each would offer the other's sold rights.
pub fn title_key(title: Str) -> Text {
  unicode.name_key(unicode.words(title).join(" ").replace("’", "'"))
}

// A book is spelled as in its first deal, and comes in that deal's order.
pub fn gather(deals: [Deal]) -> List<Book> {
  // Every deal is in a book, and a book has all the deals for its title and no others.
  claim every deal in deals {
    any book in result { book.deals.has(deal) }
  }

  claim every book in result {
    book.deals == deals.filter(deal => title_key(deal.contract.title) == title_key(book.title))
  }

  groups = deals.group_by(deal => title_key(deal.contract.title))
  groups.map((_, group) => Book { title: group[0].contract.title, deals: group })
}

test "case, spacing and the kind of apostrophe don't make another title" {
  expect title_key("L’Été  Noir") == title_key("l'e\u{301}té\u{a0}noir")
  expect title_key("Salt") != title_key("Salt II")
}
