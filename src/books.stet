// Gathers the deals for each book.
import unicode
import ./deals { Deal }

pub data Book { title: Text, deals: List<Deal> }

// Returns the character that stands for `c` in a key, or none if it leaves no ink on the page.
fn plain_char(c: Char) -> Char? {
  if c.is_space() or c.is_unsafe_to_print() or unicode.is_default_ignorable(c) { return none }
  match c {
    '‘' | '’' | '‚' | '‛' | '‹' | '›' | 'ʹ' | 'ʻ' | 'ʼ' | '′' | '`' | '´' => '\''
    '"' | '“' | '”' | '„' | '\u{201f}' | '«' | '»' | '\u{2033}' => '\''
    '‐' | '‒' | '–' | '—' | '―' | '−' => '-'
    else => c
  }
}

fn plain(text: Str) -> Text {
  var kept = ""
  for c in text.chars {
    if plain_char(c) is some(replacement) { kept.push_char(replacement) }
  }

  kept
}

// Two spellings of a title must not make two books, or each would offer the other's sold rights.
pub fn title_key(title: Str) -> Text {
  // NFKC would take ´ for an accent, and can itself produce spaces, quotes and dashes.
  key = unicode.name_key(plain(unicode.nfkc(plain(title))))

  // Turkish pairs I with ı and İ with i, so to ignore its case is to ignore the dot.
  key.replace("ı", "i").replace("i\u{307}", "i")
}

pub fn is_one_book(ours: Str, theirs: Str) -> Bool { title_key(ours) == title_key(theirs) }

// A book is spelled as in its first deal, and comes in that deal's order.
pub fn gather(deals: [Deal]) -> List<Book> {
  // Every deal is in a book, and a book has all the deals for its title and no others.
  claim every deal in deals {
    any book in result { book.deals.has(deal) }
  }

  claim every book in result {
    identical(
      book.deals,
      deals.filter(deal => title_key(deal.contract.title) == title_key(book.title)),
    )
  }

  // No book comes twice, or without a deal.
  claim every at, book in result {
    not book.deals.is_empty()
      and every earlier in 0..at { title_key(result[earlier].title) != title_key(book.title) }
  }

  groups = deals.group_by(deal => title_key(deal.contract.title))
  groups.map((_, group) => Book { title: group[0].contract.title, deals: group })
}
