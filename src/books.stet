// Gathers the deals for each book.
import unicode
import ./deals { Deal }

pub data Book { title: Text, deals: List<Deal> }

// Returns the characters that have a Unicode property, and others that people type for them.
fn marks(property: Str, look_alikes: Str) -> Set<Char> {
  bounds = unicode.property_ranges(property) else panic("Unicode has this property")
  var found = Set.of(look_alikes.char_list())
  for range in bounds.chunks(2) {
    for code in range[0]..=range[1] {
      found.add(Char.of(u32(code)) else panic("a mark is a character"))
    }
  }

  found
}

const quotes =
  marks("Quotation_Mark", "`´ʹ\u{02ba}ʻʼʽʾʿ\u{02ee}՚׳\u{05f4}′\u{2035}ꞌꞋ❛❜\u{275d}\u{275e}〈〉《》")

const dashes = marks("Dash", "⁃~")
const braille_blank = '\u{2800}'

// Returns the character that stands for `c` in a key, or none if it leaves no ink on the page.
fn plain_char(c: Char) -> Char? {
  if c.is_space() or c == braille_blank { return none }
  if c.is_unsafe_to_print() or unicode.is_default_ignorable(c) { return none }
  if quotes.has(c) { '\'' } else if dashes.has(c) { '-' } else { c }
}

fn plain(text: Str) -> Text {
  var kept = ""
  for c in text.chars {
    replacement = plain_char(c) else continue

    // Typists write -- for a dash, and '' for a quotation mark.
    if replacement is '-' | '\'' and kept.ends_with("{replacement}") { continue }
    kept.push_char(replacement)
  }

  kept
}

// Two spellings of a title must not make two books, or each would offer the other's sold rights.
pub fn title_key(title: Str) -> Text {
  // NFKC would take ´ for an accent, and can itself produce spaces, quotes and dashes.
  key = unicode.name_key(plain(unicode.nfkc(plain(title))))

  // Turkish pairs I with ı and İ with i, so to ignore its case is to ignore the dot.
  key.replace("ı", "i").replace("i\u{307}", "i")
}

pub fn is_one_book(ours: Str, theirs: Str) -> Bool { title_key(ours) == title_key(theirs) }

// A book is spelled as in its first deal, and comes in that deal's order.
pub fn gather(deals: [Deal]) -> List<Book> {
  // Every deal is in a book, and a book has all the deals for its title and no others.
  claim every deal in deals {
    any book in result { book.deals.has(deal) }
  }

  claim every book in result {
    identical(
      book.deals,
      deals.filter(deal => title_key(deal.contract.title) == title_key(book.title)),
    )
  }

  // No book comes twice, or without a deal.
  claim every at, book in result {
    not book.deals.is_empty()
      and every earlier in 0..at { title_key(result[earlier].title) != title_key(book.title) }
  }

  groups = deals.group_by(deal => title_key(deal.contract.title))
  groups.map((_, group) => Book { title: group[0].contract.title, deals: group })
}
