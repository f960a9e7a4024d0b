// Gathers the deals for each book.
import unicode
import ./deals { Deal }

pub data Book { title: Text, deals: List<Deal> }

// A line of books.txt.
pub data TitleLine { title: Text, number: Int }

// A title in a refusal. `source` is a deal's ID, or a place in books.txt.
pub data Spelling { title: Text, source: Text }

// Each set has a spelling of each of some books that may really be one.
pub data NearTitles { sets: List<List<Spelling>> }

// Returns the characters that have a Unicode property, and others that people type for them.
fn marks(property: Str, look_alikes: Str) -> Set<Char> {
  bounds = unicode.property_ranges(property) else panic("Unicode has this property")
  var found = Set.of(look_alikes.char_list())
  for range in bounds.chunks(2) {
    for code in range[0]..=range[1] {
      found.add(Char.of(u32(code)) else panic("a mark is a character"))
    }
  }

  found
}

const quotes =
  marks("Quotation_Mark", "`´ʹ\u{02ba}ʻʼʽʾʿ\u{02ee}՚׳\u{05f4}′\u{2035}ꞌꞋ❛❜\u{275d}\u{275e}〈〉《》")

const dashes = marks("Dash", "⁃~")
const punctuation = marks("Punctuation", "").union(quotes).union(dashes)
const braille_blank = '\u{2800}'

// Returns the character that stands for `c` in a key, or none if it leaves no ink on the page.
fn plain_char(c: Char) -> Char? {
  if c.is_space() or c == braille_blank { return none }
  if c.is_unsafe_to_print() or unicode.is_default_ignorable(c) { return none }
  if quotes.has(c) { '\'' } else if dashes.has(c) { '-' } else { c }
}

fn plain(text: Str) -> Text {
  var kept = ""
  for c in text.chars {
    replacement = plain_char(c) else continue

    // Typists write -- for a dash, and '' for a quotation mark.
    if replacement is '-' | '\'' and kept.ends_with("{replacement}") { continue }
    kept.push_char(replacement)
  }

  kept
}

pub fn is_invisible(title: Str) -> Bool { title.char_list().all(c => plain_char(c) is none) }

// Titles are kept in this form from when they're read. Printing would put U+FFFD for the characters
// that it leaves out, and that would name another book if it were pasted back.
pub fn printable_title(written: Str) -> Text {
  var kept = ""
  for c in written.chars {
    if c == '\t' { kept.push(' ') } else if not c.is_unsafe_to_print() { kept.push_char(c) }
  }

  kept
}

// Two spellings of a title must not make two books, or each would list the other's sold rights.
pub fn title_key(title: Str) -> Text {
  // NFKC would take ´ for an accent, and can itself produce spaces, quotes and dashes.
  key = unicode.name_key(plain(unicode.nfkc(plain(title))))

  // Turkish pairs I with ı and İ with i, so to ignore its case is to ignore the dot.
  key.replace("ı", "i").replace("i\u{307}", "i")
}

pub fn is_one_book(ours: Str, theirs: Str) -> Bool { title_key(ours) == title_key(theirs) }

// Returns the key that the title would have without its punctuation and accents.
fn bare_key(title: Str) -> Text {
  var kept = ""
  for c in unicode.nfkd(title).chars {
    if not (punctuation.has(c) or c is '\u{300}'..='\u{36f}') { kept.push_char(c) }
  }

  title_key(kept)
}

// The iota of ᾳ is an accent, but ignoring case makes it a letter, so either may be done first.
fn bare_keys(title: Str) -> List<Text> { [bare_key(title), bare_key(title_key(title))] }

// Whether the titles are two books, which would be one without their punctuation and accents.
pub spec fn are_near(ours: Text, theirs: Text) -> Bool {
  title_key(ours) != title_key(theirs)
    and any bare: Text { bare_keys(ours).has(bare) and bare_keys(theirs).has(bare) }
}

pub spec fn have_near_titles(deals: [Deal]) -> Bool {
  any ours in deals {
    any theirs in deals { are_near(ours.contract.title, theirs.contract.title) }
  }
}

spec fn has_keys(titles: [Text], bare: Text, key: Text) -> Bool {
  any title in titles { title_key(title) == key and bare_keys(title).has(bare) }
}

// Returns the keys of the titles that have each bare key.
fn by_bare_key(titles: [Text]) -> Map<Text, Set<Text>> {
  claim every bare: Text, key: Text {
    (result.get(bare) is some(keys) and keys.has(key)) == has_keys(titles, bare, key)
  }

  claim every _, keys in result { keys.size > 0 }

  var found = Map<Text, Set<Text>>()
  for at, title in titles {
    invariant every _, keys in found { keys.size > 0 }
    invariant every bare: Text, key: Text {
      (found.get(bare) is some(keys) and keys.has(key)) == has_keys(titles[..at], bare, key)
    }

    own_key = title_key(title)
    bares = bare_keys(title)
    for done, each_bare in bares {
      invariant every _, keys in found { keys.size > 0 }
      invariant every bare: Text, key: Text {
        (found.get(bare) is some(keys) and keys.has(key))
          == (has_keys(titles[..at], bare, key) or (key == own_key and bares[..done].has(bare)))
      }

      found.get_or_insert(each_bare, Set()).add(own_key)
    }
  }

  found
}

// Returns the keys of each set of near titles.
fn near_keys(titles: [Text]) -> List<List<Text>> {
  claim result.is_empty() == not any ours in titles {
    any theirs in titles { are_near(ours, theirs) }
  }

  found = by_bare_key(titles)

  // Two keys under one bare key come from near titles.
  prove every bare, keys in found {
    if keys.size > 1 {
      has_keys(titles, bare, keys.keys()[0])
        and has_keys(titles, bare, keys.keys()[1])
        and keys.keys()[0] != keys.keys()[1]
    }
  }

  // Near titles put both of their keys under one bare key.
  prove every ours in titles {
    every theirs in titles {
      every bare: Text {
        if bare_keys(ours).has(bare) and bare_keys(theirs).has(bare) {
          found.get(bare) is some(keys)
            and keys.has(title_key(ours))
            and keys.has(title_key(theirs))
        }
      }
    }
  }

  shared = found.values().filter(keys => keys.size > 1)
  prove if shared.is_empty() {
    every _, keys in found { keys.size <= 1 }
  }

  prove if not shared.is_empty() {
    any _, keys in found { keys.size > 1 }
  }

  // Titles that share both of their bare keys are still one set.
  Set.of(shared.map(keys => keys.keys())).keys()
}

// Returns the first deal's spelling for each of these keys of `groups`.
fn spellings(keys: [Text], groups: Map<Text, List<Deal>>) -> List<Spelling> {
  keys.map(key => {
    first = groups[key][0].contract
    Spelling { title: first.title, source: first.id }
  })
}

pub spec fn are_distinct(books: [Book]) -> Bool {
  every at, book in books {
    every earlier in 0..at { title_key(books[earlier].title) != title_key(book.title) }
  }
}

pub spec fn has_deal(title: Text, deals: [Deal]) -> Bool {
  any deal in deals { title_key(deal.contract.title) == title_key(title) }
}

pub spec fn is_near_a_deal(title: Text, deals: [Deal]) -> Bool {
  any deal in deals { are_near(title, deal.contract.title) }
}

// Refuses any of `new` that's near a deal's title.
pub fn check_apart(new: [TitleLine], deals: [Deal]) {
  proved require every line in new { not has_deal(line.title, deals) }
  claim fails == any line in new { is_near_a_deal(line.title, deals) }

  titles = Set.of(deals.map(deal => deal.contract.title)).keys()
  on_file = by_bare_key(titles)

  // Each bare key of a deal's title is in the map.
  prove every deal in deals {
    every bare: Text {
      if bare_keys(deal.contract.title).has(bare) {
        has_keys(titles, bare, title_key(deal.contract.title)) and on_file.has(bare)
      }
    }
  }

  // Each bare key in the map comes from a deal's title.
  prove every bare: Text {
    if on_file.has(bare) {
      has_keys(titles, bare, on_file[bare].keys()[0])
        and any deal in deals { bare_keys(deal.contract.title).has(bare) }
    }
  }

  near = new.filter(line => bare_keys(line.title).any(bare => on_file.has(bare)))
  prove every line in near { is_near_a_deal(line.title, deals) }
  if near.is_empty() { return }

  groups = deals.group_by(deal => title_key(deal.contract.title))
  sets = near.map(line => {
    keys = bare_keys(line.title).flat_map(bare => on_file.get(bare)?.keys() else [])
    spellings(Set.of(keys).keys(), groups)
      + [Spelling { title: line.title, source: "books.txt:{line.number}" }]
  })

  fail NearTitles { sets }
}

// A book is spelled as in its first deal, and comes in that deal's order. Near titles are refused,
// since the files can't say whether they're one book.
pub fn gather(deals: [Deal]) -> List<Book> {
  claim fails == have_near_titles(deals)

  // Every deal is in a book, and a book has all the deals for its title and no others.
  claim if succeeds {
    every deal in deals {
      any book in result { book.deals.has(deal) }
    }
  }

  claim if succeeds {
    every book in result {
      identical(
        book.deals,
        deals.filter(deal => title_key(deal.contract.title) == title_key(book.title)),
      )
    }
  }

  // No book comes twice, or without a deal.
  claim if succeeds {
    every at, book in result {
      not book.deals.is_empty()
        and every earlier in 0..at { title_key(result[earlier].title) != title_key(book.title) }
    }
  }

  claim if succeeds {
    every book in result {
      any deal in deals { deal.contract.title == book.title }
    }
  }

  groups = deals.group_by(deal => title_key(deal.contract.title))
  near = near_keys(Set.of(deals.map(deal => deal.contract.title)).keys())
  if not near.is_empty() {
    fail NearTitles { sets: near.map(keys => spellings(keys, groups)) }
  }

  groups.map((_, group) => Book { title: group[0].contract.title, deals: group })
}
