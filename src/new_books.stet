// The books that are in books.txt, and have no deal yet.
import ./books { Book, Spelling, title_key }
import ./deals { Deal }
import ./lines

pub fn parse(text: Str) -> List<Spelling> {
  lines.entries(text).map(line => {
    if line.text.has('|') { fail line.error("a title can't have a | in it") }

    // Several titles would pass for one, even if some of them are sold.
    if lines.has_line_break(line.text) {
      fail line.error("the title has a line break in it. End each line with LF or CR LF")
    }

    // With no title to see, its row would seem to belong to the book above.
    if title_key(line.text).is_empty() { fail line.error("the line has only invisible characters") }
    Spelling { title: line.text, source: "books.txt:{line.number}" }
  })
}

// A new book is spelled as in its first line, and comes in that line's order. One whose title is
// near a deal's is refused, since it may be that deal's book, and would offer what that has sold.
pub fn find(titles: [Spelling], deals: [Deal]) -> List<Book> {
  if titles.is_empty() { return [] }
  deal_titles = Set.of(deals.map(deal => deal.contract.title)).keys()
  on_file = Set.of(deal_titles.map(title => title_key(title)))
  new = titles.filter(line => not on_file.has(title_key(line.title)))
  books.check_apart(new, deals)
  groups = new.group_by(line => title_key(line.title))
  groups.map((_, group) => Book { title: group[0].title, deals: [] })
}
