// The books that are in books.txt, and have no deal yet.
import ./books { Book, title_key }
import ./deals { Deal }
import ./lines

// A line of books.txt.
pub data Title { text: Text, line_number: Int }

pub fn parse(text: Str) -> List<Title> {
  lines.entries(text).map(line => {
    if line.text.has('|') { fail line.error("a title can't have a | in it") }

    // Several titles would pass for one, even if some of them are sold.
    if lines.has_line_break(line.text) {
      fail line.error("the title has a line break in it. End each line with LF or CR LF")
    }

    // With no title to see, its row would seem to belong to the book above.
    if title_key(line.text).is_empty() { fail line.error("the line has only invisible characters") }
    Title { text: line.text, line_number: line.number }
  })
}

// A new book is spelled as in its first line, and comes in that line's order.
pub fn find(titles: [Title], deals: [Deal]) -> List<Book> {
  if titles.is_empty() { return [] }
  spellings = Set.of(deals.map(deal => deal.contract.title)).keys()
  on_file = Set.of(spellings.map(spelling => title_key(spelling)))
  new = titles.filter(title => not on_file.has(title_key(title.text)))
  groups = new.group_by(title => title_key(title.text))
  groups.map((_, group) => Book { title: group[0].text, deals: [] })
}
