// A code that was renamed or split has successors, and the files don't say which they are. So a
// deal that holds one may clash with a deal that shares no code with it.
import ./books { Book }
import ./clashes
import ./deals { Deal }
import ./rights { Rights }

// The deal holds the dropped `codes`. `rivals` may hold their successors.
pub data Doubt { title: Text, id: Text, codes: List<Text>, rivals: List<Text> }

fn in_book(book: Book, listed: Rights) -> List<Doubt> {
  held = book.deals.map(deal => deal.dropped_held())
  if held.all(codes => codes.is_empty()) { return [] }

  at_most = book.deals.map(deal => Deal {
    contract: deal.contract,
    languages: deal.languages.with_successors(),
    countries: deal.countries.with_successors(),
    editions: deal.editions.with_successors(),
  })

  var rivals = List.filled(book.deals.size, List<Text>())
  for clash in clashes.find(at_most, listed) {
    rivals[clash.first].push(book.deals[clash.second].contract.id)
    rivals[clash.second].push(book.deals[clash.first].contract.id)
  }

  var found = List<Doubt>()
  for at, deal in book.deals {
    if held[at].is_empty() or rivals[at].is_empty() { continue }
    found.push(Doubt {
      title: book.title,
      id: deal.contract.id,
      codes: held[at],
      rivals: rivals[at],
    })
  }

  found
}

pub fn doubts(deals: [Deal], listed: Rights) -> List<Doubt> {
  books.gather(deals).flat_map(book => in_book(book, listed))
}
