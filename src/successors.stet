// A code that was renamed or split has successors, and the files don't say which they are. So a
// deal that holds one may clash with a deal that shares no code with it.
import ./books { Book }
import ./clashes
import ./deals { Deal }
import ./rights { Rights }
import ./scope { Scope }

// The deal holds `codes`, which have left today's list. `rivals` may hold their successors.
pub data Doubt { title: Text, id: Text, codes: List<Text>, rivals: List<Text> }

// Any listed code could be the successor of one that has left the list.
fn widened(covered: Scope, listed: [Text], dropped: [Text]) -> Scope {
  if covered.held_outside(listed, dropped).is_empty() { covered } else { scope.everything() }
}

fn in_book(book: Book, listed: Rights, dropped: Rights) -> List<Doubt> {
  unlisted = book.deals.map(deal => deal.unlisted_codes(listed, dropped))
  if unlisted.all(codes => codes.is_empty()) { return [] }

  at_most = book.deals.map(deal => Deal {
    contract: deal.contract,
    languages: widened(deal.languages, listed.languages, dropped.languages),
    countries: widened(deal.countries, listed.countries, dropped.countries),
    editions: widened(deal.editions, listed.editions, dropped.editions),
  })

  var rivals = List.filled(book.deals.size, List<Text>())
  for clash in clashes.find(at_most, listed) {
    rivals[clash.first].push(book.deals[clash.second].contract.id)
    rivals[clash.second].push(book.deals[clash.first].contract.id)
  }

  var found = List<Doubt>()
  for at, deal in book.deals {
    if unlisted[at].is_empty() or rivals[at].is_empty() { continue }
    found.push(Doubt {
      title: book.title,
      id: deal.contract.id,
      codes: unlisted[at],
      rivals: rivals[at],
    })
  }

  found
}

pub fn doubts(deals: [Deal], listed: Rights, dropped: Rights) -> List<Doubt> {
  books.gather(deals).flat_map(book => in_book(book, listed, dropped))
}
