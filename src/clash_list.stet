// The clashes in all of an office's books.
import time { Date }
import ./books { Book, title_key }
import ./clashes { Overlap, holds_exclusively }
import ./deals { Deal, have_unique_ids }
import ./entries { Contract }
import ./rights { Right, Rights }

pub data DoubleSale { title: Text, first: Contract, second: Contract, overlap: Overlap }

// Whether the sale names two deals that both hold its right on its day.
pub spec fn DoubleSale.is_real(self, deals: [Deal], known: Rights) -> Bool {
  known.has(@overlap.right)
    and @first.id != @second.id
    and (any deal in deals {
      deal.contract == @first and holds_exclusively(deal, @overlap.right, @overlap.day)
    })
    and any deal in deals {
      deal.contract == @second and holds_exclusively(deal, @overlap.right, @overlap.day)
    }
}

pub spec fn DoubleSale.names(self, ours: Contract, theirs: Contract) -> Bool {
  (@first == ours and @second == theirs) or (@first == theirs and @second == ours)
}

pub spec fn share_a_right(ours: Deal, theirs: Deal, known: Rights) -> Bool {
  any right: Right, day: Date {
    known.has(right)
      and holds_exclusively(ours, right, day)
      and holds_exclusively(theirs, right, day)
  }
}

// Whether `sales` has every pair of one book's deals that share a right.
spec fn are_all_named(sales: [DoubleSale], deals: [Deal], known: Rights) -> Bool {
  every ours in deals {
    every theirs in deals {
      if ours.contract.id != theirs.contract.id and share_a_right(ours, theirs, known) {
        any sale in sales { sale.names(ours.contract, theirs.contract) }
      }
    }
  }
}

fn in_book(book: Book, known: Rights) -> List<DoubleSale> {
  claim if have_unique_ids(book.deals) {
    every sale in result { sale.is_real(book.deals, known) }
  }

  claim every sale in result {
    sale.title == book.title
      and (any deal in book.deals { deal.contract.title == sale.first.title })
      and any deal in book.deals { deal.contract.title == sale.second.title }
  }

  claim are_all_named(result, book.deals, known)

  clashes.find(book.deals, known).map(clash => DoubleSale {
    title: book.title,
    first: book.deals[clash.first].contract,
    second: book.deals[clash.second].contract,
    overlap: clash.overlap,
  })
}

pub fn double_sales(deals: [Deal], known: Rights) -> List<DoubleSale> {
  claim fails == books.have_near_titles(deals)
  claim if succeeds and have_unique_ids(deals) {
    every sale in result { sale.is_real(deals, known) }
  }

  claim if succeeds {
    every sale in result {
      title_key(sale.first.title) == title_key(sale.title)
        and title_key(sale.second.title) == title_key(sale.title)
    }
  }

  // No two deals for one book hold the same right on the same day without a report.
  claim if succeeds {
    every ours in deals {
      every theirs in deals {
        if ours.contract.id != theirs.contract.id
            and title_key(ours.contract.title) == title_key(theirs.contract.title)
            and share_a_right(ours, theirs, known) {
          any sale in result { sale.names(ours.contract, theirs.contract) }
        }
      }
    }
  }

  gathered = books.gather(deals)
  var sales = List<DoubleSale>()
  for at, book in gathered {
    // The books so far have given only real clashes, and all of theirs.
    invariant if have_unique_ids(deals) {
      every sale in sales { sale.is_real(deals, known) }
    }

    invariant every done in 0..at { are_all_named(sales, gathered[done].deals, known) }

    proof ids_stay_unique(deals, deal => title_key(deal.contract.title) == title_key(book.title))

    found = in_book(book, known)
    prove every sale in found {
      if sale.is_real(book.deals, known) { sale.is_real(deals, known) }
    }

    sales.append(found)
  }

  prove every ours in deals {
    every theirs in deals {
      if title_key(ours.contract.title) == title_key(theirs.contract.title) {
        any book in gathered {
          (any deal in book.deals { identical(deal, ours) })
            and any deal in book.deals { identical(deal, theirs) }
        }
      }
    }
  }

  sales
}

proof fn ids_stay_unique(deals: [Deal], keep: fn(Deal) -> Bool) {
  claim if have_unique_ids(deals) { have_unique_ids(deals.filter(keep)) }
}
