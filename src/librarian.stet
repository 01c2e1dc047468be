// What a librarian tells a team about its work so far.
import json { Json }
import ./catalog { Catalog, Link }

pub data NextLink is Json { edition: Int, page: Int, citation: Text }

pub data Answer { right: Size, next: NextLink? }

// Whether the two agree up to that place, and there differ or run out.
spec fn is_first_difference(place: Int, work: [Link], chain: [Link]) -> Bool {
  0 <= place <= min(work.size, chain.size)
    and (every at in 0..place { work[at] == chain[at] })
    and (place == work.size or place == chain.size or work[place] != chain[place])
}

pub fn answer(catalog: Catalog, work: [Link]) -> Answer {
  claim is_first_difference(result.right, work, catalog.chain)
  claim result.next.map(it => Link { edition: it.edition, page: it.page })
    == catalog.chain.get(result.right)

  // It names only the clue's link, or the one after a page of the chain that the team has shown.
  claim if result.next is some(next) {
    any at in 0..catalog.chain.size {
      catalog.chain[at] == Link { edition: next.edition, page: next.page }
        and (at == 0 or work.has(catalog.chain[at - 1]))
    }
  }

  right = links_right(work, catalog.chain)
  link = catalog.chain.get(right) else return Answer { right, next: none }
  citation = catalog.citation(link)
  Answer { right, next: NextLink { edition: link.edition, page: link.page, citation } }
}

// How many links match, from the first, before any differs.
fn links_right(work: [Link], chain: [Link]) -> Size {
  claim is_first_difference(result, work, chain)

  var right = 0
  while right < min(work.size, chain.size) and work[right] == chain[right] { right += 1 }
  right
}
