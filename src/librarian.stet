// What a librarian tells a team about its work so far.
import json { Json }
import ./catalog { Catalog, Link }
import ./footnotes

pub data NextLink is Json { edition: Int, page: Int, citation: Text }

pub data Answer { right: Size, next: NextLink? }

pub fn answer(catalog: Catalog, work: [Link]) -> Answer {
  right = links_right(work, catalog.chain)
  link = catalog.chain.get(right) else return Answer { right, next: none }
  citation = footnotes.cite(catalog.editions[link.edition], link.page, :intact).printed()
  Answer { right, next: NextLink { edition: link.edition, page: link.page, citation } }
}

// How many links match, from the first, before any differs.
fn links_right(work: [Link], chain: [Link]) -> Size {
  var right = 0
  while right < min(work.size, chain.size) and work[right] == chain[right] { right += 1 }
  right
}
