// Checks an invented catalog by following its clue as a team would. It knows nothing of how the
// catalog was made, reads only what's printed, and finds books by the players' own search.
import ./branches { photocopy_days }
import ./calendar { last_day }
import ./catalog { Catalog, Clue, Edition, Link, Passage }
import ./footnotes { Footnote }
import ./listing { Listing }
import ./search { Phrase, Wanted }

// No footnote is so garbled that it takes more pages than this to settle.
const max_pages_to_try = 10

pub fn is_solvable(catalog: Frozen<Catalog>) -> Bool {
  follow(catalog, catalog.clue) == some(catalog.chain)
    and ends_at_first_appearance(catalog)
    and catalog.chain.size * photocopy_days <= last_day / 2
    and catalog.chain.all(link => catalog.editions[link.edition].can_supply(link.page))
}

// Whether the edition is of another work, or has nothing on the pages of these passages.
spec fn avoids(edition: Edition, work: Int, passages: [Passage]) -> Bool {
  edition.work != work or every passage in passages {
    every own in edition.passages { own.page != passage.page }
  }
}

spec fn share_no_page(editions: [Edition]) -> Bool {
  every later, edition in editions {
    every earlier in 0..later { avoids(editions[earlier], edition.work, edition.passages) }
  }
}

spec fn has_seen(seen: Set<(Int, Int)>, editions: [Edition]) -> Bool {
  every edition in editions {
    every passage in edition.passages { seen.has((edition.work, passage.page)) }
  }
}

// Whether no two editions of a work have a passage on the same page.
pub fn references_are_exclusive(catalog: Catalog) -> Bool {
  claim if result { share_no_page(catalog.editions) }

  editions = catalog.editions
  var seen = Set<(Int, Int)>()
  for id, edition in editions {
    invariant has_seen(seen, editions[..id]) and share_no_page(editions[..id])

    for at, passage in edition.passages {
      invariant has_seen(seen, editions[..id])
      invariant every other in editions[..id] {
        avoids(other, edition.work, edition.passages[..at])
      }

      if seen.has((edition.work, passage.page)) { return false }
      seen.add((edition.work, passage.page))
    }
  }

  true
}

// The pages from the clue to one that has no footnote. It's none if a footnote on the way leads
// nowhere, to two places, or to a book that isn't older.
pub fn follow(catalog: Frozen<Catalog>, clue: Clue) -> List<Link>? {
  var chain = List<Link>(), footnote = clue.footnote, year = Int.max_value()
  loop {
    link = try look_up(catalog, clue.topic, footnote)
    edition = catalog.editions[link.edition]
    if edition.imprint.year >= year { return none }

    year = edition.imprint.year
    chain.push(link)
    footnote = edition.passage_on(link.page)?.footnote else return chain
  }
}

// Tries every page that the footnote could mean, for the only one that has the quotation.
fn look_up(catalog: Frozen<Catalog>, topic: Str, footnote: Footnote) -> Link? {
  var tries = List<Link>()
  for id in editions_meant(catalog, footnote) {
    for page in footnote.possible_pages() { tries.push(Link { edition: id, page }) }
  }

  if tries.size > max_pages_to_try { return none }
  [found] = tries.filter(
    link => catalog.editions[link.edition].passage_on(link.page)?.topic == topic
  ) else return none
  found
}

// Searches as README.md tells players to: for the footnote as it's printed, less its page and its
// gaps. If that finds nothing the name may be misspelled, so it's left out too.
fn editions_meant(catalog: Frozen<Catalog>, footnote: Footnote) -> List<Int> {
  printed = footnote.printed()
  citation = printed.cut_text(", p. ").0.replace("op. cit.", "").replace("n.p., n.d.", "")
  var ids = search_for(catalog, citation)
  if ids.is_empty() {
    ids = search_for(catalog, citation.trim_prefix(footnote.surname))
  }

  ids.filter(id => footnote.could_mean(catalog.editions[id]))
}

// The editions on the first page of results.
fn search_for(catalog: Frozen<Catalog>, text: Str) -> List<Int> {
  q = Phrase.of(text) else return []
  search.find(Listing(catalog), Wanted { q }).editions.map(record => record.id)
}

fn ends_at_first_appearance(catalog: Catalog) -> Bool {
  source = catalog.chain.last() else return false
  year = catalog.editions[source.edition].imprint.year
  as_old = catalog.editions.count(edition => {
    edition.imprint.year <= year and edition.passages.any(it => it.topic == catalog.clue.topic)
  })

  as_old == 1
}
