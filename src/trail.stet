// Checks an invented catalog by following its clue as a team would. It knows nothing of how the
// catalog was made, and reads only what's printed.
import ./branches { photocopy_days }
import ./calendar { last_day }
import ./catalog { Catalog, Clue, Edition, Link }
import ./footnotes { Footnote }

// No footnote is so garbled that it takes more pages than this to settle.
const max_pages_to_try = 10

pub fn is_solvable(catalog: Catalog) -> Bool {
  follow(catalog.editions, catalog.clue) == some(catalog.chain)
    and ends_at_first_appearance(catalog)
    and catalog.chain.size * photocopy_days <= last_day / 2
    and catalog.chain.all(link => catalog.editions[link.edition].can_supply(link.page))
}

// Whether no two editions of a work have a passage on the same page.
pub fn references_are_exclusive(catalog: Catalog) -> Bool {
  var seen = Set<(Int, Int)>()
  for edition in catalog.editions {
    for passage in edition.passages {
      if seen.has((edition.work, passage.page)) { return false }
      seen.add((edition.work, passage.page))
    }
  }

  true
}

// The pages from the clue to one that has no footnote. It's none if a footnote on the way leads
// nowhere, to two places, or to a book that isn't older.
pub fn follow(editions: [Edition], clue: Clue) -> List<Link>? {
  var chain = List<Link>(), footnote = clue.footnote, year = Int.max_value()
  loop {
    link = try look_up(editions, clue.topic, footnote)
    edition = editions[link.edition]
    if edition.imprint.year >= year { return none }

    year = edition.imprint.year
    chain.push(link)
    footnote = edition.passage_on(link.page)?.footnote else return chain
  }
}

// Tries every page that the footnote could mean, for the only one that has the quotation.
fn look_up(editions: [Edition], topic: Str, footnote: Footnote) -> Link? {
  var tries = List<Link>()
  for id, edition in editions {
    if not footnote.could_mean(edition) { continue }
    for page in footnote.possible_pages() { tries.push(Link { edition: id, page }) }
  }

  if tries.size > max_pages_to_try { return none }
  [found] = tries.filter(link => editions[link.edition].passage_on(link.page)?.topic == topic)
    else return none
  found
}

fn ends_at_first_appearance(catalog: Catalog) -> Bool {
  source = catalog.chain.last() else return false
  year = catalog.editions[source.edition].imprint.year
  as_old = catalog.editions.count(edition => {
    edition.imprint.year <= year and edition.passages.any(it => it.topic == catalog.clue.topic)
  })

  as_old == 1
}
