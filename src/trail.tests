// The checks have to refuse a spoiled catalog, since an invented one always passes them.
import ./invention

// Spoils a catalog, given the third link of its chain and the place of that link's passage.
fn spoiled(spoil: fn(edit Catalog, Link, Int)) -> Catalog {
  var catalog = invention.invent(7)
  link = catalog.chain[2]
  at = catalog.editions[link.edition].passages.find_where(it => it.page == link.page)
  spoil(edit catalog, link, at else panic("a link has its passage"))
  catalog
}

test "a hunt with a broken trail isn't solvable" {
  expect is_solvable(spoiled((_, _, _) => {}))
  expect not is_solvable(
    spoiled((it, link, at) => it.editions[link.edition].passages[at].page += 10)
  )
  expect not is_solvable(
    spoiled((it, link, at) => it.editions[link.edition].passages[at].footnote = none)
  )
  expect not is_solvable(spoiled((it, link, _) => it.editions[link.edition].copies = []))
  expect not is_solvable(spoiled((it, link, _) => it.editions[link.edition].page_count = 9))
  expect not is_solvable(spoiled((it, _, _) => it.chain.truncate(6)))
}

test "a trail that goes round in a circle isn't solvable" {
  expect not is_solvable(spoiled((it, link, at) => {
    it.editions[link.edition].passages[at].footnote = it.clue.footnote
  }))
}

test "a footnote that leads to two books isn't solvable" {
  expect not is_solvable(spoiled((it, link, _) => it.editions.push(it.editions[link.edition])))
}

test "a chain has to end at the oldest printing" {
  expect not is_solvable(spoiled((it, link, _) => {
    var older = it.editions[link.edition]
    older.author.surname = "Elder"
    older.imprint.year = 1500
    it.editions.push(older)
  }))
}

test "two editions of a work can't have a passage on the same page" {
  expect not references_are_exclusive(spoiled((it, link, _) => {
    it.editions.push(it.editions[link.edition])
  }))
}
