// The checks have to refuse a spoiled catalog, since an invented one always passes them.
import ./invention

// Spoils a catalog, given the third link of its chain and the place of that link's passage.
fn spoiled(spoil: fn(edit Catalog, Link, Int)) -> Frozen<Catalog> {
  var catalog: Catalog = invention.invent(7)
  link = catalog.chain[2]
  at = catalog.editions[link.edition].passages.find_where(it => it.page == link.page)
  spoil(edit catalog, link, at else panic("a link has its passage"))
  Frozen.of(catalog)
}

test "a hunt with a broken trail isn't solvable" {
  expect is_solvable(spoiled((_, _, _) => {}))
  expect not is_solvable(
    spoiled((it, link, at) => it.editions[link.edition].passages[at].page += 10)
  )
  expect not is_solvable(
    spoiled((it, link, at) => it.editions[link.edition].passages[at].footnote = none)
  )
  expect not is_solvable(spoiled((it, link, _) => it.editions[link.edition].copies = []))
  expect not is_solvable(spoiled((it, link, _) => it.editions[link.edition].page_count = 9))
  expect not is_solvable(spoiled((it, _, _) => it.chain.truncate(6)))
}

test "a trail that goes round in a circle isn't solvable" {
  expect not is_solvable(spoiled((it, link, at) => {
    it.editions[link.edition].passages[at].footnote = it.clue.footnote
  }))
}

test "a footnote that leads to two books isn't solvable" {
  expect not is_solvable(spoiled((it, link, _) => it.editions.push(it.editions[link.edition])))
}

// The clue names the book correctly, so only the search stands in the way.
fn with_first_title(title: Str) -> Frozen<Catalog> {
  spoiled((it, _, _) => {
    it.editions[it.chain[0].edition].title = title
    it.clue.footnote.title = "{title}"
  })
}

test "a hunt isn't solvable if the search would refuse a footnote" {
  expect is_solvable(with_first_title("Fog ".repeat(100)))
  expect not is_solvable(with_first_title("Fog ".repeat(125)))
}

test "a hunt isn't solvable if the search buries a book under others" {
  expect not is_solvable(spoiled((it, _, _) => {
    for edit edition in it.editions { edition.author.given_name = it.clue.footnote.printed() }
  }))
}

test "a chain has to end at the oldest printing" {
  expect not is_solvable(spoiled((it, link, _) => {
    var older = it.editions[link.edition]
    older.author.surname = "Elder"
    older.imprint.year = 1500
    it.editions.push(older)
  }))
}

test "two editions of a work can't have a passage on the same page" {
  expect not references_are_exclusive(spoiled((it, link, _) => {
    it.editions.push(it.editions[link.edition])
  }))
}
