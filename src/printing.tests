import ./invention

test "a quotation is printed on its own page, and on no other" {
  catalog = invention.invent(3)
  link = catalog.chain[each(0, 6)]
  edition = catalog.editions[link.edition]
  for number in 1..=edition.page_count {
    printed = page(edition, number)
    expect (printed.crib else printed.text).contains(catalog.clue.topic) == (number == link.page)
  }

  expect (page(edition, link.page).footnote is none) == (link == catalog.chain[6])
}

test "a page reads the same each time, and has a crib only in a translation" {
  for edition in invention.invent(3).editions[..20] {
    first = page(edition, 1)
    expect first == page(edition, 1) and first.text != page(edition, 2).text
    expect (first.crib is none) == (edition.translation is none) and first.crib != first.text
  }
}
