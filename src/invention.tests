test "each work has an English first edition, later ones, and copies of them all" (seed: i128) {
  editions = invent(seed).editions
  expect editions.all(edition => not edition.copies.is_empty())
  expect editions.any(edition => edition.translation is not none)

  works = editions.group_by(edition => edition.work)
  expect works.size == 112
  for _, work in works {
    expect work.size >= 2 and work[0].translation is none
    expect work.all(edition => edition.original_title() == work[0].title)
    for at in 1..work.size { expect work[at - 1].imprint.year < work[at].imprint.year }
  }
}

test "a seed repeats its catalog, and another seed doesn't" {
  expect invent(1) == invent(1) and invent(1) != invent(2)
}
