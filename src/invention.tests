test "each work has an English first edition, later ones, and copies of them all" (seed: i128) {
  editions = invent(seed).editions
  expect editions.all(edition => not edition.copies.is_empty())
  expect editions.any(edition => edition.translation is not none)

  works = editions.group_by(edition => edition.work)
  expect works.size == 112
  for _, work in works {
    expect work.size >= 2 and work[0].translation is none
    expect work.all(edition => edition.original_title() == work[0].title)
    for at in 1..work.size { expect work[at - 1].imprint.year < work[at].imprint.year }
  }
}

test "a seed repeats its catalog, and another seed doesn't" {
  expect invent(1) == invent(1) and invent(1) != invent(2)
}

test "footnotes off the chain also lead on to older books, and to an end" (seed: i128) {
  catalog = invent(seed)
  editions = catalog.editions
  for id in 0..editions.size by 20 {
    for passage in editions[id].passages {
      footnote = passage.footnote else continue
      clue = Clue { topic: passage.topic, wording: passage.wording, footnote }
      chain = trail.follow(catalog, clue) else panic("a footnote leads nowhere")
      expect editions[chain[0].edition].imprint.year < editions[id].imprint.year
    }
  }
}

test "no other edition has a chain's passage on the page that's cited" (seed: i128) {
  Catalog { editions, clue, chain } = invent(seed)
  expect chain.size == 7
  for link in chain {
    for id, edition in editions {
      if edition.work != editions[link.edition].work { continue }
      expect edition.passages.any(passage => passage.topic == clue.topic)
      expect (edition.passage_on(link.page) is not none) == (id == link.edition)
    }
  }
}

test "a hunt of any scale has seven eras of works, and a link in each" (seed: i128, scale: Scale) {
  Catalog { editions, chain, .. } = invent(seed, scale)
  expect editions.group_by(edition => edition.work).size == 7 * scale
  expect chain.map(link => editions[link.edition].work / scale) == [6, 5, 4, 3, 2, 1, 0]
}

// Otherwise a fault that spoiled most draws would go unnoticed, since they're drawn again.
test "a seed's first draw can be played" (seed: i128, scale: Scale) {
  var rng = random.new(seed)
  expect Frozen.of(draw(edit rng, scale)) == invent(seed, scale)
}

test "a draw that fails a check is thrown away for the next" {
  good: Catalog = invent(1, 1)
  var unsolvable = copy good, shares_a_page = copy good
  unsolvable.chain.truncate(6)
  edit passages = shares_a_page.editions[0].passages
  passages.push(passages[0])

  var draws = List.filled(max_draws - 1, each(unsolvable, shares_a_page))
  draws.insert(0, good)
  expect first_playable(() => draws.pop() else panic("there are no more draws")) == Frozen.of(good)
}
