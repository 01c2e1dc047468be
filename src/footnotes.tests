import ./catalog { Author }

fn edition_of(year: Int) -> Edition {
  Edition {
    work: 0,
    author: Author { given_name: "Ada", surname: "Ashbury" },
    title: "The Book of Fog",
    subject: "Fog",
    imprint: Imprint { place: "Varne", year },
    page_count: 200,
    copies: [:corrin],
  }
}

fn printed_with(damage: Damage) -> Text { cite(edition_of(1801), 143, damage).printed() }

test printed_with {
  :intact            => "Ashbury, The Book of Fog (Varne, 1801), p. 143."
  :author_misspelled => "Ashbruy, The Book of Fog (Varne, 1801), p. 143."
  :title_lost        => "Ashbury, op. cit. (Varne, 1801), p. 143."
  :imprint_lost      => "Ashbury, The Book of Fog (n.p., n.d.), p. 143."
  :page_smudged      => "Ashbury, The Book of Fog (Varne, 1801), p. 14?."
}

test "a garbled footnote can still mean the page that it cites" (page: Size, damage: Damage) {
  footnote = cite(edition_of(1801), page, damage)
  expect footnote.could_mean(edition_of(1801)) and footnote.possible_pages().has(page)
}

test "a footnote can mean another edition only once its imprint is lost" (damage: Damage) {
  expect cite(edition_of(1801), 143, damage).could_mean(edition_of(1820))
    == (damage is :imprint_lost)
}
