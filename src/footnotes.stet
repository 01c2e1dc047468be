// Footnotes as they're printed, and the ways in which they get garbled.
import ./catalog { Edition, Imprint }

// A smudged page number has lost its last digit.
pub type PageMark = legible(Int) | smudged(tens: Int)

// This holds only what a reader can see, and not the edition that was meant.
pub data Footnote { surname: Text, title: Text?, imprint: Imprint?, page: PageMark }

pub type Damage = intact | author_misspelled | title_lost | imprint_lost | page_smudged

pub fn cite(edition: Edition, page: Size, damage: Damage) -> Footnote {
  surname = edition.author.surname
  Footnote {
    surname: if damage is :author_misspelled { misspell(surname) } else { surname },
    title: if damage is :title_lost { none } else { edition.title },
    imprint: if damage is :imprint_lost { none } else { edition.imprint },
    page: if damage is :page_smudged { :smudged(page / 10) } else { :legible(page) },
  }
}

// Swaps two letters near the end, so that the start can still be searched for.
fn misspell(surname: Str) -> Text {
  var letters = copy surname.bytes
  letters.swap(letters.size - 3, letters.size - 2)
  letters.into_text() else panic("a surname is ASCII")
}

// Whether a reader who has only the catalog could take this to mean that edition.
pub fn Footnote.could_mean(self, edition: Edition) -> Bool {
  (@title is none or @title == edition.title)
    and (@imprint is none or @imprint == edition.imprint)
    and @surname.bytes.sorted() == edition.author.surname.bytes.sorted()
}

pub fn Footnote.possible_pages(self) -> List<Int> {
  match @page {
    :legible(page) => [page]
    :smudged(tens) => List.filled_by(10, digit => tens * 10 + digit)
  }
}

pub fn Footnote.printed(self) -> Text {
  imprint = @imprint.map(it => "{it.place}, {it.year}") else "n.p., n.d."
  page = match @page {
    :legible(number) => "{number}"
    :smudged(tens) => "{tens}?"
  }

  "{@surname}, {@title else "op. cit."} ({imprint}), p. {page}."
}
