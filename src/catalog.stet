// A hunt's books. An edition isn't Json, so a route can't send more of one than it means to.
import json { Json }
import ./branches { Branch }
import ./footnotes { Footnote }
import ./languages { Language }

pub data Author { given_name: Text, surname: Text }
pub data Imprint { place: Text, year: Int }
pub data Translation { language: Language, translator: Author, original_title: Text }

// A quotation where a book prints it. Without a footnote, the book passes it off as its own.
pub data Passage { page: Int, topic: Text, wording: Text, footnote: Footnote? }

pub data Edition {
  work: Int,  // The editions and translations of one work share this.
  author: Author,
  title: Text,
  subject: Text,
  imprint: Imprint,
  translation: Translation? = none,
  page_count: Int,
  copies: List<Branch>,
  passages: List<Passage> = [],
}

// One page of one edition. An edition's id is its place in the catalog's list.
pub data Link is Json { edition: Int, page: Int }

// The quotation as it's famous today, and where it's said to come from.
pub data Clue { topic: Text, wording: Text, footnote: Footnote }

pub data Catalog {
  editions: List<Edition>,  // In order of author, work and year, so an id gives nothing away.
  clue: Clue,
  chain: List<Link>,  // The answer, from the page that the clue cites to the first appearance.
}

pub fn Catalog.has_page(self, link: Link) -> Bool {
  @editions.get(link.edition) is some(edition) and edition.has_page(link.page)
}

// A reference to that page as a footnote would print it, with nothing garbled.
pub fn Catalog.citation(self, link: Link) -> Text {
  footnotes.cite(@editions[link.edition], link.page, :intact).printed()
}

pub fn Author.full_name(self) -> Text { "{@given_name} {@surname}" }

pub fn Edition.language(self) -> Language { @translation?.language else :english }

pub fn Edition.original_title(self) -> Text { @translation?.original_title else @title }

pub fn Edition.has_page(self, page: Int) -> Bool { 1 <= page <= @page_count }

// Whether that page can be photocopied, and the book borrowed.
pub fn Edition.can_supply(self, page: Int) -> Bool { @has_page(page) and not @copies.is_empty() }

pub fn Edition.passage_on(self, page: Int) -> Passage? {
  @passages.first_where(it => it.page == page)
}

// Whether each of these lower-case words is somewhere in the edition's record.
pub fn Edition.matches(self, words: [Str]) -> Bool {
  var record = "{@author.full_name()} {@title} {@imprint.place} {@imprint.year} {@language().name}"
  if @translation is some(translation) {
    record.add(" {translation.original_title} {translation.translator.full_name()}")
  }

  lowered = record.lower_ascii()
  words.all(word => lowered.contains(word))
}
