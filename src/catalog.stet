// A hunt's books. Nothing here is Json, so a route can't send more of one than it means to.
import ./branches { Branch }
import ./languages { Language }

pub data Author { given_name: Text, surname: Text }
pub data Imprint { place: Text, year: Int }
pub data Translation { language: Language, translator: Author, original_title: Text }

pub data Edition {
  work: Int,  // The editions and translations of one work share this.
  author: Author,
  title: Text,
  imprint: Imprint,
  translation: Translation? = none,
  page_count: Int,
  copies: List<Branch>,
}

// An edition's id is its place in this list, which is in order of author, work and year.
pub data Catalog { editions: List<Edition> }

pub fn Author.full_name(self) -> Text { "{@given_name} {@surname}" }

pub fn Edition.language(self) -> Language { @translation?.language else :english }

pub fn Edition.original_title(self) -> Text { @translation?.original_title else @title }

// Whether each of these lower-case words is somewhere in the edition's record.
pub fn Edition.matches(self, words: [Str]) -> Bool {
  var record = "{@author.full_name()} {@title} {@imprint.place} {@imprint.year} {@language().name}"
  if @translation is some(translation) {
    record.add(" {translation.original_title} {translation.translator.full_name()}")
  }

  lowered = record.lower_ascii()
  words.all(word => lowered.contains(word))
}
