// The routes that search a hunt's catalog. They show a book's record, and nothing that's in it.
import error
import json { Json }
import server/http { Request, SignedIn }
import server/verbs { Verbs }
import ./branches { Branch }
import ./catalog { Catalog, Edition }
import ./languages { Language }
import ./state { database }

pub fn add_routes(edit router: http.Router<Text>) {
  router.read("GET /hunts/:hunt/editions", search)
  router.read("GET /hunts/:hunt/editions/:edition", show)
}

data Record is Json {
  id: Int,
  author: Text,
  title: Text,
  place: Text,
  year: Int,
  language: Language,
  translator: Text?,
  original_title: Text?,
  pages: Int,
  copies: List<Branch>,
}

fn record(id: Int, edition: Edition) -> Record {
  Record {
    id,
    author: edition.author.full_name(),
    title: edition.title,
    place: edition.imprint.place,
    year: edition.imprint.year,
    language: edition.language(),
    translator: edition.translation.map(it => it.translator.full_name()),
    original_title: edition.translation?.original_title,
    pages: edition.page_count,
    copies: edition.copies,
  }
}

type Phrase = Text where it.size <= 500
type Limit = Int where 1 <= it <= 500
data Wanted is http.Query { q: Phrase = "", from: Size = 0, limit: Limit = 50 }
data Found is Json { editions: List<Record>, next: Int? }

fn search(_: SignedIn<Text>, request: Request, hunt: Str, wanted: Wanted) -> Found {
  database.read(request, state => find(state.catalog(hunt), wanted))
}

fn find(catalog: Catalog, wanted: Wanted) -> Found {
  phrase = punctuation_to_spaces(wanted.q).lower_ascii()
  words = phrase.words().list()
  var editions = List<Record>()
  for id, edition in catalog.editions {
    if id < wanted.from or not edition.matches(words) { continue }
    if editions.size == wanted.limit { return Found { editions, next: id } }
    editions.push(record(id, edition))
  }

  Found { editions, next: none }
}

fn punctuation_to_spaces(phrase: Str) -> Text {
  var spaced = ""
  for char in phrase.chars {
    spaced.push_char(if is_punctuation(char) { ' ' } else { char })
  }

  spaced
}

// All of ASCII's marks, and the curly quotes.
fn is_punctuation(char: Char) -> Bool {
  char is '!'..='/' | ':'..='@' | '['..='`' | '{'..='~' | '‘' | '’' | '“' | '”'
}

fn show(_: SignedIn<Text>, request: Request, hunt: Str, edition: Int) -> Record {
  database.read(request, state => {
    record(edition, error.found(state.catalog(hunt).editions.get(edition)))
  })
}
