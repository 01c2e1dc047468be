// The routes that search a hunt's catalog. They show a book's record, and nothing that's in it.
import error
import json { Json }
import server/http { Request, SignedIn }
import server/verbs { Verbs }
import ./listing { Listing, Record }
import ./state { database }

pub fn add_routes(edit router: http.Router<Text>) {
  router.read("GET /hunts/:hunt/editions", search)
  router.read("GET /hunts/:hunt/editions/:edition", show)
}

pub type Phrase = Text where it.size <= 500
pub type Limit = Int where 1 <= it <= 500
pub data Wanted is http.Query { q: Phrase = "", from: Size = 0, limit: Limit = 50 }
pub data Found is Json { editions: List<Record>, next: Int? }

fn search(_: SignedIn<Text>, request: Request, hunt: Str, wanted: Wanted) -> Found {
  database.read(request, state => find(state.listing(hunt), wanted))
}

pub fn find(listing: Listing, wanted: Wanted) -> Found {
  phrase = punctuation_to_spaces(wanted.q).lower_ascii()
  words = phrase.words().list()
  var editions = List<Record>()
  for id in wanted.from..listing.size() {
    if not listing.matches(id, words) { continue }
    if editions.size == wanted.limit { return Found { editions, next: id } }
    editions.push(listing.record(id) else panic("each id has a record"))
  }

  Found { editions, next: none }
}

fn punctuation_to_spaces(phrase: Str) -> Text {
  var spaced = ""
  for char in phrase.chars {
    spaced.push_char(if is_punctuation(char) { ' ' } else { char })
  }

  spaced
}

// All of ASCII's marks, and the curly quotes.
fn is_punctuation(char: Char) -> Bool {
  char is '!'..='/' | ':'..='@' | '['..='`' | '{'..='~' | '‘' | '’' | '“' | '”'
}

fn show(_: SignedIn<Text>, request: Request, hunt: Str, edition: Int) -> Record {
  database.read(request, state => error.found(state.listing(hunt).record(edition)))
}
