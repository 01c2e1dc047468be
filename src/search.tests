import server/scenarios { kill, start }
import ./footnotes
import ./invention
import ./scenes { TestPlayer, with_hunt }

with scenarios

test "a search finds the editions that have all of its words, in any case" {
  with_hunt(game => {
    ann = game.add_team("ann")
    known = ann.get("/editions/7")
    phrase =
      "{known.text_at("title").upper_ascii()} {known.text_at("author")} {known.int_at("year")}"
    found = ann.get("/editions?q={phrase.percent_encode()}")
    expect found.int_at("editions.size") == 1 and found.json_at("editions.0") == known.body
    expect ann.get("/editions?q={phrase.percent_encode()}+xyzzy").int_at("editions.size") == 0
    expect ann.get("/editions/-1").status() == 404 and ann.get("/editions/9999").status() == 404
  })
}

test "a translation is found by its original's title" {
  with_hunt(game => {
    ann = game.add_team("ann")
    veldish = ann.get("/editions?q=veldish")
    title = veldish.text_at("editions.0.original_title")
    expect ann.get("/editions?q={title.percent_encode()}")
      .contains(veldish.text_at("editions.0.title"))
  })
}

test "the catalog comes in pages, and is the same after a crash" {
  with_hunt(game => {
    ann = game.add_team("ann")
    expect ann.get("/editions?limit=20").int_at("next") == 20
    expect ann.get("/editions?from=20").int_at("editions.0.id") == 20

    everything = ann.get("/editions?limit=500").body
    kill()
    start([])
    expect ann.get("/editions?limit=500").body == everything
  })
}

fn search_for(player: TestPlayer, phrase: Str, paging: Str = "") -> Found {
  json.decode<Found>(player.get("/editions?q={phrase.percent_encode()}{paging}").body)
}

// A printed footnote's author, title and imprint.
fn without_page(footnote: Str) -> Text { footnote.cut_text(", p. ").0 }

// The edition that the clue cites, picked out of the whole catalog.
fn cited_by_clue(player: TestPlayer) -> Record {
  footnote = player.get("/clue").text_at("footnote")
  [cited] = search_for(player, "", "&limit=500").editions
      .filter(it => footnote.contains(", {it.title} ({it.place}, {it.year})"))
    else panic("the clue doesn't cite just one edition")
  cited
}

test "the clue's citation finds its edition, so long as the page is left out" {
  with_hunt(game => {
    ann = game.add_team("ann")
    cited = cited_by_clue(ann)
    citation = without_page(ann.get("/clue").text_at("footnote"))
    expect search_for(ann, citation).editions == [cited]
    expect search_for(ann, citation.cut_text(" (").0).editions.has(cited)
    expect search_for(ann, "{citation}, p. 298.").editions.is_empty()
  })
}

test "an author can be searched for with the surname first" {
  with_hunt(game => {
    ann = game.add_team("ann")
    author = cited_by_clue(ann).author
    (given_name, some(surname)) = author.cut(' ') else panic("there's no surname")
    found = search_for(ann, author)
    for edition in search_for(ann, "", "&limit=500").editions {
      if edition.author == author { expect found.editions.has(edition) }
    }

    expect search_for(ann, "{surname}, {given_name}") == found
    expect search_for(ann, "{surname},{given_name}") == found
    expect search_for(ann, "{surname}, xyzzy").editions.is_empty()
    expect search_for(ann, "{surname}é").editions.is_empty()

    first = search_for(ann, surname, "&limit=1")
    expect first.editions.size == 1 and first.next is not none
    expect search_for(ann, "{surname},", "&limit=1") == first
  })
}

test "quotation marks around a title change nothing" {
  with_hunt(game => {
    ann = game.add_team("ann")
    cited = cited_by_clue(ann)
    found = search_for(ann, cited.title)
    expect found.editions.has(cited)
    expect search_for(ann, "\"{cited.title}\"") == found
    expect search_for(ann, "“{cited.title}”") == found

    backward = cited.title.words().list().reversed().join(" ")
    expect search_for(ann, "\"{backward}\"") == found
  })
}

test "a search with no words lists the whole catalog" {
  with_hunt(game => {
    ann = game.add_team("ann")
    found = search_for(ann, "(),.?")
    expect found.editions.size == 50 and found.next == 50
    expect found == search_for(ann, "")
  })
}

test "punctuation counts toward a search's 500 bytes" {
  with_hunt(game => {
    ann = game.add_team("ann")
    longest = ("“".repeat(166) + ",,").percent_encode()
    expect ann.get("/editions?q={longest}").status() == 200
    expect ann.get("/editions?q={longest}.").status() == 400
  })
}

test "an ungarbled footnote finds the edition that it cites, and no other of that work" (
  seed: i128,
  picks: List<u16>,
) {
  catalog = invention.invent(seed)
  for pick in picks {
    id = Int(pick) % catalog.editions.size
    cited = catalog.editions[id]
    citation = without_page(footnotes.cite(cited, 10, :intact).printed())
    found = find(Listing(catalog), Wanted { q: citation }).editions.map(it => it.id)
    expect found.filter(other => catalog.editions[other].work == cited.work) == [id]
  }
}

const marks: List<Char> = "!\"#$%&'()*+,-./:;<=>?@[\\]^_`\{|}~‘’“”".char_list()

// Every catalog has these, and many records have several, so that a search of them finds something.
const fragments: List<Text> = ["", "of", "The", "1", "8", "ENG", "lish", "on", "a", "er"]

// Each pair picks a fragment, and the mark that follows it.
type Pieces = List<(u8, u8)> where it.size <= 6

test "punctuation gives the same reply as spaces in its place" (
  seed: i128,
  pieces: Pieces,
  from: u8,
  limit: Limit,
) {
  var punctuated = "", spaced = ""
  for (fragment, mark) in pieces {
    word = fragments[Int(fragment) % fragments.size]
    punctuated.add("{word}{marks[Int(mark) % marks.size]}")
    spaced.add("{word} ")
  }

  listing = Listing(invention.invent(seed))
  expect find(listing, Wanted { q: punctuated, from, limit })
    == find(listing, Wanted { q: spaced, from, limit })
}

test "white space and the 36 marks separate words, and other characters don't" {
  with_hunt(game => {
    ann = game.add_team("ann")
    cited = cited_by_clue(ann)
    ascii = List.filled_by(128, code => Char(u8(code)))
    for char in ascii + "‘’“”é–—…«»„‚".char_list() {
      phrase = " {cited.title} {cited.year} ".replace(" ", "{char}")
      separates = marks.has(char) or " \t\n\r\u{c}".contains("{char}")
      expect search_for(ann, phrase).editions == if separates { [cited] } else { [] }
    }
  })
}
