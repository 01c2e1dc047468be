// Plays whole hunts as a trainee would, from the text of the replies and nothing else.
import json { Json }
import server/scenarios { Reply, day, move_clock }
import ./catalog { Link }
import ./scenes { Game, TestPlayer, organizer, with_hunt, with_server }

with scenarios

data Record is Json { id: Int, title: Text }
data Found is Json { editions: List<Record> }
data Page is Json { text: Text, crib: Text?, footnote: Text? }
data Entry is Json { topic: Text, page: Int }
data Index is Json { entries: List<Entry> }

// Every page that a footnote such as "Ashbruy, op. cit. (Varne, 1801), p. 14?." might mean.
fn places_to_look(player: TestPlayer, footnote: Str) -> List<Link> {
  (surname, some(rest)) = footnote.cut_text(", ") else panic("there's no author")
  (title, some(details)) = rest.cut_text(" (") else panic("there's no imprint")
  (imprint, some(page)) = details.trim_suffix(".").cut_text("), p. ") else panic("there's no page")

  // A name may be misspelled, so it's used only if there's no title.
  book = if title == "op. cit." { surname } else { title }
  phrase = "{book} ({imprint.replace("n.p., n.d.", "")})"
  found = json.decode<Found>(player.get("/editions?q={phrase.percent_encode()}").body).editions
  editions = found.filter(it => title == "op. cit." or it.title == title)
  pages = Set.of(List.filled_by(10, digit => page.replace("?", "{digit}"))).keys()
  editions.flat_map(it => pages.filter_map(text => Link {
    edition: it.id,
    page: try text.to_int(),
  }))
}

fn wait_for_van(arrival: fn() -> Reply) -> Reply {
  for _ in 0..6 {
    reply = arrival()
    if reply.status() == 200 { return reply }
    move_clock(day)
  }

  panic("the van never came")
}

// Photocopies each of those pages, and returns the one that has the quotation.
fn photocopy(player: TestPlayer, places: [Link], topic: Str) -> Link {
  sent = places.filter(link => player.request_page(link.edition, link.page).status() == 201)
  [found] = sent.filter(
    link => wait_for_van(() => player.read_page(link.edition, link.page)).contains(topic)
  ) else panic("the footnote doesn't lead to just one page")
  found
}

fn borrow(player: TestPlayer, edition: Int, topic: Str) -> Link {
  expect player.borrow(edition).status() == 201
  index = json.decode<Index>(wait_for_van(() => player.get("/editions/{edition}/index")).body)
  entry = index.entries.first_where(it => it.topic == topic) else panic("it isn't in the index")
  Link { edition, page: entry.page }
}

fn trace_quotation(player: TestPlayer, borrows: Bool) -> List<Link> {
  clue = player.get("/clue")
  topic = "{clue.text_at("quotation").cut(' ').0}"
  var chain = List<Link>(), footnote = clue.text_at("footnote")
  loop {
    places = places_to_look(player, footnote)
    link = if borrows and footnote.contains("?") {
      borrow(player, places[0].edition, topic)
    } else {
      photocopy(player, places, topic)
    }

    chain.push(link)
    footnote =
      json.decode<Page>(player.read_page(link.edition, link.page).body).footnote else return chain
  }
}

type Logins = Int where 0 <= it <= 15

// Logins use up random numbers, so each count of them leads to another catalog.
test "a team can follow a hunt to its source" (borrows: Bool, logins: Logins) {
  set_time_limit(120s)
  with_server(() => {
    for _ in 0..logins { _ = organizer() }
    ann = Game.create(organizer()).add_team("ann")
    chain = trace_quotation(ann, borrows)
    expect ann.submit(chain).json_at("correct") == "true"
    expect ann.get("/standings").int_at("standings.0.solved_on_day")
      <= if borrows { 21 } else { 15 }
  })
}

test "a team that hoards every book in the chain can't stop a rival" {
  with_hunt(game => {
    (ann, bo) = (game.add_team("ann"), game.add_team("bo"))
    chain = trace_quotation(ann, false)
    for link in chain { expect ann.borrow(link.edition).status() == 201 }
    expect trace_quotation(bo, false) == chain
    expect bo.submit(chain).json_at("correct") == "true"
  })
}

test "a chain through another edition is wrong, and finishing returns a team's books" {
  with_hunt(game => {
    (ann, bo, cy) = (game.add_team("ann"), game.add_team("bo"), game.add_team("cy"))
    chain = trace_quotation(ann, false)

    // The source is a first edition, so the next id is a later edition of the same work.
    var reprint = copy chain
    reprint[6] = borrow(ann, chain[6].edition + 1, ann.get("/clue").text_at("quotation").cut(' ').0)
    expect reprint[6].page != chain[6].page and ann.submit(reprint).json_at("correct") == "false"
    reprint[6].page = chain[6].page
    expect ann.submit(reprint).json_at("correct") == "false"

    // Bo is told the answer, but still has to get its pages.
    expect bo.submit(chain).text_at("error") == "not_received"
    for link in chain { _ = bo.request_page(link.edition, link.page) }

    today = ann.get("").int_at("day")
    expect ann.submit(chain).int_at("points") == today * 3 + ann.requests() + 2 * 10
    expect ann.get("/loans").int_at("loans.size") == 0
    expect ann.submit(chain).text_at("error") == "already_solved"
    expect ann.borrow(0).text_at("error") == "already_solved"
    expect ann.request_page(0, 1).text_at("error") == "already_solved"

    move_clock(day * 2)
    expect bo.submit(chain).json_at("correct") == "true"
    standings = cy.get("/standings")
    expect [0, 1, 2].map(at => standings.text_at("standings.{at}.team"))
      == ["Team bo", "Team ann", "Team cy"]
    expect standings.int_at("standings.1.rank") == 2

    move_clock(day * 30)
    expect organizer().post("{game.path}/solution", "").status() == 204
    solution = scenes.log_in("cy").get("{game.path}/solution")
    expect json.decode<List<Link>>(solution.json_at("chain")) == chain
  })
}
