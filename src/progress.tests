import random
import server/scenarios { day, move_clock }
import ./catalog { Link }
import ./scenes {
  Game, TestPlayer, organizer, secret_chain, stray_page, with_server, with_small_hunt,
}

with scenarios

test "a team's links stop at the first gap, and it's waiting only for what would fill it" {
  with_small_hunt(game => {
    (ann, chain) = (game.add_team("ann"), secret_chain())
    ann.request_pages([chain[0], chain[1], chain[3]])
    move_clock(day * 2 - 1m)
    expect game.progress() == ["Team ann: 0 waiting"]

    move_clock(1m)
    book = chain[2].edition
    ann.request_pages([stray_page(chain), Link { edition: book, page: 1 }, chain[5]])
    expect game.progress() == ["Team ann: 2 searching"]
    expect ann.borrow(book).status() == 201 and game.progress() == ["Team ann: 2 waiting"]
    expect ann.give_back(book).status() == 204 and game.progress() == ["Team ann: 2 searching"]

    move_clock(day * 5)
    expect game.progress() == ["Team ann: 2 searching"]
    expect ann.borrow(book).text_at("status") == "in_transit"
    while ann.get("/loans").text_at("loans.0.status") == "in_transit" {
      expect game.progress() == ["Team ann: 2 waiting"]
      move_clock(day)
    }

    expect game.progress() == ["Team ann: 4 searching"]
    move_clock(day * 7)
    expect ann.get("/loans").int_at("loans.size") == 0
    expect game.progress() == ["Team ann: 4 searching"]
  })
}

test "the progress lists the fewest links first, then by name, and stays as day 30 ended" {
  with_small_hunt(game => {
    chain = secret_chain()
    [ed, di, cy, bo, al] =
      ["ed", "di", "cy", "bo", "al"].map(name => game.add_team(name)) else panic("there are five")
    for team in [al, bo] { team.request_pages(chain) }

    move_clock(day * 27)
    expect al.submit(chain).json_at("correct") == "true"
    cy.request_pages(chain[..1])
    expect di.borrow(chain[0].edition).status() == 201
    move_clock(day)
    ed.request_pages(chain[..1])

    move_clock(day)
    on_day_30 = game.progress()
    expect on_day_30 == [
      "Team di: 0 waiting",
      "Team ed: 0 waiting",
      "Team cy: 1 searching",
      "Team al: 7 solved",
      "Team bo: 7 unsubmitted",
    ]

    move_clock(day * 20)
    expect game.with_new_session().progress() == on_day_30
  })
}

test "only an organizer who isn't playing sees the progress, until the solution is published" {
  with_server(() => {
    game = Game.create_upcoming(organizer())
    (olga, path, ann) = (game.olga, "{game.path}/progress", game.add_team("ann"))
    shown = `{"teams":[{"team":"Team ann","links":0,"status":"searching"}]}`
    expect olga.get(path).body == shown and olga.get("/hunts/nothing/progress").status() == 404

    team_id = ann.team_id()
    _ = game.add_player(team_id, "olga")
    other_hunt = Game.create_upcoming(olga)
    expect olga.get("{other_hunt.path}/progress").body == `{"teams":[]}`
    _ = game.remove_player(team_id, "olga")
    expect olga.get(path).body == shown

    // The hunt is upcoming, then running, and then over.
    _ = game.add_player(team_id, "olga")
    for _ in 0..3 {
      expect olga.get(path).status() == 403 and olga.get(path).text_at("error") == "playing"
      expect ann.get("/progress").status() == 403
      move_clock(1h)
    }

    expect olga.post("{game.path}/solution", "").status() == 204
    expect olga.get(path).body == shown and ann.get("/progress").status() == 403
  })
}

// A team's row, worked out from its own lists. `reached` keeps the links that they've ever shown.
fn expected_row(
  name: Str,
  player: TestPlayer,
  chain: [Link],
  edit reached: Set<Link>,
) -> (Int, Text) {
  var coming = Set<Link>()
  (pages, loans) = (player.get("/photocopies"), player.get("/loans"))
  for at in 0..pages.int_at("photocopies.size") {
    row = "photocopies.{at}"
    link = Link { edition: pages.int_at("{row}.edition"), page: pages.int_at("{row}.page") }
    if pages.text_at("{row}.status") == "delivered" { reached.add(link) } else { coming.add(link) }
  }

  for at in 0..loans.int_at("loans.size") {
    for link in chain.filter(it => it.edition == loans.int_at("loans.{at}.edition")) {
      is_in_hand = loans.text_at("loans.{at}.status") == "in_hand"
      if is_in_hand { reached.add(link) } else { coming.add(link) }
    }
  }

  links =
    chain.find_where(link => not reached.has(link)) else return (7, "Team {name}: 7 unsubmitted")
  (links, "Team {name}: {links} {if coming.has(chain[links]) { "waiting" } else { "searching" }}")
}

test "whatever rivals request and cancel, the progress agrees with their own lists" (seed: i128) {
  set_time_limit(120s)
  with_small_hunt(game => {
    (chain, names) = (secret_chain(), ["ann", "bo", "cy"])
    teams = names.map(name => game.add_team(name))
    var rng = random.new(seed), reached = List.filled(3, Set<Link>()), rows = List<(Int, Text)>()
    for today in 1..=30 {
      if today > 1 { move_clock(day) }
      rows.clear()
      for at, team in teams {
        // Look first, since the team may return a book that has just arrived.
        links = expected_row(names[at], team, chain, edit reached[at]).0
        link = chain[(links + rng.below(3)) % 7]
        _ = match rng.below(6) {
          0 => team.request_page(link.edition, link.page + rng.below(2))
          1 | 2 | 3 => team.borrow(link.edition)
          else => team.give_back(link.edition)
        }

        rows.push(expected_row(names[at], team, chain, edit reached[at]))
      }

      expect game.progress() == rows.sorted().map(row => row.1)
    }

    move_clock(day * 7)
    expect game.with_new_session().progress() == rows.sorted().map(row => row.1)
  })
}
