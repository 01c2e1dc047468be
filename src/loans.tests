import tasks
import server/scenarios { day, kill, move_clock, start }
import ./scenes { Game, TestPlayer, with_hunt, with_small_hunt }

with scenarios

// An edition that has only one copy, and the branch that it's at.
fn rare_book(game: Game) -> (Int, Text) {
  all = game.olga.get("{game.path}/editions")
  id = List
      .filled_by(all.int_at("editions.size"), id => id)
      .first_where(id => all.int_at("editions.{id}.copies.size") == 1)
    else panic("every edition has a second copy")
  (id, all.text_at("editions.{id}.copies.0"))
}

fn status(player: TestPlayer) -> Text { player.get("/loans").text_at("loans.0.status") }

test "a book can be read from when it arrives until it's due, and only by its borrower" {
  with_hunt(game => {
    (book, home) = rare_book(game)
    (ann, bo) = (game.add_team("ann", home), game.add_team("bo", home))
    expect ann.borrow(book).text_at("from") == home

    move_clock(day * 3 - 1m)
    expect status(ann) == "in_transit"
    expect ann.read_page(book, 1).status() == 403
      and ann.get("/editions/{book}/index").status() == 403

    move_clock(1m)
    index = ann.get("/editions/{book}/index")
    expect ann.read_page(book, index.int_at("entries.0.page"))
      .contains(index.text_at("entries.0.topic"))
    expect ann.read_page(book, 0).status() == 404 and ann.read_page(book + 1, 1).status() == 403
    expect bo.read_page(book, 1).status() == 403
      and bo.get("/editions/{book}/index").status() == 403

    move_clock(day * 4)
    expect ann.read_page(book, 1).status() == 403 and ann.get("/loans").int_at("loans.size") == 0
  })
}

test "a waiting rival is sent the book within a week, even if the server was down" {
  with_hunt(game => {
    (book, home) = rare_book(game)
    (ann, bo) = (game.add_team("ann", home), game.add_team("bo", home))
    _ = ann.borrow(book)
    move_clock(day * 3)
    expect ann.post("/loans/{book}/renewal", "").text_at("due").starts_with("2027-03-11")
    expect bo.borrow(book).int_at("teams_ahead") == 1
    expect bo.request_page(book, 1).status() == 201

    move_clock(day * 2)
    expect ann.post("/loans/{book}/renewal", "").text_at("error") == "rival_waiting"
    expect status(bo) == "waiting" and bo.read_page(book, 1).status() == 200

    kill()
    move_clock(day * 8)
    start([])
    expect status(bo) == "in_hand"
    expect bo.get("/loans").text_at("loans.0.arrives").starts_with("2027-03-14")
    expect ann.borrow(book).text_at("status") == "waiting"
  })
}

test "a book that's returned early goes to the next team at once" {
  with_hunt(game => {
    (book, _) = rare_book(game)
    (ann, bo) = (game.add_team("ann"), game.add_team("bo"))
    expect bo.give_back(book).status() == 404 and ann.borrow(9_999).status() == 404
    expect ann.borrow(book).status() == 201 and bo.borrow(book).status() == 201
    expect ann.borrow(book).text_at("error") == "already_requested"

    expect ann.give_back(book).status() == 204
    expect status(bo) == "in_transit" and ann.requests() == 1
  })
}

test "when three teams ask for one copy at once, one is sent it and two wait" {
  with_small_hunt(game => {
    (book, _) = rare_book(game)
    teams = ["ann", "bo", "cy"].map(name => game.add_team(name))
    _ = simulate(only: [], () => tasks.map_index(3, at => teams[at].borrow(book)))
    expect teams.map(team => status(team)).sorted() == ["in_transit", "waiting", "waiting"]
  })
}
