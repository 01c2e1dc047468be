import tasks
import server/scenarios { day, kill, move_clock, start }
import ./scenes { with_hunt, with_small_hunt }

with scenarios

test "a book can be read from when it arrives until it's due, and only by its borrower" {
  with_hunt(game => {
    book = game.only_copy_at("corrin")
    (ann, bo) = (game.add_team("ann", "corrin"), game.add_team("bo", "corrin"))
    expect ann.borrow(book).text_at("from") == "corrin"

    move_clock(day * 3 - 1m)
    expect ann.loan(book) == "in_transit from corrin, 4 to 8"
    expect ann.read_page(book, 1).status() == 403
      and ann.get("/editions/{book}/index").status() == 403

    move_clock(1m)
    index = ann.get("/editions/{book}/index")
    expect ann.read_page(book, index.int_at("entries.0.page"))
      .contains(index.text_at("entries.0.topic"))
    expect ann.read_page(book, 0).status() == 404 and ann.read_page(book + 1, 1).status() == 403
    expect bo.read_page(book, 1).status() == 403
      and bo.get("/editions/{book}/index").status() == 403

    move_clock(day * 4)
    expect ann.read_page(book, 1).status() == 403 and ann.get("/loans").int_at("loans.size") == 0
  })
}

test "a waiting rival is sent the book within a week, even if the server was down" {
  with_hunt(game => {
    book = game.only_copy_at("corrin")
    (ann, bo) = (game.add_team("ann", "corrin"), game.add_team("bo", "corrin"))
    _ = ann.borrow(book)
    move_clock(day * 3)
    expect ann.renewed(book) == "in_hand from corrin, 4 to 11"
    expect bo.borrow(book).int_at("teams_ahead") == 1
    expect bo.request_page(book, 1).status() == 201

    move_clock(day * 2)
    expect ann.renew(book).text_at("error") == "rival_waiting"
    expect bo.loan(book) == "waiting" and bo.read_page(book, 1).status() == 200

    kill()
    move_clock(day * 8)
    start([])
    expect bo.loan(book) == "in_hand from corrin, 14 to 18"
    expect ann.borrow(book).text_at("status") == "waiting"
  })
}

test "a book that's returned early goes to the next team at once" {
  with_hunt(game => {
    book = game.only_copy_at("corrin")
    (ann, bo) = (game.add_team("ann"), game.add_team("bo"))
    expect bo.give_back(book).status() == 404 and ann.borrow(9_999).status() == 404
    expect ann.borrow(book).status() == 201 and bo.borrow(book).status() == 201
    expect ann.borrow(book).text_at("error") == "already_requested"

    expect ann.give_back(book).status() == 204
    expect bo.loan(book) == "in_transit from corrin, 6 to 8" and ann.requests() == 1
  })
}

// A small catalog lets this try more orders. Not every one has such a book, so if a change to the
// scene's random numbers loses it, pick another branch.
test "when three teams ask for one copy at once, one is sent it and two wait" {
  with_small_hunt(game => {
    book = game.only_copy_at("corrin")
    teams = ["ann", "bo", "cy"].map(name => game.add_team(name))
    _ = simulate(only: [], () => tasks.map_index(3, at => teams[at].borrow(book)))
    expect teams.filter_map(team => team.loan(book)).sorted()
      == ["in_transit from corrin, 6 to 8", "waiting", "waiting"]
  })
}
