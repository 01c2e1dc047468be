import server/scenarios { day, move_clock }
import ./scenes { Game, with_hunt }

with scenarios

test "a chain is judged only once its pages have reached the team" {
  with_hunt(() => {
    ann = Game.current().add_team("ann")
    (photocopied, borrowed) = (Link { edition: 1, page: 10 }, Link { edition: 2, page: 10 })
    _ = (ann.request_page(1, 10), ann.borrow(2))
    expect ann.submit([photocopied]).text_at("error") == "not_received"

    move_clock(day * 2)
    expect ann.submit([photocopied, borrowed]).text_at("error") == "not_received"
    expect ann.get("/standings").int_at("standings.0.wrong_chains") == 0

    // The book has come and gone.
    move_clock(day * 6)
    expect ann.submit([photocopied, borrowed]).body == `{"correct":false}`
    expect ann.submit([Link { edition: 2, page: 9_999 }]).text_at("error") == "not_received"
    expect ann.submit([]).status() == 400
    expect ann.get("/standings").int_at("standings.0.wrong_chains") == 1
  })
}

test "not even the organizer sees the solution until it's too late to submit it" {
  with_hunt(() => {
    game = Game.current()
    move_clock(day * 29)
    (olga, ann) = (scenes.organizer(), Game.current().add_team("ann"))
    move_clock(day - 1m)
    expect olga.post("{game.path}/solution", "").text_at("error") == "not_over"
    expect olga.get("{game.path}/solution").text_at("error") == "not_published"

    move_clock(1m)
    expect ann.submit([Link { edition: 1, page: 10 }]).text_at("error") == "hunt_over"
    expect ann.get("/solution").text_at("error") == "not_published"
    expect ann.post("/solution", "").status() == 403
    expect olga.post("{game.path}/solution", "").status() == 204
    expect ann.get("/solution").int_at("chain.size") == 7

    move_clock(-1h)
    expect ann.submit([Link { edition: 1, page: 10 }]).text_at("error") == "hunt_over"
  })
}
