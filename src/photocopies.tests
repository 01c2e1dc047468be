import tasks
import server/scenarios { day, move_clock }
import ./scenes { Game, organizer, with_hunt, with_server, with_small_hunt }

with scenarios

test "a page arrives in two days, for the team that asked, from the edition that it named" {
  with_hunt(game => {
    (ann, bo) = (game.add_team("ann"), game.add_team("bo"))
    expect ann.request_page(1, 10).text_at("status") == "in_transit"

    move_clock(day * 2 - 1m)
    expect ann.read_page(1, 10).text_at("error") == "not_in_hand"

    move_clock(1m)
    expect ann.get("/photocopies").text_at("photocopies.0.status") == "delivered"
    expect ann.read_page(1, 10).contains("the study of")
    expect ann.read_page(1, 11).status() == 403 and ann.read_page(0, 10).status() == 403
    expect bo.read_page(1, 10).status() == 403
      and bo.get("/photocopies").int_at("photocopies.size") == 0
  })
}

test "a refused request costs nothing" {
  with_hunt(game => {
    ann = game.add_team("ann")
    last_page = ann.get("/editions/1").int_at("pages")
    expect ann.request_page(1, last_page).status() == 201
    expect ann.request_page(1, last_page).text_at("error") == "already_requested"
    for (edition, page) in [(1, last_page + 1), (1, 0), (-1, 10), (Int.max_value(), 10)] {
      expect ann.request_page(edition, page).text_at("error") == "no_such_page"
    }

    expect ann.requests() == 1
  })
}

test "the clue and the vans wait for the start, and stop at the end" {
  with_server(() => {
    ann = Game.create_upcoming(organizer()).add_team("ann")
    expect ann.get("/clue").text_at("error") == "not_started"
    expect ann.request_page(1, 10).text_at("error") == "not_started"

    move_clock(1h)
    expect ann.get("/clue").text_at("quotation").contains(" is the ")

    move_clock(30m)
    expect ann.request_page(1, 10).text_at("error") == "hunt_over"
  })
}

test "when teammates ask for a page at once, the team is charged once" {
  with_small_hunt(game => {
    ann = game.add_team("ann")
    statuses = simulate(only: [], () => tasks.map_index(3, _ => ann.request_page(1, 10).status()))
    expect statuses.sorted() == [201, 409, 409] and ann.requests() == 1
  })
}
