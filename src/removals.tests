// Removing a team that was entered by mistake.
import tasks
import server/scenarios { day, kill, move_clock, start, stored_rows }
import ./scenes { Game, log_in, sign_up, with_small_hunt }

with scenarios

// The replies that list the hunt's teams.
fn lists(game: Game) -> List<Text> {
  ["teams", "standings", "progress"].map(list => game.olga.get("{game.path}/{list}").body)
}

test "a team that hasn't played can be removed, which frees its name and its players" {
  with_small_hunt(() => {
    game = Game.current()
    _ = game.add_team("bo")
    before = lists(game)
    ann = game.add_team("ann", "corrin")
    expect ann.request_page(1, 9_999).status() == 400

    expect game.remove_team(ann.id).status() == 204 and game.remove_team(ann.id).status() == 404
    for _ in 0..2 {
      expect lists(game) == before and stored_rows("players").size == 1
      expect ann.get("/clue").status() == 403 and ann.get("/clue").text_at("error") == "no_team"
      kill()
      start([])
    }

    id = game.olga.post("{game.path}/teams", `{"name":"Team ann","branch":"dunmere"}`).text_at("id")
    expect game.olga.put("{game.path}/teams/{id}/players/ann", "").status() == 204
    expect ann.get("/team").text_at("branch") == "dunmere" and ann.get("/clue").status() == 200
  })
}

test "a team that has made a request or an enquiry stays, even if it canceled" {
  with_small_hunt(() => {
    game = Game.current()
    (larks, wrens) = (game.add_team("larks"), game.add_team("wrens"))
    expect larks.borrow(1).status() == 201 and larks.give_back(1).status() == 204
    expect wrens.enquire([]).status() == 201

    before = lists(game)
    for team in [larks, wrens] {
      refusal = game.remove_team(team.id)
      expect refusal.status() == 409 and refusal.text_at("error") == "has_played"
    }

    expect lists(game) == before
  })
}

test "only the organizer removes a team, and only from its own hunt" {
  with_small_hunt(() => {
    game = Game.current()
    ann = game.add_team("ann")
    other = game.olga.post("/hunts", `{"name":"April"}`).text_at("id")
    for hunt in [other, "nothing"] {
      expect game.olga.delete("/hunts/{hunt}/teams/{ann.id}").status() == 404
    }

    expect game.remove_team("nothing").status() == 404
    for trainee in [ann.client, sign_up("bo")] {
      expect trainee.delete("{game.path}/teams/{ann.id}").status() == 403
    }

    expect ann.get("/team").status() == 200
  })
}

test "a team can be removed before its hunt starts, and after its solution is published" {
  with_small_hunt(() => {
    olga = log_in("olga")
    hunt = olga.post("/hunts", `{"name":"Later","starts":"2027-03-02T00:00:00Z","day_seconds":60}`)
    game = Game { olga, path: "/hunts/{hunt.text_at("id")}" }
    (ann, bo) = (game.add_team("ann"), game.add_team("bo"))
    expect game.remove_team(ann.id).status() == 204

    move_clock(day)
    expect olga.post("{game.path}/solution", "").status() == 204
    expect game.remove_team(bo.id).status() == 204
    expect olga.get("{game.path}/standings").int_at("standings.size") == 0
  })
}

test "when a removal and the team's first move come at once, just one is accepted" {
  set_time_limit(120s)
  with_small_hunt(() => {
    game = Game.current()
    ann = game.add_team("ann")
    (path, body) = each(
      ("/photocopies", `{"edition":1,"page":10}`),
      ("/loans", `{"edition":1}`),
      ("/enquiries", `{"chain":[]}`),
    )
    statuses = simulate(only: [], () => {
      tasks.map_index(2, at => if at == 0 {
        game.remove_team(ann.id)
      } else {
        ann.post(path, body)
      })
    }).map(reply => reply.status())

    expect statuses == [204, 403] or statuses == [409, 201]
    expect stored_rows("teams").is_empty() == (statuses[0] == 204)
  })
}
