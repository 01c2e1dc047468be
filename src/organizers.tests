import server/scenarios { TestClient, day, move_clock, start }
import ./scenes { Game, Side, is_organizer, log_in, naming, sign_up, with_small_hunt }

with scenarios

// The status of each of an organizer's jobs in the team's hunt.
fn try_organizing(client: TestClient, team: Side) -> List<Int> {
  place = "{team.hunt_path}/teams/{team.id}/players/ann"
  [
    client.post("/hunts", `{"name":"April"}`).status(),
    client.post("{team.hunt_path}/teams", `{"name":"Larks","branch":"corrin"}`).status(),
    client.get("{team.hunt_path}/teams").status(),
    client.delete(place).status(),
    client.put(place, "").status(),
    client.get("{team.hunt_path}/progress").status(),
    client.post("{team.hunt_path}/solution", "").status(),
  ]
}

test "a replaced organizer is an ordinary member, who keeps her place on a team" {
  with_small_hunt(() => {
    game = Game.current()
    owls = game.add_team("ann")
    expect game.olga.put("{game.path}/teams/{owls.id}/players/olga", "").status() == 204

    start(naming("otto"))
    for page, olga in [game.olga, log_in("olga")] {
      expect try_organizing(olga, owls).all(status => status == 403)
      expect Side { ..owls, client: olga }.request_page(1, page + 1).status() == 201
    }

    move_clock(day * 30)
    expect try_organizing(log_in("otto"), owls) == [201, 201, 200, 204, 204, 200, 204]
  })
}

test "a start that names no organizer changes nobody's role" {
  with_small_hunt(() => {
    (olga, ann) = (log_in("olga"), sign_up("ann"))
    start(naming("otto"))
    otto = log_in("otto")
    too_short: List<Text> = ["ORGANIZER_NAME=oscar", "ORGANIZER_PASSWORD=short"]
    for settings in [naming("olga"), naming("ann"), naming(""), too_short] {
      start(settings)
      expect [olga, ann, otto].map(client => is_organizer(client)) == [false, false, true]
    }
  })
}
