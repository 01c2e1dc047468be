import server/scenarios { anonymous, as_user, becomes_true, stored_rows }
import ./scenes { sign_up, with_hunt, with_small_hunt }

with scenarios

test "a trainee plays for one team in a hunt, until the organizer moves them" {
  with_hunt(game => {
    (ann, bo) = (game.add_team("ann"), game.add_team("bo", "corrin"))
    expect game.add_player(ann.team_id(), "bo").text_at("error") == "on_another_team"
    expect game.remove_player(ann.team_id(), "bo").status() == 404
    expect bo.get("/team").text_at("branch") == "corrin"

    expect game.remove_player(bo.team_id(), "bo").status() == 204
    expect bo.get("/team").text_at("error") == "no_team"
    expect game.add_player(ann.team_id(), "bo").status() == 204
    expect bo.get("/team").json_at("players") == `["ann","bo"]`
  })
}

test "what a player requested stays with the team that they leave" {
  with_small_hunt(game => {
    (bo, cy) = (game.add_team("bo"), game.add_team("cy"))
    ann = game.player(sign_up("ann"))
    expect game.add_player(bo.team_id(), "ann").status() == 204
    expect ann.request_page(1, 10).status() == 201
    expect game.remove_player(bo.team_id(), "ann").status() == 204
    expect game.add_player(cy.team_id(), "ann").status() == 204

    game.skip_to(3)
    refusal = ann.read_page(1, 10)
    expect refusal.status() == 403 and refusal.text_at("error") == "not_in_hand"
    expect bo.read_page(1, 10).status() == 200
    expect bo.requests() == 1 and cy.requests() == 0
  })
}

test "a team needs a name of its own, and its players need accounts" {
  with_hunt(game => {
    ann = game.add_team("ann")
    twin = `{"name":"TEAM ANN","branch":"corrin"}`
    expect game.olga.post("{game.path}/teams", twin).text_at("error") == "name_taken"
    expect game.olga.post("/hunts/nothing/teams", twin).status() == 404
    expect game.add_player(ann.team_id(), "nobody").status() == 404
    expect sign_up("cy").put(game.player_path(ann.team_id(), "cy"), "").status() == 403
  })
}

test "someone who closes their account leaves their team" {
  with_hunt(game => {
    expect game.add_team("ann").client.delete("/me").status() == 204
    expect game.olga.get("{game.path}/teams").json_at("teams.0.players") == "[]"
    expect becomes_true(20s, () => stored_rows("players").is_empty())
  })
}

test "a trainee who joined under an email address can be put on a team, and taken off it" {
  with_hunt(game => {
    team_id = game.add_team("ann").team_id()
    bo = game.player(sign_up("bo@library.org"))
    expect game.add_player(team_id, "bo@library.org").status() == 204
    expect bo.get("/team").json_at("players") == `["ann","bo@library.org"]`

    expect game.remove_player(team_id, "bo@library.org").status() == 204
    expect bo.get("/team").text_at("error") == "no_team"
  })
}

table Piece | text: Str {
  letters   | "Bo"
  accent    | "é"
  space     | " "
  dot       | "."
  slash     | "/"
  backslash | "\\"
  percent   | "%2F"
  marks     | "+'?#*"
}

type Pieces = List<Piece> where 1 <= it.size <= 4

test "whatever name a trainee can join under, the organizer can pick them by it" (pieces: Pieces) {
  with_small_hunt(game => {
    team_id = game.add_team("ann").team_id()
    start = pieces.map(piece => piece.text).join("")
    for name in [start, "{start}@library.org"] {
      login = json.object().put("name", name).put("password", "a long password").finish()
      joined = anonymous().post("/join", login)
      if joined.status() == 400 and joined.text_at("error") == "bad_name" { continue }

      trainee = game.player(as_user("trainee").with_login(joined))
      expect game.add_player(team_id, name.percent_encode()).status() == 204
      expect trainee.get("/team").text_at("id") == team_id
      expect game.remove_player(team_id, name.percent_encode()).status() == 204
      expect trainee.get("/team").text_at("error") == "no_team"
    }
  })
}
