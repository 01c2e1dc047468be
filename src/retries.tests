// What a repeated Idempotency-Key gets, as README.md gives it.
import server/scenarios { Reply, start }
import ./scenes { Game, TestPlayer, naming, with_small_hunt }

with scenarios

// Ann plays in two hunts. The scene gets her in the first, then the second hunt and her team's id
// in that.
fn with_two_hunts(scene: fn(TestPlayer, Game, Str)) {
  with_small_hunt(first => {
    second = Game.create(first.olga, `{"name":"April"}`)
    (ann, team_id) = (first.add_team("ann"), second.add_team("bo").team_id())
    expect second.add_player(team_id, "ann").status() == 204
    scene(ann, second, team_id)
  })
}

fn keyed_request(player: TestPlayer, page: Int) -> Reply {
  player.with_key("key-{page}").request_page(1, page)
}

fn is_conflict(reply: Reply, code: Str) -> Bool {
  reply.status() == 409 and reply.text_at("error") == code
}

test "once a player is taken off any team, their earlier keys get already_done" {
  with_two_hunts((ann, second, team_id) => {
    first_reply = keyed_request(ann, 10)
    expect first_reply.status() == 201 and keyed_request(ann, 10).body == first_reply.body

    expect second.remove_player(team_id, "ann").status() == 204
    expect is_conflict(keyed_request(ann, 10), "already_done") and ann.requests() == 1

    later_reply = keyed_request(ann, 11)
    expect later_reply.status() == 201 and keyed_request(ann, 11).body == later_reply.body
  })
}

test "removing a team leaves its players' keys alone" {
  with_two_hunts((ann, second, team_id) => {
    first_reply = keyed_request(ann, 10)
    expect second.remove_team(team_id).status() == 204
    expect keyed_request(ann, 10).body == first_reply.body and ann.requests() == 1
  })
}

test "a replaced organizer gets none of her earlier replies" {
  with_small_hunt(game => {
    (ann, olga) = (game.add_team("ann"), game.player(game.olga))
    expect game.add_player(ann.team_id(), "olga").status() == 204
    larks = `{"name":"Larks","branch":"corrin"}`
    expect olga.with_key("larks").post("/teams", larks).status() == 201
    expect keyed_request(olga, 10).status() == 201

    start(naming("otto"))
    expect olga.with_key("larks").post("/teams", larks).status() == 403
    expect is_conflict(keyed_request(olga, 10), "role_lowered") and olga.requests() == 1
  })
}

test "a key that's used for a different request gets key_reused" {
  with_small_hunt(game => {
    ann = game.add_team("ann").with_key("key")
    expect ann.request_page(1, 10).status() == 201
    expect is_conflict(ann.request_page(1, 11), "key_reused") and ann.requests() == 1
  })
}
