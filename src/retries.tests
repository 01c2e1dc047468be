// What a repeated Idempotency-Key gets, as README.md gives it.
import server/scenarios { Reply, start }
import ./scenes { Game, Side, naming, with_small_hunt }

with scenarios

// Ann plays in two hunts. The scene gets her team in the first, then the second hunt and her team
// in that.
fn with_two_hunts(scene: fn(Side, Game, Str)) {
  with_small_hunt(() => {
    first = Game.current()
    id = first.olga.post("/hunts", `{"name":"April"}`).text_at("id")
    second = Game { ..first, path: "/hunts/{id}" }
    (ann, other) = (first.add_team("ann"), second.add_team("bo"))
    expect second.olga.put("{second.path}/teams/{other.id}/players/ann", "").status() == 204
    scene(ann, second, other.id)
  })
}

fn keyed_request(team: Side, page: Int) -> Reply {
  team.with_key("key-{page}").request_page(1, page)
}

fn is_conflict(reply: Reply, code: Str) -> Bool {
  reply.status() == 409 and reply.text_at("error") == code
}

test "once a player is taken off any team, their earlier keys get already_done" {
  with_two_hunts((ann, second, team_id) => {
    first_reply = keyed_request(ann, 10)
    expect first_reply.status() == 201 and keyed_request(ann, 10).body == first_reply.body

    expect second.olga.delete("{second.path}/teams/{team_id}/players/ann").status() == 204
    expect is_conflict(keyed_request(ann, 10), "already_done") and ann.requests() == 1

    later_reply = keyed_request(ann, 11)
    expect later_reply.status() == 201 and keyed_request(ann, 11).body == later_reply.body
  })
}

test "removing a team leaves its players' keys alone" {
  with_two_hunts((ann, second, team_id) => {
    first_reply = keyed_request(ann, 10)
    expect second.remove_team(team_id).status() == 204
    expect keyed_request(ann, 10).body == first_reply.body and ann.requests() == 1
  })
}

test "a replaced organizer gets none of her earlier replies" {
  with_small_hunt(() => {
    game = Game.current()
    olga = Side { ..game.add_team("ann"), client: game.olga }
    expect game.olga.put("{game.path}/teams/{olga.id}/players/olga", "").status() == 204
    larks = `{"name":"Larks","branch":"corrin"}`
    expect olga.with_key("larks").post("/teams", larks).status() == 201
    expect keyed_request(olga, 10).status() == 201

    start(naming("otto"))
    expect olga.with_key("larks").post("/teams", larks).status() == 403
    expect is_conflict(keyed_request(olga, 10), "role_lowered") and olga.requests() == 1
  })
}

test "a key that's used for a different request gets key_reused" {
  with_small_hunt(() => {
    ann = Game.current().add_team("ann").with_key("key")
    expect ann.request_page(1, 10).status() == 201
    expect is_conflict(ann.request_page(1, 11), "key_reused") and ann.requests() == 1
  })
}
