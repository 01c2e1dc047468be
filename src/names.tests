// What a new hunt or team may be called.
import server/scenarios { Reply, stored_rows }
import ./scenes { Game, with_small_hunt }

with scenarios

// Tries to make a hunt and a team with this name, which is a JSON string.
fn try_name(game: Game, name: Str) -> List<Reply> {
  [
    game.olga.post("/hunts", "\{\"name\":{name}}"),
    game.olga.post("{game.path}/teams", "\{\"name\":{name},\"branch\":\"corrin\"}"),
  ]
}

test "a name with a control character or a line break is refused" {
  with_small_hunt(() => {
    game = Game.current()
    for name in [
      `"Owls\u0000"`,
      `"\u0000"`,
      `"Owls\n1. Larks"`,
      `"\u001b[2JOwls"`,
      `"a\tb"`,
      `"a\u0085b"`,
      `"a\u2028b"`,
    ] {
      for reply in try_name(game, name) {
        expect reply.status() == 400 and reply.text_at("error") == "bad_request"
      }
    }

    expect stored_rows("hunts").size == 1 and stored_rows("teams").is_empty()
  })
}

test "a name may have accents, other scripts and joined emoji" {
  with_small_hunt(() => {
    game = Game.current()
    for name in [`"Café Society"`, `"Совы"`, `"\ud83d\udc69\u200d\ud83d\udcbb"`] {
      expect try_name(game, name).all(reply => reply.status() == 201)
    }
  })
}
