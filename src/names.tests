// What a new hunt or team may be called.
import json
import server/scenarios { Reply, stored_rows }
import ./scenes { Game, with_small_hunt }

with scenarios

// Tries to make a hunt and a team with this name, which is a JSON string.
fn try_name(game: Game, name: Str) -> List<Reply> {
  [
    game.olga.post("/hunts", "\{\"name\":{name}}"),
    game.olga.post("{game.path}/teams", "\{\"name\":{name},\"branch\":\"corrin\"}"),
  ]
}

test "a name with a control character or a line break is refused" {
  with_small_hunt(game => {
    for name in [
      `"Owls\u0000"`,
      `"\u0000"`,
      `"Owls\n1. Larks"`,
      `"\u001b[2JOwls"`,
      `"a\tb"`,
      `"a\u0085b"`,
      `"a\u2028b"`,
    ] {
      for reply in try_name(game, name) {
        expect reply.status() == 400 and reply.text_at("error") == "bad_request"
      }
    }

    expect stored_rows("hunts").size == 1 and stored_rows("teams").is_empty()
  })
}

test "a name may have accents, other scripts and joined emoji" {
  with_small_hunt(game => {
    for name in [`"Café Society"`, `"Совы"`, `"\ud83d\udc69\u200d\ud83d\udcbb"`] {
      expect try_name(game, name).all(reply => reply.status() == 201)
    }
  })
}

test "a name may have 200 bytes, and no more" {
  with_small_hunt(game => {
    for (letter, most) in [("a", 200), ("é", 100)] {
      expect try_name(game, json.quote(letter.repeat(most))).all(it => it.status() == 201)
      expect try_name(game, json.quote(letter.repeat(most + 1))).all(it => it.status() == 400)
    }
  })
}

// These are the ends of the ranges that are refused, their neighbors, and marks that are invisible.
const edges: List<u32> = [
  0x00, 0x1F, 0x20, 0x7E, 0x7F, 0x9F, 0xA0, 0x200B, 0x2027, 0x2028, 0x2029, 0x202A, 0x202E, 0xFEFF,
]

fn check_char(game: Game, char: Char, name: Str) {
  code = Int(char)
  is_refused = code < 32 or 127 <= code < 160 or code == 8_232 or code == 8_233
  for reply in try_name(game, json.quote(name)) {
    expect reply.status() == if is_refused { 400 } else { 201 }
    expect is_refused or reply.text_at("name") == name
  }
}

test "a name is refused for just the control characters and line breaks, wherever they are" (
  drawn: Char,
) {
  set_time_limit(120s)
  with_small_hunt(game => {
    for name in ["{drawn}1", "2{drawn}2", "three{drawn}"] { check_char(game, drawn, name) }
  })
}

test "the ranges of characters that are refused end where they should" {
  with_small_hunt(game => {
    for code in edges {
      char = Char.of(code) else panic("each is a character")
      check_char(game, char, "Owls{char}{code}")
    }
  })
}
