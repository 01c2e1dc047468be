import server/scenarios { kill, start }
import ./scenes { Game, with_hunt }

with scenarios

test "a search finds the editions that have all of its words, in any case" {
  with_hunt(() => {
    ann = Game.current().add_team("ann")
    known = ann.get("/editions/7")
    phrase =
      "{known.text_at("title").upper_ascii()} {known.text_at("author")} {known.int_at("year")}"
    found = ann.get("/editions?q={phrase.percent_encode()}")
    expect found.int_at("editions.size") == 1 and found.json_at("editions.0") == known.body
    expect ann.get("/editions?q={phrase.percent_encode()}+xyzzy").int_at("editions.size") == 0
    expect ann.get("/editions/-1").status() == 404 and ann.get("/editions/9999").status() == 404
  })
}

test "a translation is found by its original's title" {
  with_hunt(() => {
    ann = Game.current().add_team("ann")
    veldish = ann.get("/editions?q=veldish")
    title = veldish.text_at("editions.0.original_title")
    expect ann.get("/editions?q={title.percent_encode()}")
      .contains(veldish.text_at("editions.0.title"))
  })
}

test "the catalog comes in pages, and is the same after a crash" {
  with_hunt(() => {
    ann = Game.current().add_team("ann")
    expect ann.get("/editions?limit=20").int_at("next") == 20
    expect ann.get("/editions?from=20").int_at("editions.0.id") == 20

    everything = ann.get("/editions?limit=500").body
    kill()
    start([])
    expect ann.get("/editions?limit=500").body == everything
  })
}
