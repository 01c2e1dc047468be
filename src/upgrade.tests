// Opens data that earlier programs saved. Each folder in old_stores/ is named for a change that the
// program which wrote it didn't have yet. Don't write those files again with a later program.
import server/scenarios { day, kill, move_clock, start }
import ./scenes { Game, is_organizer, log_in, naming, organizer, secret_chain, with_data }

// Day 4 of a hunt with a small catalog. The Wrens and the Owls had finished. The Doves had the
// first link's photocopy, and the second's book was on its way.
const before_enquiries = embed "old_stores/before_enquiries/"

// Day 1. The Owls, at Corrin, had borrowed the only copy of an edition from Alderwick.
const before_van_renewals = embed "old_stores/before_van_renewals/"

// Day 1, with Olga and Otto both organizers, since that program let a replaced one stay. The hunt
// and the Owls have a newline in their names. The Owls and the Larks had renewed an edition's two
// copies on the van, and the Wrens, at Alderwick, were waiting for one.
const before_sole_organizer = embed "old_stores/before_sole_organizer/"

// The old program's reply.
const old_standings = `{"standings":[`
  + `{"rank":1,"team":"Team wrens","points":19,"solved_on_day":4,"requests":7,"wrong_chains":0},`
  + `{"rank":2,"team":"Team owls","points":26,"solved_on_day":3,"requests":7,"wrong_chains":1},`
  + `{"team":"Team doves","requests":2,"wrong_chains":0}]}`

test "a stored hunt keeps its results, and gains enquiries, progress and credit" with scenarios {
  with_data(before_enquiries, () => {
    move_clock(day * 9)
    (game, chain) = (Game.oldest(organizer()), secret_chain())
    doves = game.player(log_in("doves"))
    standings = doves.get("/standings").body
    expect standings.count(`,"enquiries":0`) == 3
    expect standings.replace(`,"enquiries":0`, "") == old_standings
    expect game.progress()
      == ["Team doves: 2 searching", "Team owls: 7 solved", "Team wrens: 7 solved"]

    expect doves.enquire(chain[..2]).status() == 201
    move_clock(day)
    expect doves.get("/enquiries").int_at("enquiries.0.next.page") == chain[2].page

    move_clock(day * 20)
    expect game.olga.post("{game.path}/solution", "").status() == 204
    expect doves.get("/standings").json_at("standings.2")
      == `{"rank":3,"team":"Team doves","requests":2,"wrong_chains":0,"enquiries":1,"links":2}`
  })
}

test "a stored loan can be renewed on the van, and stays so after a restart" with scenarios {
  with_data(before_van_renewals, () => {
    move_clock(day * 2 + 1s)  // The stored hunt began a moment after a scene does.
    game = Game.oldest(organizer())
    owls = game.player(log_in("owls"))
    book = game.only_copy_at("alderwick")
    expect owls.get("").int_at("day") == 3
    expect owls.loan(book) == "in_transit from alderwick, 6 to 8"
    expect owls.renewed(book) == "in_transit from alderwick, 6 to 13"

    kill()
    start([])
    expect owls.loan(book) == "in_transit from alderwick, 6 to 13" and owls.requests() == 1
  })
}

test "of two stored organizers, only the one that a start names is left" with scenarios {
  (name, left) = each(("otto", (false, true)), ("olga", (true, false)), ("owls", (true, true)))
  with_data(before_sole_organizer, naming(name), () => {
    expect (is_organizer(log_in("olga")), is_organizer(log_in("otto"))) == left
  })
}

test "a stored loan that was shortened stays with its team if no rival is sent it" with scenarios {
  with_data(before_sole_organizer, () => {
    move_clock(day * 7 + 1s)
    game = Game.oldest(organizer())
    book = game.copies_at(["alderwick", "eastholm"])
    loans = ["owls", "larks", "wrens"].map(name => game.player(log_in(name)).loan(book) else "none")

    expect loans
      == ["none", "in_hand from eastholm, 6 to 13", "in_transit from alderwick, 11 to 15"]
  })
}

test "a stored hunt and team keep the newlines in their names, and play on" with scenarios {
  with_data(before_sole_organizer, () => {
    move_clock(1s)
    owls = Game.oldest(organizer()).player(log_in("owls"))
    expect owls.request_page(1, 10).status() == 201 and owls.requests() == 2
    expect owls.get("").text_at("name") == "March\nhunt"
    expect owls.get("/standings").text_at("standings.0.team") == "Owls\n1. Larks"
  })
}
