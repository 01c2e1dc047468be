import server/scenarios { Reply, day, kill, move_clock, start }
import ./scenes { log_in, secret_chain, sign_up, with_hunt, with_small_hunt }

with scenarios

test "a chain is judged only once its pages have reached the team" {
  with_hunt(game => {
    ann = game.add_team("ann")
    (photocopied, borrowed) = (Link { edition: 1, page: 10 }, Link { edition: 2, page: 10 })
    _ = (ann.request_page(1, 10), ann.borrow(2))
    expect ann.submit([photocopied]).text_at("error") == "not_received"

    move_clock(day * 2)
    expect ann.submit([photocopied, borrowed]).text_at("error") == "not_received"
    expect ann.get("/standings").int_at("standings.0.wrong_chains") == 0

    // The book has come and gone.
    move_clock(day * 6)
    expect ann.submit([photocopied, borrowed]).body == `{"correct":false}`
    expect ann.submit([Link { edition: 2, page: 9_999 }]).text_at("error") == "not_received"
    expect ann.submit([]).status() == 400
    expect ann.get("/standings").int_at("standings.0.wrong_chains") == 1
  })
}

test "not even the organizer sees the solution until it's too late to submit it" {
  with_hunt(game => {
    move_clock(day * 29)
    (olga, ann) = (scenes.organizer(), game.with_new_session().add_team("ann"))
    move_clock(day - 1m)
    expect olga.post("{game.path}/solution", "").text_at("error") == "not_over"
    expect olga.get("{game.path}/solution").text_at("error") == "not_published"

    move_clock(1m)
    expect ann.submit([Link { edition: 1, page: 10 }]).text_at("error") == "hunt_over"
    expect ann.get("/solution").text_at("error") == "not_published"
    expect ann.post("/solution", "").status() == 403
    expect olga.post("{game.path}/solution", "").status() == 204
    expect ann.get("/solution").int_at("chain.size") == 7

    move_clock(-1h)
    expect ann.submit([Link { edition: 1, page: 10 }]).text_at("error") == "hunt_over"
  })
}

test "a move after day 30 is refused, and doesn't publish the solution" {
  with_small_hunt(game => {
    link = Link { edition: 1, page: 10 }
    ann = game.add_team("ann")
    move_clock(day * 25)
    expect ann.borrow(1).status() == 201

    move_clock(day * 5)
    player = game.player(log_in("ann"))
    stranger = game.player(sign_up("bo"))
    for (member, status, code) in [(player, 409, "hunt_over"), (stranger, 403, "no_team")] {
      for reply in [
        member.request_page(1, 10),
        member.borrow(2),
        member.renew(1),
        member.give_back(1),
        member.enquire([]),
        member.submit([link]),
      ] {
        expect reply.status() == status and reply.text_at("error") == code
      }
    }

    for _ in 0..2 {
      solution = player.get("/solution")
      expect solution.status() == 409 and solution.text_at("error") == "not_published"
      expect rows(player.get("/standings")) == [(none, "ann", none, none)]
      kill()
      start([])
    }
  })
}

test "a solution can be published twice, and a team that's entered afterward has no links" {
  with_small_hunt(begun => {
    move_clock(day * 30)
    game = begun.with_new_session()
    for _ in 0..2 {
      expect game.olga.post("{game.path}/solution", "").status() == 204
    }

    late = `{"name":"Late","branch":"corrin"}`
    expect game.olga.post("{game.path}/teams", late).status() == 201
    expect game.olga.get("{game.path}/standings").json_at("standings.0")
      == `{"team":"Late","requests":0,"wrong_chains":0,"enquiries":0,"links":0}`
  })
}

test "the first to finish wins a tie, though the clock is then set back" {
  with_small_hunt(game => {
    (first, second, chain) = (game.add_team("first"), game.add_team("second"), secret_chain())
    for team in [first, second] { team.request_pages(chain) }
    move_clock(day * 2 + 2h)
    points = first.submit(chain).int_at("points")

    // The store's clock stands still through a small step, and follows a large one.
    move_clock(each(-10s, -1h))
    expect second.submit(chain).int_at("points") == points
    standings = first.get("/standings")
    expect standings.text_at("standings.0.team") == "Team first"
    expect standings.int_at("standings.1.rank") == 2
  })
}

data Row is Json { rank: Int?, team: Text, links: Int?, points: Int? }

// The rank, name, links and points of each row of the standings.
fn rows(standings: Reply) -> List<(Int?, Text, Int?, Int?)> {
  json.decode<List<Row>>(standings.json_at("standings"))
    .map(it => (it.rank, "{it.team.trim_prefix("Team ")}", it.links, it.points))
}

test "teams that got partway are ranked, but only once the solution is published" {
  with_small_hunt(game => {
    chain = secret_chain()
    names = ["herons", "gulls", "finches", "doves", "crows", "wrens", "owls", "idlers"]
    [herons, gulls, finches, doves, crows, wrens, owls, _] =
      names.map(name => game.add_team(name)) else panic("there are eight")
    for team in [wrens, owls] { team.request_pages(chain) }
    for team in [doves, finches, gulls] { team.request_pages(chain[..4]) }
    crows.request_pages(chain[..6])
    crows.waste_requests(20, chain)
    doves.waste_requests(8, chain)
    gulls.waste_requests(9, chain)
    herons.request_pages([chain[1]])
    expect finches.enquire([]).status() == 201

    move_clock(day * 28)
    for team in [wrens, owls] { expect team.submit(chain).int_at("points") == 94 }
    crows.request_pages([chain[6]])

    move_clock(day * 5)
    olga = scenes.organizer()
    expect rows(olga.get("{game.path}/standings")) == [
      (1, "wrens", none, 94),
      (2, "owls", none, 94),
      (none, "crows", none, none),
      (none, "doves", none, none),
      (none, "finches", none, none),
      (none, "gulls", none, none),
      (none, "herons", none, none),
      (none, "idlers", none, none),
    ]

    expect olga.post("{game.path}/solution", "").status() == 204
    expect rows(log_in("herons").get("{game.path}/standings")) == [
      (1, "wrens", 7, 94),
      (2, "owls", 7, 94),
      (3, "crows", 6, none),
      (4, "doves", 4, none),
      (4, "finches", 4, none),
      (6, "gulls", 4, none),
      (none, "herons", 0, none),
      (none, "idlers", 0, none),
    ]

    expect game.with_new_session().progress().has("Team crows: 6 waiting")
    expect olga.get("/hunts/nothing/standings").status() == 404
  })
}
