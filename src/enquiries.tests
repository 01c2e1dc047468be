import json { Json }
import tasks
import server/scenarios { day, kill, move_clock, start }
import ./scenes {
  Game, TestPlayer, organizer, secret_chain, stray_page, with_server, with_small_hunt,
}

with scenarios

data Listed is Json { status: Text, right: Int?, next: Link? }

// The `right` and `next` of each answer that the team has, oldest first.
fn answers(player: TestPlayer) -> List<(Int, Link?)> {
  listed = json.decode<List<Listed>>(player.get("/enquiries").json_at("enquiries"))
  expect listed.all(it => (it.status == "answered") == (it.right is not none))
  listed.filter_map(it => (try it.right, it.next))
}

test "an enquiry is counted apart from requests, and only for the team that made it" {
  with_small_hunt(game => {
    (owls, rivals) = (game.add_team("owls"), game.add_team("rivals"))
    reply = owls.enquire([])
    expect reply.status() == 201
    arrives = game.olga.get(game.path).text_at("starts").replace("03-01", "03-02")
    expect reply.body == "\{\"chain\":[],\"status\":\"pending\",\"arrives\":\"{arrives}\"}"

    expect owls.enquire([]).text_at("error") == "already_requested"
    move_clock(day)
    expect owls.enquire([]).text_at("error") == "already_requested"

    expect owls.enquiries() == 1 and owls.requests() == 0 and rivals.enquiries() == 0
    expect game.olga.get("{game.path}/teams").int_at("teams.0.enquiries") == 1
    expect rivals.get("/standings").json_at("standings.0")
      == `{"team":"Team owls","requests":0,"wrong_chains":0,"enquiries":1}`
    expect rivals.enquire([]).status() == 201
  })
}

test "an enquiry has up to 100 links, each to a page that has reached the team" {
  with_small_hunt(game => {
    ann = game.add_team("ann")
    (photocopied, borrowed) = (Link { edition: 1, page: 10 }, Link { edition: 2, page: 10 })
    _ = (ann.request_page(1, 10), ann.borrow(2))
    move_clock(day * 2 - 1m)
    refusal = ann.enquire([photocopied])
    expect refusal.status() == 409 and refusal.text_at("error") == "not_received"

    // The book has come and gone.
    move_clock(day * 6)
    for (edition, page) in [(1, 11), (2, 0), (2, 9_999), (-1, 10), (Int.max_value(), 10)] {
      expect ann.enquire([photocopied, Link { edition, page }]).body == refusal.body
    }

    expect ann.post("/enquiries", `{}`).status() == 400
    expect ann.enquire(List.filled(101, borrowed)).status() == 400 and ann.enquiries() == 0
    expect ann.enquire([photocopied] + List.filled(99, borrowed)).status() == 201
  })
}

test "the first refusal that applies is the one that's given, and each is free" {
  with_small_hunt(game => {
    (ann, bo, chain) = (game.add_team("ann"), game.add_team("bo"), secret_chain())
    lacking: List<Link> = [stray_page(chain)]
    for team in [ann, bo] { team.request_pages(chain) }

    move_clock(day * 28)
    expect ann.enquire([]).status() == 201
    expect ann.enquire(chain).text_at("error") == "enquiry_pending"
    expect ann.enquire([]).text_at("error") == "already_requested"
    expect ann.enquire(lacking).text_at("error") == "not_received"
    expect bo.enquire([]).status() == 201 and bo.submit(chain).json_at("correct") == "true"
    for work in [chain, [], lacking] {
      expect bo.enquire(work).text_at("error") == "already_solved"
    }

    move_clock(day)
    for work in [chain, [], lacking] {
      expect ann.enquire(work).text_at("error") == "too_late"
      expect bo.enquire(work).text_at("error") == "already_solved"
    }

    expect ann.enquiries() == 1 and bo.enquiries() == 1
  })
}

test "the librarian is there only while the hunt runs, and only for players" {
  with_server(() => {
    game = Game.create_upcoming(organizer())
    (ann, olga) = (game.add_team("ann"), game.player(game.olga))
    expect ann.enquire([]).text_at("error") == "not_started"
    expect ann.get("/enquiries").text_at("error") == "not_started"

    move_clock(1h)
    expect olga.enquire([]).text_at("error") == "no_team"
    expect olga.get("/enquiries").text_at("error") == "no_team"

    move_clock(30m)
    expect ann.enquire([]).text_at("error") == "hunt_over"
    expect ann.get("/enquiries").text_at("error") == "hunt_over"
    expect ann.get("/solution").text_at("error") == "not_published"
  })
}

test "an enquiry costs 8 points, though the team finishes before its answer comes" {
  with_small_hunt(game => {
    (wrens, chain) = (game.add_team("wrens"), secret_chain())
    wrens.request_pages(chain)
    wrens.waste_requests(18, chain)

    move_clock(day * 15)
    expect wrens.submit(chain[..1]).json_at("correct") == "false"
    expect wrens.enquire(chain).status() == 201
    expect wrens.submit(chain).int_at("points") == 48 + 25 + 10 + 8
    expect wrens.enquire([]).text_at("error") == "already_solved"
    for _ in 0..2 {
      expect wrens.get("/standings").int_at("standings.0.points") == 91
      move_clock(day)
    }

    expect answers(wrens) == [(7, none)]
  })
}

test "setting the clock back doesn't get a team a second enquiry in a day" {
  with_small_hunt(game => {
    ann = game.add_team("ann")
    _ = ann.request_page(1, 10)
    move_clock(day * 4)
    expect ann.enquire([]).status() == 201

    move_clock(day * -1)
    expect ann.enquire([Link { edition: 1, page: 10 }]).text_at("error") == "enquiry_pending"
  })
}

test "when teammates send different enquiries at once, one is accepted and paid for" {
  with_small_hunt(game => {
    ann = game.add_team("ann")
    teammates = [ann, game.player(scenes.sign_up("bo"))]
    _ = game.add_player(ann.team_id(), "bo")
    _ = ann.request_page(1, 10)
    move_clock(day * 2)

    ask = teammates.map(it => it.with_key("first"))
    work: List<List<Link>> = [[], [Link { edition: 1, page: 10 }]]
    replies = simulate(only: [], () => tasks.map_index(2, at => ask[at].enquire(work[at])))
    first = replies.find_where(it => it.status() == 201) else panic("neither was accepted")
    expect replies[1 - first].text_at("error") == "enquiry_pending"

    repeat = ask[first].enquire(work[first])
    expect repeat.status() == 201 and repeat.body == replies[first].body

    kill()
    start([])
    expect ann.enquiries() == 1 and ann.get("/enquiries").json_at("enquiries") == "[{repeat.body}]"
    move_clock(day)
    expect answers(ann) == [(0, some(secret_chain()[0]))]
  })
}

test "an answer arrives at the start of the next day, for the team that asked, with no page" {
  with_small_hunt(game => {
    (owls, rivals, chain) = (game.add_team("owls"), game.add_team("rivals"), secret_chain())
    move_clock(20h)
    reply = owls.enquire([])
    move_clock(4h - 1m)
    expect owls.get("/enquiries").json_at("enquiries") == "[{reply.body}]"

    move_clock(1m)
    expect answers(owls) == [(0, some(chain[0]))]
    expect owls.get("/enquiries").text_at("enquiries.0.next.citation")
      == owls.get("/clue").text_at("footnote")
    expect owls.read_page(chain[0].edition, chain[0].page).status() == 403
    expect rivals.get("/enquiries").body == `{"enquiries":[]}`
  })
}

test "an answer counts the links that are right from the first, and names the next" {
  with_small_hunt(game => {
    (larks, chain) = (game.add_team("larks"), secret_chain())
    (a, b, c, x) = (chain[0], chain[1], chain[2], stray_page(chain))
    larks.request_pages([a, b, x])

    move_clock(day * 4)
    expect larks.enquire([a, x]).status() == 201
    expect larks.enquire([a, b]).text_at("error") == "enquiry_pending"
    refusal = larks.enquire([a, b, c])
    expect refusal.text_at("error") == "not_received"
    expect refusal.body == larks.enquire([a, b, stray_page(chain, 11)]).body

    move_clock(day)
    expect larks.enquire([a, b]).status() == 201
    expect answers(larks) == [(1, some(b))]

    move_clock(day)
    expect larks.enquire([x, b]).status() == 201
    expect answers(larks) == [(1, some(b)), (2, some(c))]

    move_clock(day)
    expect answers(larks) == [(1, some(b)), (2, some(c)), (0, some(a))] and larks.enquiries() == 3
  })
}

test "an answer about the whole chain names no link, and doesn't finish the hunt" {
  with_small_hunt(game => {
    (ann, chain) = (game.add_team("ann"), secret_chain())
    too_long = chain + [stray_page(chain)]
    ann.request_pages(too_long)

    move_clock(day * 27)
    expect ann.enquire(chain).status() == 201
    move_clock(day)
    expect ann.enquire(too_long).status() == 201 and answers(ann) == [(7, none)]

    move_clock(day)
    expect answers(ann) == [(7, none), (7, none)] and not ann.get("/enquiries").contains("next")
    expect ann.enquire([]).text_at("error") == "too_late" and ann.enquiries() == 2
    expect not ann.get("/standings").contains("points")
    expect game.progress() == ["Team ann: 7 unsubmitted"]
  })
}

test "a team can follow the librarian alone, whose citations are the solution's, ungarbled" {
  with_small_hunt(game => {
    ann = game.add_team("ann")
    var work = List<Link>(), citations = List<Text>()
    for at in 0..7 {
      expect ann.enquire(work).status() == 201
      move_clock(day)
      citations.push(ann.get("/enquiries").text_at("enquiries.{at}.next.citation"))
      work.push(answers(ann)[at].1 else panic("the chain ended early"))
      ann.request_pages(work[at..])
      move_clock(day * 2)
    }

    expect ann.submit(work).int_at("points") == 22 * 3 + 7 + 7 * 8

    move_clock(day * 9)
    olga = organizer()
    _ = olga.post("{game.path}/solution", "")
    solution = olga.get("{game.path}/solution")
    expect citations == List.filled_by(7, at => solution.text_at("chain.{at}.citation"))
  })
}
