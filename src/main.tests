// Tests of the server as a whole. They find each route by themselves.
import tasks
import server/access_test { Customer }
import server/request_search
import server/scenarios { Reply, day, move_clock, served_routes, wait }
import ./catalog { Link }
import ./scenes { Game, TestPlayer, organizer, sign_up, with_hunt, with_small_hunt }
import ./words

// A customer is a team here, and all of them play in the same hunt.
fn set_up_customer(name: Str) -> Customer {
  game = Game.oldest(organizer())
  player = game.add_team(name)
  spare = sign_up("{name}2")
  spare_place = game.player_path(player.team_id(), "{name}2")
  _ = game.olga.put(spare_place, "")
  mistake = game.olga.post("{game.path}/teams", "\{\"name\":\"{name}?\",\"branch\":\"corrin\"}")
  _ = game.remove_team(mistake.text_at("id"))
  _ = sign_up("{name}3").call("DELETE", "/me", "password={name}3+password", :form)
  _ = player.request_page(1, 10)
  _ = player.borrow(1)
  rehearsal = game.olga.post("/hunts", `{"name":"Rehearsal","day_seconds":1}`).text_at("id")
  move_clock(day * 5)
  _ = game.olga.post("/hunts/{rehearsal}/solution", "")
  _ = player.get("/editions/1/index")
  _ = player.renew(1)
  _ = player.read_page(1, 10)
  _ = player.enquire([Link { edition: 1, page: 10 }])
  _ = player.submit([Link { edition: 1, page: 10 }])

  Customer {
    people: [player.client],
    staff: [game.olga],
    staff_only: [
      "POST /hunts",
      "POST /hunts/:hunt/solution",
      "GET /hunts/:hunt/progress",
      "/hunts/:hunt/teams/*",
    ],
    leavers: [(spare, game.olga.new_request("DELETE", spare_place, ""))],
  }
}

test "each route keeps teams apart" with scenarios {
  set_time_limit(5m)
  access_test.run(scene => with_hunt(_ => scene()), set_up_customer, [
    :shared("GET /hunts"),
    :shared("GET /hunts/:hunt"),
    :shared_reply("GET /hunts/:hunt/clue"),
    :shared("GET /hunts/:hunt/standings"),
    :shared("GET /hunts/:hunt/solution"),
    :shared("GET /hunts/:hunt/editions"),
    :shared("GET /hunts/:hunt/editions/:edition"),
  ])
}

// This fails if a generated request breaks a rule in rules.stet, causes a panic or gets a 500.
test "no sequence of requests breaks a rule" (seed: request_search.Seed) with scenarios {
  set_time_limit(5m)
  request_search.run(scene => with_small_hunt(_ => scene()), seed, set_up_customer)
}

test "an old session needs the password to delete the account" with scenarios {
  with_hunt(_ => {
    ann = sign_up("ann")
    wait(day)
    expect ann.delete("/me").status() == 403
    expect ann.call("DELETE", "/me", `{"password":"ann password"}`).status() == 204
  })
}

// Requests 0 and 1 are for pages, and request 2 is for a book.
fn send_request(player: TestPlayer, number: Int) -> Reply {
  keyed = player.with_key("key-{number}")
  if number < 2 { keyed.request_page(1, 10 + number) } else { keyed.borrow(1) }
}

// This runs with a crash, a power loss, a full disk or a failed sync at each write in turn.
test "whatever fails, a team is charged for just what it gets, and a retry costs nothing more"
    with scenarios {
  set_time_limit(120s)
  with_hunt(game => {
    ann = game.add_team("ann")
    replies = simulate(() => tasks.map_index(3, number => send_request(ann, number)))
    saved =
      ann.get("/photocopies").int_at("photocopies.size") + ann.get("/loans").int_at("loans.size")
    expect ann.requests() == saved and saved >= replies.count(reply => reply.end is :status(201))

    retries = tasks.map_index(3, number => send_request(ann, number))
    expect retries.all(reply => reply.status() == 201) and ann.requests() == 3
  })
}

test "whatever fails, a team pays for an enquiry only if it's saved, and only once" with scenarios {
  set_time_limit(120s)
  with_small_hunt(game => {
    ann = game.add_team("ann").with_key("key")
    reply = simulate(() => ann.enquire([]))
    saved = ann.get("/enquiries").int_at("enquiries.size")
    expect ann.enquiries() == saved and (saved == 1 or reply.end is not :status(201))
    expect ann.enquire([]).status() == 201 and ann.enquiries() == 1
  })
}

// Every read under the hunt, of book 1 and its page 10, but the standings, which count each
// team's requests.
fn reads_under_hunt() -> List<Text> {
  served_routes()
    .filter(((method, path)) => method == "GET" and path.starts_with("/hunts/:hunt/"))
    .map(
      ((_, path)) => path
        .replace("/hunts/:hunt", "")
        .replace(":edition", "1")
        .replace(":page", "10")
    )
    .filter(path => path != "/standings")
}

test "a rival can't tell which books a team is after" with scenarios {
  with_hunt(game => {
    (ann, bo) = (game.add_team("ann"), game.add_team("bo"))
    paths = reads_under_hunt()
    expect paths.has("/editions/1/pages/10") and paths.size >= 10
    before = paths.map(path => bo.get(path).body)

    expect ann.request_page(1, 10).status() == 201 and ann.borrow(1).status() == 201
    expect ann.enquire([]).status() == 201
    move_clock(day * 5)
    expect paths.map(path => bo.get(path).body) == before
  })
}

// The proofs in secrecy.stet trust each route to pass the real caller and time.
test "no read shows a quotation before its page has arrived" with scenarios {
  with_hunt(game => {
    ann = game.add_team("ann")
    expect ann.request_page(1, 10).status() == 201 and ann.borrow(1).status() == 201
    expect ann.enquire([]).status() == 201
    move_clock(day * 2 - 1m)
    for path in reads_under_hunt() {
      for client in [ann.client, game.olga] {
        reply = client.get("{game.path}{path}")
        shows_topic = words.topics.any(topic => reply.body.contains(topic))
        expect shows_topic == (path == "/clue" and reply.status() == 200)
        expect not reply.contains("the study of")
      }
    }
  })
}
